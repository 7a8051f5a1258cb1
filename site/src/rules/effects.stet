// What each change does, and what it leaves alone. Only claims use these.
import ./drawing { Drawing }
import ./flitch { Flitch }
import ./job { Job }
import ./panel { Leaf, Length, Panel, Stage }
import ./wall { Wall, agrees_with_site }

// One panel changes its stage. The others only follow it into finishing.
pub spec fn is_moved(before: Wall, after: Wall, moved: Int, to: Stage) -> Bool {
  changes_only_panels(before, after) and every at in 0..before.panels.size {
    was = before.panels[at]
    goes = at == moved or (to == :finished and was.stage == :cut)
    after.panels[at] == Panel { ..was, stage: if goes { to } else { was.stage } }
  }
}

// The set's other walls stay as they are, unless it's entering finishing, and then they all go.
pub spec fn brings_its_set_along(before: Job, after: Job, id: Int, at: Int, to: Stage) -> Bool {
  is_entering = to == :finished and before.walls.get(id)?.panels.get(at)?.stage == :cut
  every other, was in before.walls {
    after.walls.get(other) is some(now)
      and if is_entering and before.joins.set_of(id).has(other) {
        is_moved(was, now, 0, :finished)
      } else {
        other == id or now == was
      }
  }
}

// If the new width disagrees, the panels that were waiting at the saw go back to Approved.
pub spec fn is_measured(before: Wall, after: Wall, width: Length) -> Bool {
  after.name == before.name
    and after.layout == before.layout
    and after.measured == width
    and after.panels.size == before.panels.size
    and every at in 0..before.panels.size {
      after.panels[at] == rechecked(before.panels[at], after)
    }
}

// Every panel that remains keeps its leaf, and only an uncut one whose drawing changed is back in
// Drawn. A cut one is outdated by a new layout.
pub spec fn is_redrawn(before: Wall, after: Wall, name: Str, drawing: Drawing) -> Bool {
  after.name == name
    and after.layout == drawing.layout
    and after.measured == before.measured
    and after.panels.size == drawing.widths.size
    and every at in 0..after.panels.size {
      width = drawing.widths[at]
      after.panels[at] == match before.panels.get(at) {
        none => Panel { width, stage: :drawn, leaf: none, is_remake: false }
        some(was) if was.is_cut() and before.layout == after.layout => was
        some(was) if was.is_cut() => Panel { ..was, is_outdated: true }
        some(was) if was.width == width and before.layout == after.layout => rechecked(was, after)
        some(was) => Panel { ..was, width, stage: :drawn }
      }
    }
}

// Only a cut panel that loses its leaf is remade, and only then does the rest of its set come back.
// Leaves of another veneer send every panel back to Drawn.
pub spec fn is_refaced(
  before: Wall,
  after: Wall,
  leaves: [Leaf?],
  flitches: Map<Int, Flitch>,
) -> Bool {
  is_other_veneer = before.veneer(flitches) is some(had) and after.veneer(flitches) != had
  changes_only_panels(before, after)
    and leaves.size == before.panels.size
    and every at in 0..leaves.size {
      panel = once_refaced(before, leaves, at)
      after.panels.get(at) == if is_other_veneer { Panel { ..panel, stage: :drawn } } else { panel }
    }
}

spec fn once_refaced(wall: Wall, leaves: [Leaf?], at: Int) -> Panel {
  require 0 <= at < leaves.size and leaves.size == wall.panels.size

  (was, leaf) = (wall.panels[at], leaves[at])
  has_remake = any other in 0..leaves.size { is_scrapped(wall.panels[other], leaves[other]) }
  if is_scrapped(was, leaf) {
    stage = if was.is_outdated { Stage.drawn } else { Stage.measured }
    rechecked(Panel { ..was, leaf, stage, is_remake: true, is_outdated: false }, wall)
  } else if was.is_cut() and has_remake {
    Panel { ..was, stage: :cut }
  } else {
    Panel { ..was, leaf }
  }
}

spec fn is_scrapped(panel: Panel, new_leaf: Leaf?) -> Bool {
  panel.is_cut() and panel.leaf != new_leaf
}

spec fn rechecked(panel: Panel, wall: Wall) -> Panel {
  is_held = panel.stage == :measured and not agrees_with_site(wall)
  if is_held { Panel { ..panel, stage: :approved } } else { panel }
}

pub spec fn changes_only_panels(before: Wall, after: Wall) -> Bool {
  after.name == before.name
    and after.layout == before.layout
    and after.measured == before.measured
    and after.panels.size == before.panels.size
}

// Everything else stays as it was, though this doesn't say which leaves are spent.
pub spec fn changes_only_wall(before: Job, after: Job, id: Int) -> Bool {
  changes_only_walls(before, after) and every other: Int {
    other == id or after.walls.get(other) == before.walls.get(other)
  }
}

pub spec fn changes_only_set(before: Job, after: Job, id: Int) -> Bool {
  changes_only_walls(before, after) and every other: Int {
    before.joins.set_of(id).has(other) or after.walls.get(other) == before.walls.get(other)
  }
}

spec fn changes_only_walls(before: Job, after: Job) -> Bool {
  after.name == before.name
    and identical(after.flitches, before.flitches)
    and identical(after.joins, before.joins)
}

// No leaf or card moves.
pub spec fn changes_only_joins(before: Job, after: Job) -> Bool {
  after.name == before.name
    and identical(after.walls, before.walls)
    and identical(after.flitches, before.flitches)
    and spends_nothing(before, after)
}

pub spec fn changes_only_flitch(before: Job, after: Job, id: Int) -> Bool {
  after.name == before.name
    and identical(after.walls, before.walls)
    and identical(after.joins, before.joins)
    and spends_nothing(before, after)
    and every other: Int {
      other == id or after.flitches.get(other) == before.flitches.get(other)
    }
}

pub spec fn spends_nothing(before: Job, after: Job) -> Bool {
  every leaf: Leaf { after.spent.has(leaf) == before.spent.has(leaf) }
}

pub spec fn spends_just(before: Job, after: Job, lost: Leaf?) -> Bool {
  every leaf: Leaf {
    after.spent.has(leaf) == (before.spent.has(leaf) or lost == leaf)
  }
}
