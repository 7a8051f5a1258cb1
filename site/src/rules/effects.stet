// What each change does, and what it leaves alone. Only claims use these.
import ./drawing { Drawing }
import ./flitch { Flitch }
import ./job { Job }
import ./panel { LeafPlan, Leaf, Length, Panel, Place, Stage }
import ./wall { Wall, agrees_with_site }

// One panel changes its stage. The others only follow it into finishing.
pub spec fn is_moved(before: Wall, after: Wall, moved: Int, to: Stage) -> Bool {
  changes_only_panels(before, after) and every at in 0..before.panels.size {
    was = before.panels[at]
    goes = at == moved or (to == :finished and was.stage == :cut)
    after.panels[at] == Panel { ..was, stage: if goes { to } else { was.stage } }
  }
}

// The set's other walls stay as they are, unless it's entering finishing, and then they all go.
pub spec fn brings_its_set_along(before: Job, after: Job, id: Int, at: Int, to: Stage) -> Bool {
  is_entering = to == :finished and before.walls.get(id)?.panels.get(at)?.stage == :cut
  every other, was in before.walls {
    after.walls.get(other) is some(now)
      and if is_entering and before.joins.set_of(id).has(other) {
        is_moved(was, now, 0, :finished)
      } else {
        other == id or now == was
      }
  }
}

// If the new width disagrees, the panels that were waiting at the saw go back to Approved.
pub spec fn is_measured(before: Wall, after: Wall, width: Length) -> Bool {
  after.name == before.name
    and after.layout == before.layout
    and after.measured == width
    and after.panels.size == before.panels.size
    and every at in 0..before.panels.size {
      after.panels[at] == rechecked(before.panels[at], after)
    }
}

// Every panel that remains keeps its leaf, and only an uncut one whose drawing changed is back in
// Drawn. A cut one is outdated by a new layout.
pub spec fn is_redrawn(before: Wall, after: Wall, name: Str, drawing: Drawing) -> Bool {
  after.name == name
    and after.layout == drawing.layout
    and after.measured == before.measured
    and after.panels.size == drawing.widths.size
    and every at in 0..after.panels.size {
      width = drawing.widths[at]
      after.panels[at] == match before.panels.get(at) {
        none => Panel { width, stage: :drawn, leaf: none, is_remake: false }
        some(was) if was.is_cut() and before.layout == after.layout => was
        some(was) if was.is_cut() => Panel { ..was, is_outdated: true }
        some(was) if was.width == width and before.layout == after.layout => rechecked(was, after)
        some(was) => Panel { ..was, width, stage: :drawn }
      }
    }
}

// Only a cut panel that loses its leaf is remade, and only then does the rest of its set come back.
// Leaves of another veneer send every panel of that wall back to Drawn.
pub spec fn is_relaid(
  before: Wall,
  after: Wall,
  flitches: Map<Int, Flitch>,
  set_has_remake: Bool,
) -> Bool {
  is_other_veneer = before.veneer(flitches) is some(had) and after.veneer(flitches) != had
  changes_only_panels(before, after) and every at in 0..before.panels.size {
    panel = once_relaid(before, after, at, set_has_remake)
    after.panels[at] == if is_other_veneer { Panel { ..panel, stage: :drawn } } else { panel }
  }
}

pub spec fn is_set_relaid(before: Job, after: Job, id: Int, has_remake: Bool) -> Bool {
  every member in before.joins.set_of(id) {
    before.walls.get(member) is some(was)
      and after.walls.get(member) is some(now)
      and is_relaid(was, now, before.flitches, has_remake)
  }
}

spec fn once_relaid(before: Wall, after: Wall, at: Int, set_has_remake: Bool) -> Panel {
  require 0 <= at < before.panels.size and after.panels.size == before.panels.size

  (was, leaf) = (before.panels[at], after.panels[at].leaf)
  has_remake = set_has_remake or any other in 0..before.panels.size {
    is_scrapped(before.panels[other], after.panels[other].leaf)
  }

  if is_scrapped(was, leaf) {
    stage = if was.is_outdated { Stage.drawn } else { Stage.measured }
    rechecked(Panel { ..was, leaf, stage, is_remake: true, is_outdated: false }, before)
  } else if was.is_cut() and has_remake {
    Panel { ..was, stage: :cut }
  } else {
    Panel { ..was, leaf }
  }
}

// Each panel of the set has the leaf that it was to get, or none.
pub spec fn is_laid_as(job: Job, id: Int, plan: LeafPlan) -> Bool {
  every member in job.joins.set_of(id) {
    job.walls.get(member) is some(wall) and has_its_share(wall, member, plan)
  }
}

// Every panel has the leaf that it had, but for this one, which has none.
pub spec fn loses_just(before: Job, after: Job, lost: Place) -> Bool {
  every place: Place {
    after.panel(place)?.leaf == if place == lost { none } else { before.panel(place)?.leaf }
  }
}

pub spec fn has_its_share(wall: Wall, id: Int, plan: LeafPlan) -> Bool {
  every at in 0..wall.panels.size { wall.panels[at].leaf == plan.get(Place { wall: id, at }) }
}

spec fn is_scrapped(panel: Panel, new_leaf: Leaf?) -> Bool {
  panel.is_cut() and panel.leaf != new_leaf
}

spec fn rechecked(panel: Panel, wall: Wall) -> Panel {
  is_held = panel.stage == :measured and not agrees_with_site(wall)
  if is_held { Panel { ..panel, stage: :approved } } else { panel }
}

pub spec fn changes_only_panels(before: Wall, after: Wall) -> Bool {
  after.name == before.name
    and after.layout == before.layout
    and after.measured == before.measured
    and after.panels.size == before.panels.size
}

// Everything else stays as it was, though this doesn't say which leaves are spent.
pub spec fn changes_only_wall(before: Job, after: Job, id: Int) -> Bool {
  changes_only_walls(before, after) and every other: Int {
    other == id or after.walls.get(other) == before.walls.get(other)
  }
}

pub spec fn changes_only_set(before: Job, after: Job, id: Int) -> Bool {
  changes_only_walls(before, after) and every other: Int {
    before.joins.set_of(id).has(other) or after.walls.get(other) == before.walls.get(other)
  }
}

spec fn changes_only_walls(before: Job, after: Job) -> Bool {
  after.name == before.name
    and identical(after.flitches, before.flitches)
    and identical(after.joins, before.joins)
}

// No leaf or card moves.
pub spec fn changes_only_joins(before: Job, after: Job) -> Bool {
  after.name == before.name
    and identical(after.walls, before.walls)
    and identical(after.flitches, before.flitches)
    and spends_nothing(before, after)
}

pub spec fn changes_only_flitch(before: Job, after: Job, id: Int) -> Bool {
  after.name == before.name
    and identical(after.walls, before.walls)
    and identical(after.joins, before.joins)
    and spends_nothing(before, after)
    and every other: Int {
      other == id or after.flitches.get(other) == before.flitches.get(other)
    }
}

pub spec fn spends_nothing(before: Job, after: Job) -> Bool {
  every leaf: Leaf { after.spent.has(leaf) == before.spent.has(leaf) }
}

pub spec fn spends_just(before: Job, after: Job, lost: Leaf?) -> Bool {
  every leaf: Leaf {
    after.spent.has(leaf) == (before.spent.has(leaf) or lost == leaf)
  }
}
