// Works out the cheapest way to give a leaf to each panel that has lost or never had one.
//
// This only proposes. `Job.reface` checks whatever it's given, so a mistake here could waste
// veneer, but couldn't break a rule.
import ./effects { changes_only_wall }
import ./flitch { Flitch }
import ./job { Job, may_follow }
import ./matched_set
import ./panel { Leaf, Panel }
import ./wall { Wall }

// `remade` has the positions of the sound, cut panels that must be scrapped to keep the match, and
// `moved` those of the uncut ones that only have to change leaves.
pub data Repair { leaves: List<Leaf>, remade: List<Int>, moved: List<Int>, damaged: Int? = none }

// What a repair costs. Each field matters more than all those after it.
data Cost { remade: Int = 0, is_other_log: Bool = false, moved: Int = 0, skipped: Int = 0 }
Cost is Ordered

// Costs compare in the order of their fields, which has to be the order that README.md gives.
claim every a: Cost {
  every b: Cost { (a < b) == (priorities(a) < priorities(b)) }
}

spec fn priorities(cost: Cost) -> (Int, Bool, Int, Int) {
  (cost.remade, cost.is_other_log, cost.moved, cost.skipped)
}

// The leaves for the first few panels of a wall.
data Path { cost: Cost, leaves: List<Leaf> = [] }

// What it would take if this panel were damaged, or none if there isn't the veneer for it.
pub fn for_damage(take job: Job, id: Int, at: Int) -> Repair? {
  claim if result is some(found) {
    found.damaged == at and names_its_remakes(found, job.walls[id])
  }

  lost = try (try job.walls.get(id)).panels.get(at)?.leaf
  job.scrap(id, at) catch _ { return none }
  repair = try cheapest(job, id, try job.walls.get(id), lost.flitch)
  Repair { ..repair, damaged: at }
}

// What it would take to complete a wall's run. It's none for a wall that has no run at all.
pub fn for_gaps(job: Job, id: Int) -> Repair? {
  claim if result is some(found) {
    found.damaged is none and names_its_remakes(found, job.walls[id])
  }

  wall = try job.walls.get(id)
  cheapest(job, id, wall, try wall.flitch_id())
}

pub fn Repair.apply(self, edit job: Job, id: Int) {
  claim may_follow(old job, job) and changes_only_wall(old job, job, id)
  claim if succeeds { job.walls[id].leaves() == @leaves.map(leaf => some(leaf)) }
  claim if succeeds {
    every leaf: Leaf {
      job.spent.has(leaf) == ((old job).spent.has(leaf) or is_lost(leaf, (old job).walls[id], self))
    }
  }

  if @damaged is some(at) { job.scrap(id, at) }
  job.reface(id, matched_set.of(job, id).facing(@leaves.map(leaf => some(leaf))))
}

// A repair writes off the damaged panel's leaf, and those of the cut panels that get another.
spec fn is_lost(leaf: Leaf, wall: Wall, repair: Repair) -> Bool {
  any at in 0..wall.panels.size {
    wall.panels[at].leaf == leaf
      and (repair.damaged == at or (wall.panels[at].is_cut() and repair.leaves.get(at) != leaf))
  }
}

// Nobody loses a sound, cut panel without being told, or is told so wrongly.
spec fn names_its_remakes(repair: Repair, wall: Wall) -> Bool {
  every at in 0..wall.panels.size {
    is_replaced = wall.panels[at].is_cut() and wall.panels[at].leaf != repair.leaves.get(at)
    repair.remade.has(at) == (is_replaced and repair.damaged != at)
  }
}

// `leaves` are the spares that a repair takes from between another wall's first and last leaves,
// and `uncovered` has the positions on that wall that had a spare near enough and no longer will.
pub data Inroad { key wall: Int, leaves: List<Leaf>, uncovered: List<Int> }

// What the other walls lose by a repair to wall `id`, given the job before it and after.
pub fn inroads(before: Job, after: Job, id: Int) -> List<Inroad> {
  taken =
    after.walls[id].panels.filter_map(panel => panel.leaf).filter(leaf => before.is_spare(leaf))
  var found = List<Inroad>()
  for other_id, other in before.walls {
    leaves = taken.filter(leaf => other.surrounds(leaf))
    if other_id == id or leaves.is_empty() { continue }
    still_covered = covered(after, other)
    uncovered = covered(before, other).filter(at => not still_covered.has(at))
    found.push(Inroad { wall: other_id, leaves, uncovered })
  }

  found
}

// The panels that a spare leaf could replace without touching a neighbor.
pub fn covered(job: Job, wall: Wall) -> List<Int> {
  flitch = job.flitch_of(wall) else return []
  spares = flitch.leaves(wall.flitch_id() else return []).filter(leaf => job.is_spare(leaf))
  var positions = List<Int>()
  for at in 0..wall.panels.size {
    (left, to_left) = nearest_leaf(wall, at, -1)
    (right, to_right) = nearest_leaf(wall, at, 1)
    is_covered = spares.any(spare => {
      can_follow(left, spare, to_left, flitch) and can_follow(spare, right, to_right, flitch)
    })

    if is_covered { positions.push(at) }
  }

  positions
}

// The next leaf to one side of a panel, across any gap in the run, and how many panels away it is.
fn nearest_leaf(wall: Wall, at: Int, side: Int) -> (Leaf?, Int) {
  var apart = 1
  while wall.panels.get(at + side * apart) is some(panel) and panel.leaf is none { apart += 1 }
  (wall.panels.get(at + side * apart)?.leaf, apart)
}

fn can_follow(left: Leaf?, right: Leaf?, panels_apart: Int, flitch: Flitch) -> Bool {
  (some(a), some(b)) = (left, right) else return true
  panels_apart <= b.number - a.number <= panels_apart * (flitch.max_skip + 1)
}

fn cheapest(job: Job, wall_id: Int, wall: Wall, own_id: Int) -> Repair? {
  claim if result is some(found) { found.damaged is none and names_its_remakes(found, wall) }

  own = try job.flitches.get(own_id)
  var paths = List<Path>()
  for id, flitch in job.flitches {
    if flitch.veneer() != own.veneer() { continue }
    start = Path { cost: Cost { is_other_log: id != own_id } }
    paths.append(paths_through(job, wall_id, id, flitch, start))
  }

  best = try paths.min_by(path => path.cost)
  var repair = Repair { leaves: best.leaves, remade: [], moved: [] }
  for at, panel in wall.panels {
    invariant every other in 0..wall.panels.size {
      repair.remade.has(other)
        == (other < at
          and wall.panels[other].is_cut()
          and wall.panels[other].leaf != best.leaves.get(other))
    }

    if not gives_up_leaf(panel, best.leaves[at]) { continue }
    if panel.is_cut() { repair.remade.push(at) } else { repair.moved.push(at) }
  }

  repair
}

// Goes along the wall a panel at a time, keeping only the cheapest path that ends at each leaf.
fn paths_through(job: Job, wall_id: Int, id: Int, flitch: Flitch, start: Path) -> List<Path> {
  leaves = flitch.leaves(id)
  is_free = leaves.map(leaf => job.is_free_for(wall_id, leaf))
  var paths: List<Path> = [start]
  for panel in job.walls[wall_id].panels {
    usable = leaves.filter(leaf => panel.leaf == leaf or is_free[leaf.number - 1])
    paths = usable.filter_map(leaf => cheapest_to(leaf, panel, paths, flitch.max_skip))
  }

  paths
}

fn cheapest_to(leaf: Leaf, panel: Panel, paths: [Path], max_skip: Int) -> Path? {
  var best: (Cost, Int)? = none
  for index, path in paths {
    skipped = if path.leaves.last() is some(last) { leaf.number - last.number - 1 } else { 0 }
    if not 0 <= skipped <= max_skip { continue }
    cost = path.cost.plus(panel, leaf, skipped)
    if best is some((least, _)) and least <= cost { continue }
    best = (cost, index)
  }

  (cost, index) = try best
  Path { cost, leaves: paths[index].leaves + [leaf] }
}

fn Cost.plus(self, panel: Panel, leaf: Leaf, skipped: Int) -> Cost {
  var cost = Cost { ..self, skipped: @skipped + skipped }
  if gives_up_leaf(panel, leaf) {
    if panel.is_cut() { cost.remade += 1 } else { cost.moved += 1 }
  }

  cost
}

fn gives_up_leaf(panel: Panel, new: Leaf) -> Bool { panel.leaf is some(leaf) and leaf != new }
