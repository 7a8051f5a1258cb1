// Works out the cheapest way to give a leaf to each panel that has lost or never had one.
//
// This only proposes. `Job.lay_leaves` checks whatever it's given, so a mistake here could waste
// veneer, but couldn't break a rule.
import ./effects { changes_only_set }
import ./flitch { Flitch }
import ./job { Job, a_repair_is_one_change, is_replaced, may_follow, the_same_leaves_are_replaced }
import ./matched_set { MatchedSet }
import ./panel { LeafPlan, Leaf, Panel, Place }
import ./refusal { Refusal }

// A repair is planned over a whole set. `remade` has the sound, cut panels that must be scrapped to
// keep the match, and `moved` the uncut ones that only have to change leaves.
pub data Repair {
  leaves: LeafPlan,
  remade: List<Place>,
  moved: List<Place>,
  damaged: Place? = none,
}

// What a repair costs. Each field matters more than all those after it.
data Cost { remade: Int = 0, is_other_log: Bool = false, moved: Int = 0, skipped: Int = 0 }
Cost is Ordered

// Costs compare in the order of their fields, which has to be the order that README.md gives.
claim every a: Cost {
  every b: Cost { (a < b) == (priorities(a) < priorities(b)) }
}

spec fn priorities(cost: Cost) -> (Int, Bool, Int, Int) {
  (cost.remade, cost.is_other_log, cost.moved, cost.skipped)
}

// The leaves for the first few panels of a set.
data Path { cost: Cost, leaves: List<Leaf> = [] }

// What it would take if this panel were damaged, or none if there isn't the veneer for it.
pub fn for_damage(job: Job, id: Int, at: Int) -> Repair? {
  claim if result is some(found) {
    found.damaged == Place { wall: id, at } and names_its_remakes(found, job, id)
  }

  claim if result is some(found) { leaves_no_gap(found.leaves, job, id) }

  damaged = Place { wall: id, at }
  lost = try job.panel(damaged)?.leaf
  var scrapped = copy job
  scrapped.scrap(id, at) catch _ { return none }
  planned(job, id, try cheapest(scrapped, id, lost.flitch), damaged)
}

// What it would take to complete the run of a wall's set. It's none if that has no run at all.
pub fn for_gaps(job: Job, id: Int) -> Repair? {
  claim if result is some(found) { found.damaged is none and names_its_remakes(found, job, id) }
  claim if result is some(found) { leaves_no_gap(found.leaves, job, id) }

  planned(job, id, try cheapest(job, id, try job.flitch_id_of_set(id)), none)
}

fn planned(job: Job, id: Int, take leaves: LeafPlan, damaged: Place?) -> Repair {
  claim identical(result.leaves, old leaves)
    and result.damaged == damaged
    and names_its_remakes(result, job, id)

  changed = job.places(id).filter(place => {
    place != damaged and job.panel(place)?.leaf is some(leaf) and leaves.get(place) != leaf
  })

  remade = changed.filter(place => job.is_cut_at(place))
  Repair { leaves, remade, moved: changed.filter(place => not job.is_cut_at(place)), damaged }
}

pub fn Repair.apply(self, edit job: Job, id: Int) {
  claim may_follow(old job, job) and changes_only_set(old job, job, id)
  claim if succeeds { effects.is_laid_as(job, id, @leaves) }

  // It writes off the damaged panel's leaf, and those of the cut panels that get another.
  claim if succeeds {
    every leaf: Leaf {
      job.spent.has(leaf)
        == ((old job).spent.has(leaf)
          or (@damaged is some(place) and (old job).panel(place)?.leaf == leaf)
          or is_replaced(leaf, old job, id, @leaves))
    }
  }

  if @damaged is some(place) {
    if not job.set_of(id).has(place.wall) { fail Refusal.gone }
    job.scrap(place.wall, place.at)
    proof the_same_leaves_are_replaced(old job, job, id, place, @leaves)
  }

  spec scrapped = job
  job.lay_leaves(id, @leaves)
  proof if @damaged is some(place) {
    a_repair_is_one_change(old job, scrapped, job, id, place, @leaves)
  }
}

// Once a repair is made, no panel of the set is still waiting for a leaf.
spec fn leaves_no_gap(leaves: LeafPlan, job: Job, id: Int) -> Bool {
  every place: Place {
    if job.set_of(id).has(place.wall) and job.panel(place) is not none { leaves.has(place) }
  }
}

// Nobody loses a sound, cut panel without being told, or is told so wrongly.
spec fn names_its_remakes(repair: Repair, job: Job, id: Int) -> Bool {
  every place: Place {
    repair.remade.has(place)
      == (job.set_of(id).has(place.wall)
        and job.panel(place) is some(panel)
        and panel.is_cut()
        and panel.leaf != repair.leaves.get(place)
        and repair.damaged != place)
  }
}

fn cheapest(job: Job, wall_id: Int, own_id: Int) -> LeafPlan? {
  claim if result is some(found) { leaves_no_gap(found, job, wall_id) }

  own = try job.flitches.get(own_id)
  set = matched_set.of(job, wall_id)
  var paths = List<Path>()
  for id, flitch in job.flitches {
    if flitch.veneer() != own.veneer() { continue }
    start = Path { cost: Cost { is_other_log: id != own_id } }
    paths.append(paths_through(job, set, id, flitch, start))
  }

  best = try paths.min_by(path => path.cost)
  set.plan(best.leaves.map(leaf => some(leaf)))
}

// Goes along the set a panel at a time, keeping only the cheapest path that ends at each leaf.
fn paths_through(job: Job, set: MatchedSet, id: Int, flitch: Flitch, start: Path) -> List<Path> {
  leaves = flitch.leaves(id)
  is_free = leaves.map(leaf => job.is_free_for(set.walls[0], leaf))
  var paths: List<Path> = [start]
  for panel in set.panels {
    usable = leaves.filter(leaf => panel.leaf == leaf or is_free[leaf.number - 1])
    paths = usable.filter_map(leaf => cheapest_to(leaf, panel, paths, flitch.max_skip))
  }

  paths
}

fn cheapest_to(leaf: Leaf, panel: Panel, paths: [Path], max_skip: Int) -> Path? {
  var best: (Cost, Int)? = none
  for index, path in paths {
    skipped = if path.leaves.last() is some(last) { leaf.number - last.number - 1 } else { 0 }
    if not 0 <= skipped <= max_skip { continue }
    cost = path.cost.plus(panel, leaf, skipped)
    if best is some((least, _)) and least <= cost { continue }
    best = (cost, index)
  }

  (cost, index) = try best
  Path { cost, leaves: paths[index].leaves + [leaf] }
}

fn Cost.plus(self, panel: Panel, leaf: Leaf, skipped: Int) -> Cost {
  var cost = Cost { ..self, skipped: @skipped + skipped }
  if gives_up_leaf(panel, leaf) {
    if panel.is_cut() { cost.remade += 1 } else { cost.moved += 1 }
  }

  cost
}

fn gives_up_leaf(panel: Panel, new: Leaf) -> Bool { panel.leaf is some(leaf) and leaf != new }
