// Small jobs for the tests of the rules.
import random
import ./drawing { Drawing }
import ./flitch { Flitch, LeafCount, Skip }
import ./job { Job }
import ./matched_set
import ./panel { Leaf, Length, Panel, Place, Stage }
import ./run { Run }

pub fn leaf(number: Int) -> Leaf { Leaf { flitch: 0, number } }

pub fn run(numbers: [Int]) -> List<Leaf?> { numbers.map(number => some(leaf(number))) }

pub fn stocked(leaf_count: LeafCount, max_skip: Skip) -> Job {
  var job = Job("Test")
  _ = job.add_flitch(Flitch { name: "W-1", leaf_count, max_skip })
  job
}

pub fn add_bare_wall(edit job: Job, panel_count: Size) -> Int {
  job.add_wall("Wall", Drawing { widths: List.filled(panel_count, Length(600)) })
}

// Gives a wall's set these leaves, from left to right.
pub fn lay(edit job: Job, id: Int, leaves: [Leaf?]) {
  job.lay_leaves(id, matched_set.of(job, id).plan(leaves))
}

// The job, once wall 0's set has this run.
pub fn with_run(take job: Job, chosen: Run) -> Job {
  chosen.assign(edit job, 0)
  job
}

// A wall's whole set from left to right, for the models, which share nothing with matched_set.
pub fn panels_along(job: Job, id: Int) -> List<Panel> {
  job.set_of(id).flat_map(member => job.walls[member].panels)
}

pub fn places_along(job: Job, id: Int) -> List<Place> {
  var places = List<Place>()
  for wall in job.set_of(id) {
    for at in 0..job.walls[wall].panels.size { places.push(Place { wall, at }) }
  }

  places
}

pub fn leaves_along(job: Job, id: Int) -> List<Leaf?> { panels_along(job, id).map(it => it.leaf) }

pub fn numbers_along(job: Job, id: Int) -> List<Int> {
  panels_along(job, id).filter_map(it => it.leaf?.number)
}

// Adds a wall that fits and has these leaves, with every panel at this stage.
pub fn add_laid_wall(edit job: Job, numbers: [Int], stage: Stage) -> ignorable Int {
  add_wall_of(edit job, run(numbers), stage)
}

fn add_wall_of(edit job: Job, leaves: [Leaf?], stage: Stage) -> ignorable Int {
  id = add_bare_wall(edit job, leaves.size)
  job.measure(id, 606 * leaves.size - 6)
  lay(edit job, id, leaves)
  for step in Stage.all[..Int(stage) + 1] {
    for at in 0..leaves.size { job.move(id, at, step) }
  }

  id
}

pub fn stages(job: Job, id: Int) -> List<Stage> { panels_along(job, id).map(it => it.stage) }

// Adds a set whose walls have `wall_size` panels, but for the last. They're drawn from right to
// left, so that their ids don't give their order. Returns the first that was drawn.
pub fn add_set_of(edit job: Job, leaves: [Leaf?], wall_size: Int, stage: Stage) -> ignorable Int {
  ids = leaves.chunks(wall_size).list().reversed().map(share => add_wall_of(edit job, share, stage))
  for at in 1..ids.size { job.join(ids[at], ids[at - 1]) }
  ids[0]
}

pub fn spent_numbers(job: Job) -> List<Int> {
  var numbers = List<Int>()
  for spent in job.spent { numbers.push(spent.number) }
  numbers.sorted()
}

// A job that's well under way, and short of veneer. Wall 0's set has up to six panels, of which
// some are cut and some have lost their leaves. Flaws and other walls take leaves from all three
// flitches.
pub fn crowded(seed: u64, wall_size: Int = 6) -> Job {
  var dice = random.new(seed), job = Job("Crowded")
  own = dice.below(3)
  for id in 0..3 {
    _ = job.add_flitch(Flitch {
      name: "F-{id}",
      species: if dice.below(6) == 0 { :oak } else { :walnut },
      slicing: if dice.below(6) == 0 { :quarter } else { :plain },
      leaf_count: if id == own { 7 + dice.below(5) } else { 1 + dice.below(8) },
      max_skip: dice.below(4),
    })
  }

  var leaves = List<Leaf?>(), number = 1 + dice.below(4)
  for _ in 0..=dice.below(6) {
    if number <= job.flitches[own].leaf_count { leaves.push(Leaf { flitch: own, number }) }
    number += 1 + if dice.below(3) == 0 { dice.below(job.flitches[own].max_skip + 1) } else { 0 }
  }

  add_set_of(edit job, leaves, wall_size, :measured)
  cut_in_three = dice.below(4)
  for place in places_along(job, 0) {
    if dice.below(3) < cut_in_three { job.move(place.wall, place.at, :cut) }
  }

  for place in places_along(job, 0) {
    if dice.below(6) == 0 { job.scrap(place.wall, place.at) }
  }

  for _ in 0..dice.below(9) {
    taken = Leaf { flitch: dice.below(3), number: 1 + dice.below(11) }
    if not job.is_spare(taken) { continue }
    if dice.below(2) == 0 {
      job.discard(taken)
    } else {
      add_wall_of(edit job, [some(taken)], :drawn)
    }
  }

  job
}
