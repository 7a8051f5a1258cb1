// Small jobs for the tests of the rules.
import random
import ./drawing { Drawing }
import ./flitch { Flitch, LeafCount, Skip }
import ./job { Job }
import ./matched_set
import ./panel { Leaf, Length, Stage }

pub fn leaf(number: Int) -> Leaf { Leaf { flitch: 0, number } }

pub fn run(numbers: [Int]) -> List<Leaf?> { numbers.map(number => some(leaf(number))) }

pub fn stocked(leaf_count: LeafCount, max_skip: Skip) -> Job {
  var job = Job("Test")
  _ = job.add_flitch(Flitch { name: "W-1", leaf_count, max_skip })
  job
}

pub fn add_bare_wall(edit job: Job, panel_count: Size) -> Int {
  job.add_wall("Wall", Drawing { widths: List.filled(panel_count, Length(600)) })
}

// Gives a wall's set these leaves, from left to right.
pub fn lay(edit job: Job, id: Int, leaves: [Leaf?]) {
  job.reface(id, matched_set.of(job, id).facing(leaves))
}

// The numbers of a set's leaves, from left to right.
pub fn numbers_along(job: Job, id: Int) -> List<Int> {
  job.set_of(id).flat_map(member => job.walls[member].leaves().filter_map(it => it?.number))
}

// Adds a wall that fits and has these leaves, with every panel at this stage.
pub fn add_faced_wall(edit job: Job, numbers: [Int], stage: Stage) -> ignorable Int {
  add_wall_of(edit job, run(numbers), stage)
}

fn add_wall_of(edit job: Job, leaves: [Leaf?], stage: Stage) -> ignorable Int {
  id = add_bare_wall(edit job, leaves.size)
  job.measure(id, 606 * leaves.size - 6)
  lay(edit job, id, leaves)
  for step in Stage.all[..Int(stage) + 1] {
    for at in 0..leaves.size { job.move(id, at, step) }
  }

  id
}

// The stages of a wall's whole set, from left to right.
pub fn stages(job: Job, id: Int) -> List<Stage> {
  job.set_of(id).flat_map(member => job.walls[member].panels.map(panel => panel.stage))
}

pub fn spent_numbers(job: Job) -> List<Int> {
  var numbers = List<Int>()
  for spent in job.spent { numbers.push(spent.number) }
  numbers.sorted()
}

// A job that's well under way, and short of veneer. Wall 0 has up to six panels, of which some are
// cut and some have lost their leaves. Flaws and other walls take leaves from all three flitches.
pub fn crowded(seed: u64) -> Job {
  var dice = random.new(seed), job = Job("Crowded")
  own = dice.below(3)
  for id in 0..3 {
    _ = job.add_flitch(Flitch {
      name: "F-{id}",
      species: if dice.below(6) == 0 { :oak } else { :walnut },
      slicing: if dice.below(6) == 0 { :quarter } else { :plain },
      leaf_count: if id == own { 7 + dice.below(5) } else { 1 + dice.below(8) },
      max_skip: dice.below(4),
    })
  }

  var leaves = List<Leaf?>(), number = 1 + dice.below(4)
  for _ in 0..=dice.below(6) {
    if number <= job.flitches[own].leaf_count { leaves.push(Leaf { flitch: own, number }) }
    number += 1 + if dice.below(3) == 0 { dice.below(job.flitches[own].max_skip + 1) } else { 0 }
  }

  add_wall_of(edit job, leaves, :measured)
  cut_in_three = dice.below(4)
  for at in 0..leaves.size {
    if dice.below(3) < cut_in_three { job.move(0, at, :cut) }
  }

  for at in 0..leaves.size {
    if dice.below(6) == 0 { job.scrap(0, at) }
  }

  for _ in 0..dice.below(9) {
    taken = Leaf { flitch: dice.below(3), number: 1 + dice.below(11) }
    if not job.is_spare(taken) { continue }
    if dice.below(2) == 0 {
      job.discard(taken)
    } else {
      add_wall_of(edit job, [some(taken)], :drawn)
    }
  }

  job
}
