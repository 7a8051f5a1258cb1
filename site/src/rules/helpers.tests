// Small jobs for the tests of the rules.
import ./drawing { Drawing }
import ./flitch { Flitch, LeafCount, Skip }
import ./job { Job }
import ./panel { Leaf, Length, Stage }

pub fn leaf(number: Int) -> Leaf { Leaf { flitch: 0, number } }

pub fn run(numbers: [Int]) -> List<Leaf?> { numbers.map(number => some(leaf(number))) }

pub fn stocked(leaf_count: LeafCount, max_skip: Skip) -> Job {
  var job = Job("Test")
  _ = job.add_flitch(Flitch { name: "W-1", leaf_count, max_skip })
  job
}

pub fn add_bare_wall(edit job: Job, panel_count: Size) -> Int {
  job.add_wall("Wall", Drawing { widths: List.filled(panel_count, Length(600)) })
}

// Adds a wall that fits and has these leaves, with every panel at this stage.
pub fn add_faced_wall(edit job: Job, numbers: [Int], stage: Stage) -> ignorable Int {
  id = add_bare_wall(edit job, numbers.size)
  job.measure(id, 606 * numbers.size - 6)
  job.reface(id, run(numbers))
  for step in Stage.all[..Int(stage) + 1] {
    for at in 0..numbers.size { job.move(id, at, step) }
  }

  id
}

pub fn spent_numbers(job: Job) -> List<Int> {
  var numbers = List<Int>()
  for spent in job.spent { numbers.push(spent.number) }
  numbers.sorted()
}
