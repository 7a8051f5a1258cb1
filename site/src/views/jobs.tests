// Jobs for the page tests to start from.
import ../rules/job { Job }
import ../rules/panel { Leaf, Stage }
import ../rules/progress
import ../rules/repair
import ../rules/run { Run }
import ../sample

// The sample, with Lounge's run carried on to Mail alcove, which has leaves 9 to 12 of O-88.
pub fn with_corner_laid() -> Job {
  var job = sample.lobby()
  job.join(2, 3)
  (repair.for_gaps(job, 2) else panic("O-88 has room")).apply(edit job, 2)
  job
}

// The sample, with Mail alcove on four leaves of W-214.
pub fn with_d_from(number: Int) -> Job {
  var job = sample.lobby()
  Run { first: Leaf { flitch: 0, number } }.assign(edit job, 3)
  job
}

// The job, with Mail alcove approved, measured and confirmed.
pub fn with_d_cleared(take job: Job) -> Job {
  job.measure(3, 2618)
  for stage in [Stage.approved, :measured] { progress.move_all(edit job, 3, [0, 1, 2, 3], stage) }
  job
}

// The sample, with Elevator hall's run carried on to Mail alcove, which is cleared as T S T S.
pub fn with_d_after_b() -> Job {
  var job = with_d_cleared(with_d_from(21))
  job.join(1, 3)
  job
}
