// Tries a change on a copy of the job, so that the page can say what it would do before it's made.
import ./job { Job }
import ./refusal { Refusal }

pub type Trial = accepted(after: Job) | refused(Refusal)

pub fn of(take job: Job, change: pure fn(edit Job) fails Refusal) -> Trial {
  change(edit job) catch refusal { return :refused(refusal) }
  :accepted(job)
}

// The job as it would be, or none if the rules refuse the change.
pub fn Trial.job(take self) -> Job? {
  match take self {
    :accepted(after) => after
    :refused(_) => none
  }
}
