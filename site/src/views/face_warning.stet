// Says what a change will do to the faces of panels that wait for the saw, and to corners.
import ../rules/book_match
import ../rules/job { Job }
import ../rules/refusal { Refusal }
import ../rules/trial
import ../words

// It's none if there's nothing to warn of, as when the change would be refused.
pub fn of_trying(job: Job, change: pure fn(edit Job) fails Refusal) -> Text? {
  of_change(job, try trial.of(job, change).job())
}

// The same, for a change that has been tried already.
pub fn of_change(before: Job, after: Job) -> Text? {
  sentences = [of_panels(before, after), of_corners(before, after)].filter_map(it => it)
  if sentences.is_empty() { none } else { sentences.join(" ") }
}

pub fn of_panels(before: Job, after: Job) -> Text? {
  places = book_match.newly_turned(before, after)
  if places.is_empty() { return none }
  "{words.marks_in_brief(places)} will be turned over, and stay in Measured. A cut list that's already been downloaded will be out of date."
}

fn of_corners(before: Job, after: Job) -> Text? {
  words.unmirrored(after, book_match.newly_unmirrored(before, after), "won't")
}

pub view FaceWarning(warning: Text?) {
  if warning is some(text) { <p class="alert warning" role="status">{text}</p> }
}
