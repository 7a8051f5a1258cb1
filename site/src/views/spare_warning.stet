// Names what a run or a repair takes from other sets: their spares, and their panels' cover.
import ../rules/job { Job }
import ../rules/spares { Inroad }
import ../words

pub view SpareWarning(before: Job, after: Job, id: Int) {
  inroads = spares.inroads(before, after, id)

  if inroads.is_empty() { return }

  <p class="alert warning" role="status">{warning(before, inroads)}</p>
}

fn warning(job: Job, inroads: [Inroad]) -> Text {
  var sentences = inroads.filter(it => not it.leaves.is_empty()).map(it => taken_from(job, it))
  uncovered = inroads.flat_map(inroad => inroad.uncovered)
  if not uncovered.is_empty() {
    sentences.push("{words.marks_in_brief(uncovered)} will no longer have a spare near enough.")
  }

  sentences.join(" ")
}

fn taken_from(job: Job, inroad: Inroad) -> Text {
  numbers = words.series(inroad.leaves.map(leaf => "{leaf.number}"))
  spares = if inroad.leaves.size == 1 {
    "Leaf {numbers} is a spare"
  } else {
    "Leaves {numbers} are spares"
  }

  names = words.wall_names(job, inroad.walls)
  run = if inroad.walls.size == 1 { "{names}'s run" } else { "the run of {names}" }
  "{spares} in {run}."
}
