import ./drawing { Drawing, Layout, Matching }
import ./helpers { add_bare_wall, add_faced_wall, places_along, stocked }

// A wall's whole set, with S for a panel that's as sliced and T for one that's turned over.
fn faces(job: Job, id: Int) -> Text {
  var letters = ""
  for index, place in places_along(job, id) {
    if index > 0 and place.at == 0 { letters.add(" ") }
    letters.add(if is_flipped(job, place) { "T" } else { "S" })
  }

  letters
}

fn redraw(edit job: Job, id: Int, panel_count: Size, matching: Matching) {
  widths = List.filled(panel_count, panel.Length(600))
  job.redraw(id, "Wall", Drawing { layout: Layout { matching }, widths })
}

test "a book match runs on through any number of corners, and starts afresh after a slip match" {
  var job = stocked(20, 1)
  for count in [4, 3, 2, 1] { _ = add_bare_wall(edit job, count) }
  for (left, right) in [(1, 2), (2, 0), (0, 3)] { job.join(left, right) }
  expect faces(job, 0) == "STS TS TSTS T"
  redraw(edit job, 2, 3, :book)
  expect faces(job, 0) == "STS TST STST S"
  redraw(edit job, 2, 3, :slip)
  expect faces(job, 0) == "STS SSS STST S"
  redraw(edit job, 2, 2, :slip)
  expect faces(job, 0) == "STS SS STST S"
}

test "a skipped leaf or a missing one makes no difference, and a parted wall starts as sliced" {
  var job = stocked(20, 2)
  for numbers in [[1, 3, 4], [6, 9]] { add_faced_wall(edit job, numbers, :measured) }
  job.discard(helpers.leaf(5))
  job.join(0, 1)
  expect faces(job, 0) == "STS TS"
  job.scrap(0, 2)
  expect faces(job, 0) == "STS TS"
  job.part(0, 1)
  expect faces(job, 1) == "ST"
  expect helpers.stages(job, 1) == [:measured, :measured]
}
