import json
import random
import ./drawing { Drawing, Layout, Matching }
import ./helpers { add_bare_wall, add_laid_wall, places_along, stocked }
import ./panel { Length, Stage }
import ./progress
import ./repair

// A wall's whole set, with S for a panel that's as sliced and T for one that's turned over.
fn faces(job: Job, id: Int) -> Text {
  var letters = ""
  for index, place in places_along(job, id) {
    if index > 0 and place.at == 0 { letters.add(" ") }
    letters.add(if is_turned(job, place) { "T" } else { "S" })
  }

  letters
}

fn redraw(edit job: Job, id: Int, panel_count: Size, matching: Matching) {
  widths = List.filled(panel_count, Length(600))
  job.redraw(id, "Wall", Drawing { layout: Layout { matching }, widths })
}

test "a book match runs on through any number of corners, and starts afresh after a slip match" {
  var job = stocked(20, 1)
  for count in [4, 3, 2, 1] { _ = add_bare_wall(edit job, count) }
  for (left, right) in [(1, 2), (2, 0), (0, 3)] { job.join(left, right) }
  expect faces(job, 0) == "STS TS TSTS T"
  redraw(edit job, 2, 3, :book)
  expect faces(job, 0) == "STS TST STST S"
  redraw(edit job, 2, 3, :slip)
  expect faces(job, 0) == "STS SSS STST S"
  redraw(edit job, 2, 2, :slip)
  expect faces(job, 0) == "STS SS STST S"
}

test "a skipped leaf or a missing one makes no difference, and a parted wall starts as sliced" {
  var job = stocked(20, 2)
  for numbers in [[1, 3, 4], [6, 9]] { add_laid_wall(edit job, numbers, :measured) }
  job.discard(helpers.leaf(5))
  job.join(0, 1)
  expect faces(job, 0) == "STS TS"
  job.scrap(0, 2)
  expect faces(job, 0) == "STS TS"
  job.part(0, 1)
  expect faces(job, 1) == "ST"
  expect helpers.stages(job, 1) == [:measured, :measured]
}

// A wall of three panels and two of two, all in Measured and not yet joined.
fn ready() -> Job {
  var job = stocked(20, 3)
  for numbers in [[1, 2, 3], [5, 6], [8, 9]] { add_laid_wall(edit job, numbers, :measured) }
  job
}

test "a wall that was cut before it was joined stays as it was cut, and the next goes on from it" {
  var job = ready()
  job.move(1, each(0, 1), :cut)
  job.join(0, 1)
  job.join(1, 2)
  expect faces(job, 0) == "STS ST ST"
  for at in 0..2 { job.move(1, at, :cut) }
  expect faces(job, 0) == "STS ST ST" and unmirrored(job, each(0..3)) == [1]
}

test "a wall that was cut turned over stays so, whatever becomes of the wall on its left" {
  var job = ready()
  job.join(0, 1)
  job.join(1, 2)
  job.move(1, 1, :cut)
  job = json.decode_strict<Job>(json.encode(job))
  expect faces(job, 0) == "STS TS TS" and unmirrored(job, 0) == []
  redraw(edit job, 0, 2, :book)
  expect faces(job, 0) == "ST TS TS" and unmirrored(job, 0) == [1]
  redraw(edit job, 0, 2, :slip)
  expect faces(job, 0) == "SS TS TS" and unmirrored(job, 0) == []
  job.part(0, 1)
  expect faces(job, 1) == "TS TS"
}

test "a remake faces as its cut neighbor needs, until the wall has no cut panel left" {
  var job = ready()
  for at in 0..2 { job.move(1, at, :cut) }
  job.join(0, 1)
  job.scrap(1, 1)
  expect faces(job, 0) == "STS ST"
  job.scrap(1, 0)
  expect faces(job, 0) == "STS TS"
  helpers.lay(edit job, 0, helpers.run([1, 2, 3, 4, 7]))
  job.move(1, 0, :cut)
  expect faces(job, 0) == "STS TS"
}

test "an earlier build's joined walls were cut starting as sliced, and only the uncut ones turn" {
  var job = ready()
  for (left, right) in [(0, 1), (1, 2)] { job.join(left, right) }
  (cut, expected) = each((0, "STS TS TS"), (1, "STS ST ST"), (2, "STS TS ST"))
  job.move(cut, 0, :cut)
  saved = json.encode(job)
  earlier = saved.replace(`,"was_cut_turned":true`, "").replace(`,"was_cut_turned":false`, "")
  expect not earlier.contains("was_cut_turned")
  expect faces(json.decode_strict<Job>(earlier), 0) == expected
}

// Walks a set a panel at a time, by README.md's rules for book matches. `sawn` has the face of each
// cut panel.
fn expected_faces(job: Job, id: Int, sawn: Map<Place, Bool>) -> List<Bool> {
  var all = List<Bool>(), last_in_book: Bool? = none
  for place in places_along(job, id) {
    if job.walls[place.wall].layout.matching == :slip {
      last_in_book = none
    } else if sawn.keys().first_where(other => other.wall == place.wall) is some(cut) {
      last_in_book = sawn[cut] == ((cut.at - place.at).abs() % 2 == 0)
    } else {
      last_in_book = last_in_book == false
    }

    all.push(last_in_book == true)
  }

  all
}

// Anything that could bear on a face. It fails if the job refuses it.
fn try_a_change(edit job: Job, edit dice: random.Rng) {
  id = dice.below(4)
  at = dice.below(job.walls[id].panels.size)
  match dice.below(10) {
    0..=2 => job.join(id, id + 1)
    3 => job.part(id, id + 1)
    4 => redraw(edit job, id, 1 + dice.below(3), if dice.below(4) == 0 { :slip } else { :book })
    5 => job.scrap(id, at)
    6 => (repair.for_gaps(job, id) else return).apply(edit job, id)
    else => {
      count = job.walls[id].panels.size
      job.measure(id, 606 * count - 6)
      for other in 0..count {
        if job.walls[id].panels[other].stage == :drawn { job.move(id, other, :approved) }
      }

      for stage in [Stage.measured, :cut] { job.move(id, at, stage) }
    }
  }
}

test "through any changes, each panel faces as a walk along its set says, or as it was cut" {
  set_time_limit(120s)
  for seed in 0..200 {
    var dice = random.new(u64(seed)), job = stocked(30, 4), sawn = Map<Place, Bool>()
    for id in 0..4 {
      add_laid_wall(edit job, List.filled_by(1 + dice.below(3), at => 4 * id + at + 1), :measured)
    }

    for _ in 0..25 {
      before = copy job
      try_a_change(edit job, edit dice) catch _ { continue }
      for place in progress.newly_cut(before, job) { sawn[place] = is_turned(before, place) }
      sawn.retain((place, _) => job.is_cut_at(place))
      for id in 0..4 {
        shown = places_along(job, id).map(place => is_turned(job, place))
        expect shown == expected_faces(job, id, sawn)
      }

      for place, face in sawn { expect is_turned(job, place) == face }
    }
  }
}
