// How the page names things.
import ./rules/flitch { Flitch, Veneer }
import ./rules/job { Job }
import ./rules/panel { Place }
import ./rules/progress { NextStep }
import ./rules/refusal { Refusal }

// Walls are lettered A to Z, and then AA, AB and so on.
pub fn wall_mark(id: Int) -> Text {
  letter = "{Char(u8(65 + id % 26))}"
  if id < 26 { letter } else { wall_mark(id / 26 - 1) + letter }
}

expect [0, 25, 26, 27, 702].map(wall_mark) == ["A", "Z", "AA", "AB", "AAA"]

// As in "C · Lounge".
pub fn wall_title(job: Job, id: Int) -> Text {
  wall = job.walls.get(id) else return wall_mark(id)
  "{wall_mark(id)} · {wall.name}"
}

// As in "C5".
pub fn mark(place: Place) -> Text { "{wall_mark(place.wall)}{place.at + 1}" }

pub fn mm(length: Int) -> Text { "{length.with_commas()} mm" }

pub fn face(is_turned: Bool) -> Text {
  if is_turned { "Turned over" } else { "As sliced" }
}

pub fn misfit(excess: Int) -> Text {
  if excess > 0 { "{mm(excess)} too wide" } else { "{mm(-excess)} too narrow" }
}

pub fn explain(refusal: Refusal) -> Text {
  match refusal {
    :gone => "That's no longer part of this job."
    :skips(stage) => "A panel can't skip a stage. It has to be {stage.name} first."
    :not_measured => "Cutting is held until this wall has been measured on site."
    :misfit(excess) => "Cutting is held, since the drawing is {misfit(excess)} for the wall."
    :no_leaf => "A panel needs a leaf of veneer before it's cut."
    :run_incomplete => "Cutting is held until every panel of this set has a leaf."
    :wall_not_approved => "Cutting is held until every panel of this wall is approved."
    :set_not_cut => "A matched set enters finishing together, and this one isn't all cut yet."
    :already_cut(at) => "Panel {at + 1} is already cut. To make it again, report it as damaged."
    :set_already_cut => "Part of this set is already cut, so only a repair can change its leaves."
    :already_finished =>
      "This set has already been finished together, so no panel can join or leave it."
    :out_of_order => "A set's leaves have to come from one log, in order from left to right."
    :too_far_apart => "That skips more leaves between two panels than this flitch's figure allows."
    :no_such_leaf(number) => "The flitch runs out before leaf {number}."
    :leaf_taken(number) => "Leaf {number} is already taken."
    :flitch_in_use => "A wall's run depends on this flitch, and wouldn't survive that change."
    :name_taken => "Another flitch has that name, so the cut list couldn't tell their leaves apart."
    :right_end_joined(id) => "The right end of wall {wall_mark(id)} is already joined."
    :left_end_joined(id) => "The left end of wall {wall_mark(id)} is already joined."
    :ring => "That would make a ring, and a set needs a first leaf and a last."
    :wall_finished(id) =>
      "Wall {wall_mark(id)} is already finished, and a set is finished together."
    :two_flitches => "Their leaves come from two flitches, and a set's have to come from one."
    :corner_skips(count) =>
      "That skips {leaves(count)} at the corner, which is more than this flitch's figure allows."
    :wall_joined => "A joined wall can't be removed. Part its corners first."
  }
}

// The few words on a card that can't move on.
pub fn hold(refusal: Refusal) -> Text {
  match refusal {
    :not_measured => "Wall not measured"
    :misfit(excess) => "Drawing {misfit(excess)}"
    :no_leaf => "Needs a leaf"
    :run_incomplete => "Gap in the run"
    :wall_not_approved => "Wall not approved"
    :set_not_cut => "Waits for its set"
    else => explain(refusal)
  }
}

pub fn next_step(step: NextStep) -> Text {
  match step {
    :advance(:approved, ready) => "Approve {ready.size.with_noun("drawing", "drawings")}"
    :advance(:measured, ready) => "Confirm {ready.size.with_noun("size", "sizes")}"
    :advance(:finished, _) => "Finish the set"
    :advance(to, ready) => "{to.verb} {panels(ready.size)}"
    :held(refusal) => hold(refusal)
    :done => "All installed"
  }
}

pub fn panels(count: Int) -> Text { count.with_noun("panel", "panels") }

pub fn leaves(count: Int) -> Text { count.with_noun("leaf", "leaves") }

pub fn timber(flitch: Flitch) -> Text {
  "{flitch.species.label}, {flitch.slicing.label.lower_ascii()}"
}

// As in "plain sliced walnut".
pub fn veneer(kind: Veneer) -> Text { "{kind.slicing.label} {kind.species.label}".lower_ascii() }

pub fn skip_rule(flitch: Flitch) -> Text {
  if flitch.max_skip == 0 { return "No leaf may be skipped between neighbors." }
  "Neighbors still match with up to {leaves(flitch.max_skip)} skipped between them."
}

pub fn marks(places: [Place], conjunction: Str = "and") -> Text {
  series(places.map(mark), conjunction: conjunction)
}

// More marks than this would push a preview off a phone's screen.
const max_marks_in_full = 12

// A long list has "C1 to C40" for each stretch of neighbors on a wall.
pub fn marks_in_brief(places: [Place], conjunction: Str = "and") -> Text {
  if places.size <= max_marks_in_full { return marks(places, conjunction: conjunction) }
  var stretches = List<Text>(), start = 0
  for end, place in places {
    if places.get(end + 1) == Place { ..place, at: place.at + 1 } { continue }
    stretches.push(
      if start == end { mark(place) } else { "{mark(places[start])} to {mark(place)}" }
    )
    start = end + 1
  }

  series(stretches, conjunction: conjunction)
}

test "a long list of marks is shortened to its stretches, which stop at gaps and corners" {
  places = List.filled_by(11, at => Place { wall: 0, at }) + [Place { wall: 1, at: 11 }]
  expect marks_in_brief(places).ends_with("A9, A10, A11 and B12")
  longer = places + [Place { wall: 1, at: 13 }, Place { wall: 1, at: 14 }]
  expect marks_in_brief(longer) == "A1 to A11, B12 and B14 to B15"
}

pub fn wall_names(job: Job, ids: [Int]) -> Text { series(ids.map(id => job.walls[id].name)) }

// It's none if there's no wall to name. `verb` is "doesn't" for a job as it is, or "won't" for one
// that a change would make.
pub fn unmirrored(job: Job, ids: [Int], verb: Str) -> Text? {
  if ids.is_empty() { return none }
  "The book match {verb} mirror at the left end of {wall_names(job, ids)}, since panels that are already cut can't be turned over."
}

// As in "A1, A2 and A3".
pub fn series(take items: List<Text>, conjunction: Str = "and") -> Text {
  last = items.pop() else return ""
  if items.is_empty() { last } else { "{items.join(", ")} {conjunction} {last}" }
}
