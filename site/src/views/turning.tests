// Whatever a press does to faces and corners, the page has said just that beforehand.
import random
import test_tabs { BrowserTab, css, open_tab }
import ../rules/book_match { is_turned, unmirrored }
import ../rules/drawing { Drawing, Layout, Matching }
import ../rules/helpers
import ../rules/job { Job }
import ../rules/panel { Length, Place }
import ../rules/progress
import ../rules/repair
import ../words { wall_mark, wall_title }
import ./driving { open_job, open_wall, report_damage, store }
import ./jobs { with_d_after_b, with_d_cleared, with_d_from }
import ./reading { faces, faces_to_cut, stored_job, text }

with test_tabs

const b = "B · Elevator hall"
const d = "D · Mail alcove"

fn turning(marks: Str) -> Text {
  "{marks} will be turned over, and stay in Measured. A cut list that's already been downloaded will be out of date."
}

fn warning(tab: BrowserTab) -> Text { text(tab, "dialog .warning") }

test "a redraw or a parting names the cleared panels that it will turn over" {
  set_time_limit(300s)
  tab = open_job(with_d_after_b())
  open_wall(tab, b)
  tab.click("Part B from D")
  expect text(tab, "dialog p").ends_with(turning("D1, D2, D3 and D4"))
  for label in ["Cancel", "Edit drawing"] { tab.click(label) }
  tab.type("Match", "Slip match")
  expect warning(tab) == turning("D1, D2, D3 and D4")
  tab.type("Match", "Book match")
  tab.type(css("#widths"), "5 x 746")
  expect warning(tab) == ""
  tab.type(css("#widths"), "4 x 934")
  expect warning(tab) == turning("D1, D2, D3 and D4")
  tab.click("Save")
  expect faces_to_cut(tab) == "C5 6 S, C6 7 S, C7 8 S, D1 21 S, D2 22 T, D3 23 S, D4 24 T"
}

test "a join names the panels that it will turn over, if they're in Measured" {
  set_time_limit(180s)
  is_cleared = each(true, false)
  tab = open_job(if is_cleared { with_d_cleared(with_d_from(21)) } else { with_d_from(21) })
  open_wall(tab, b)
  tab.click("Join its right end…")
  tab.type("Wall on its right", d)
  expect warning(tab) == if is_cleared { turning("D1, D2, D3 and D4") } else { "" }
}

test "a redraw names the corner that it will keep from mirroring" {
  set_time_limit(180s)
  var job = with_d_after_b()
  progress.move_all(edit job, 3, [0, 1, 2, 3], :cut)
  tab = open_job(job)
  open_wall(tab, b)
  tab.click("Edit drawing")
  tab.type(css("#widths"), "4 x 934")
  expect warning(tab)
    == "The book match won't mirror at the left end of Mail alcove, since panels that are already cut can't be turned over."
  tab.click("Save")
  expect faces(tab, b) == "STST" and faces(tab, d) == "TSTS"

  // It isn't said again of a change that leaves the corner as it is.
  tab.click("Edit drawing")
  expect warning(tab) == ""
}

test "damage to a wall's last cut panel names the others that it will turn over" {
  set_time_limit(300s)
  var job = with_d_after_b()
  job.move(3, 0, :cut)
  tab = open_job(job)
  open_wall(tab, d)
  tab.click("Part B from D")
  expect text(tab, "dialog p").ends_with("No leaf or card moves.")
  tab.click("Part the corner")
  report_damage(tab, "D1")

  // The repair moves the wall to leaves 12 to 15.
  expect warning(tab)
    == "{turning("D2, D3 and D4")} | A8 and B1 will no longer have a spare near enough."
  (press, expected) = each(("Go ahead", "STST"), ("Scrap it and decide later", "-TST"))
  tab.click(press)
  expect faces(tab, d) == expected
}

test "a damage report says which button turns panels over, if only one does or is there" {
  set_time_limit(180s)
  (leaf_count, is_repairable) = each((9, true), (4, false))
  var job = helpers.stocked(leaf_count, 0)
  for numbers in [[1], [2, 3, 4]] { helpers.add_laid_wall(edit job, numbers, :measured) }
  job.join(0, 1)
  progress.move_all(edit job, 1, if is_repairable { [0, 1] } else { [0] }, :cut)
  job.part(0, 1)
  tab = open_job(job)
  report_damage(tab, "B1")
  expect warning(tab)
    == if is_repairable {
      "If you go ahead: {turning("B3")}"
    } else {
      "If you scrap it and decide later: {turning("B2 and B3")}"
    }

  tab.click("Scrap it and decide later")
  expect faces(tab, "B · Wall") == if is_repairable { "-ST" } else { "-TS" }
}

// The rest of this file checks the same of every kind of press, on generated jobs.

type Press = redraw | join | part | repair | scrap | complete

// A press on one panel or its wall. A redraw gives the wall this many panels, and this match.
data Step { press: Press, place: Place, count: Size, matching: Matching }

fn any_step(job: Job, press: Press, edit dice: random.Rng) -> Step {
  wall = dice.below(3)
  Step {
    press,
    place: Place { wall, at: dice.below(job.walls[wall].panels.size) },
    count: 1 + dice.below(3),
    matching: if dice.below(4) == 0 { :slip } else { :book },
  }
}

// The job after a step, or none if there's no such step to take.
fn taken(take job: Job, step: Step) -> Job? {
  Place { wall: id, at } = step.place
  widths = List.filled(step.count, Length(600))
  drawing = Drawing { layout: Layout { matching: step.matching }, widths }
  {
    match step.press {
      :redraw => job.redraw(id, job.walls[id].name, drawing)
      :join => job.join(id, id + 1)
      :part => job.part(id, id + 1)
      :repair => (try repair.for_damage(job, id, at)).apply(edit job, id)
      :scrap => job.scrap(id, at)
      :complete => (try repair.for_gaps(job, id)).apply(edit job, id)
    }
  } catch _ {
    return none
  }

  job
}

// Three walls that began in Measured, and have been joined, parted, cut and damaged in any order.
fn any_job(edit dice: random.Rng) -> Job {
  var job = helpers.stocked(20, 3)
  for id, name in ["North", "East", "South"] {
    numbers = List.filled_by(1 + dice.below(3), at => 3 * id + at + 1)
    helpers.add_laid_wall(edit job, numbers, :measured)
    job.redraw(id, name, job.walls[id].drawing())
  }

  for _ in 0..10 {
    step =
      any_step(job, [Press.join, :join, :join, :part, :redraw, :scrap][dice.below(6)], edit dice)
    if dice.below(3) == 0 {
      job.move(step.place.wall, step.place.at, :cut) catch _ { continue }
    } else {
      job = taken(job, step) else continue
    }
  }

  job
}

fn turned(before: Job, after: Job) -> List<Place> {
  progress.cards(before).map(card => card.place).filter(place => {
    after.panel(place) is not none and is_turned(before, place) != is_turned(after, place)
  })
}

fn is_waiting(job: Job, place: Place) -> Bool {
  job.panel(place) is some(panel) and panel.stage == :measured and panel.leaf is not none
}

// The names of the walls whose left corner will have to be named. A join names old faults too.
fn spoiled(before: Job, after: Job, step: Step) -> List<Text> {
  ids = [0, 1, 2].filter(id => {
    is_news = if step.press == :join {
      after.set_of(step.place.wall).has(id)
    } else {
      not unmirrored(before, id).has(id)
    }

    is_news and unmirrored(after, id).has(id)
  })

  ids.map(id => after.walls[id].name)
}

// Takes the step on the page, and returns the sentences that it showed first about that button.
fn press_through(tab: BrowserTab, job: Job, step: Step) -> List<Text> {
  id = step.place.wall
  open_wall(tab, wall_title(job, id))
  match step.press {
    :redraw => {
      tab.click("Edit drawing")
      tab.type(css("#widths"), "{step.count} x 600")
      tab.type("Match", step.matching.label)
    }
    :join => {
      tab.click("Join its right end…")
      tab.type("Wall on its right", wall_title(job, id + 1))
    }
    :part => tab.click("Part {wall_mark(id)} from {wall_mark(id + 1)}")
    :repair | :scrap => report_damage(tab, words.mark(step.place))
    :complete => tab.click("Complete the run…")
  }

  other_button = if step.press == :scrap { "If you go ahead" } else { "If you scrap it" }
  said = tab.texts(css("dialog p")).filter(paragraph => not paragraph.starts_with(other_button))
  tab.click(button(step.press))
  said.flat_map(paragraph => paragraph.split_text(". ").list().map(sentence => Text(sentence)))
}

table button(press: Press) -> Str {
  :redraw => "Save"
  :join   => "Join"
  :part   => "Part the corner"
  :scrap  => "Scrap it and decide later"
  else    => "Go ahead"
}

// Which of these names are in a sentence that has this phrase.
fn named(names: [Text], sentences: [Text], phrase: Str) -> List<Text> {
  names.filter(name => sentences.any(it => it.contains(phrase) and it.contains(name)))
}

// Most steps turn nothing, so each of these kinds is looked for.
type Kind = turns_a_waiting_panel | spoils_a_corner | turns_only_others

fn draw_case(press: Press, kind: Kind, edit dice: random.Rng) -> (Job, Step) {
  loop {
    before = any_job(edit dice)
    step = any_step(before, press, edit dice)
    has_gap = helpers.leaves_along(before, step.place.wall).has(none)
    if press == :complete and not has_gap { continue }
    after = taken(before, step) else continue
    places = turned(before, after)
    is_any_waiting = places.any(it => is_waiting(before, it) and is_waiting(after, it))
    is_wanted = match kind {
      :turns_a_waiting_panel => is_any_waiting
      :spoils_a_corner => not spoiled(before, after, step).is_empty()
      :turns_only_others => not places.is_empty() and not is_any_waiting
    }

    if is_wanted { return (before, step) }
  }
}

test "a press turns just the waiting panels that the page named, and spoils just those corners" {
  set_time_limit(300s)
  press = each(Press.all)
  var dice = random.new(u64(Int(press)))
  tab = open_tab("/")
  for kind in Kind.all[..] + Kind.all {
    (before, step) = draw_case(press, kind, edit dice)
    store(tab, before)
    said = press_through(tab, before, step)
    after = stored_job(tab) else panic("the press saved a job")
    expect after == taken(before, step)

    waiting = turned(before, after).filter(it => is_waiting(before, it) and is_waiting(after, it))
    marks = progress.cards(before).map(card => words.mark(card.place))
    expect named(marks, said, "will be turned over") == waiting.map(words.mark)
    expect said.any(it => it.contains("will be out of date")) == not waiting.is_empty()
    expect named(after.walls.values().map(wall => wall.name), said, "mirror at the left end")
      == spoiled(before, after, step)
  }
}
