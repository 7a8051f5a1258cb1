import csv
import ./rules/flitch { Flitch }
import ./rules/helpers
import ./rules/panel { Place }
import ./rules/repair
import ./sample

test "each row has its own wall's sizes, flitch and match, under the right heading" {
  var job = sample.lobby()
  plan = repair.for_damage(job, 0, 3) else panic("A4 has a spare")
  plan.apply(edit job, 0)
  sheet = as_csv(job)
  lines = sheet.lines()
  expect lines[0].ends_with("Panel,Wall,Width (mm),Height (mm),Flitch,Leaf,Face")
  expect lines[1..] == [
    "A4,Reception,800,2400,W-214,7,Turned over",
    "C5,Lounge,600,2100,O-88,6,As sliced",
    "C6,Lounge,600,2100,O-88,7,As sliced",
    "C7,Lounge,600,2100,O-88,8,As sliced",
  ]
}

test "a spreadsheet shows a wall's name and a log's number as they were typed" {
  var job = sample.lobby()
  (typed, cell) = each(("3-14", "'3-14"), ("007", "'007"), ("12E4", "'12E4"), ("Café", "Café"))
  job.redraw(2, typed, job.walls[2].drawing())
  job.revise_flitch(1, Flitch { ..job.flitches[1], name: typed })
  sheet = as_csv(job)
  expect sheet.lines()[1].replace(`"`, "") == "C5,{cell},600,2100,{cell},6,As sliced"
  expect sheet.starts_with("\u{feff}Panel,")
}

test "a book match alternates along the longest set, however many corners it has" {
  set_time_limit(120s)
  var job = helpers.stocked(300, 0)
  numbers = List.filled_by(300, at => at + 1)
  helpers.add_set_of(edit job, helpers.run(numbers), each(3, 39), :measured)

  sheet = as_csv(job)
  expect sheet.lines().size == 301
  for number in numbers {
    face = if number % 2 == 1 { "As sliced" } else { "Turned over" }
    expect sheet.contains("W-1,{number},{face}")
  }
}

// The cut list's rows below its heading, as a spreadsheet would read them.
fn rows(job: Job) -> List<List<Text>> { csv.rows(as_csv(job), ',')[1..] }

test "wall E's marks are as they are on its cards" {
  var job = sample.lobby()
  helpers.add_laid_wall(edit job, [21, 22, 23, 24], :measured)
  expect rows(job).map(row => row[0]) == ["C5", "C6", "C7", "E1", "E2", "E3", "E4"]
}

// The cell that a wall of this name gets, which has to be the same as a flitch's.
fn cell_for(name: Str) -> Text {
  var job = helpers.stocked(1, 0)
  id = helpers.add_laid_wall(edit job, [1], :measured)
  job.redraw(id, name, job.walls[id].drawing())
  job.revise_flitch(0, Flitch { ..job.flitches[0], name })
  row = rows(job)[0]
  expect row[1] == row[4]
  row[1]
}

test "a name that reads as a date by its month has a ' before it" {
  for name in ["Mar-12", "OCT-14", "12-Mar", "MAR12", "Sept 4", "3-14", "May 3"] {
    expect cell_for(name) == "'{name}"
  }

  for name in ["O-88", "March", "Marble-12"] { expect cell_for(name) == name }
}

test "no mark has a ', whatever its wall's letters spell" {
  var job = helpers.stocked(12, 0)
  for id in 0..9_000 {
    // These are the walls with one or two letters, and MAR and its neighbors.
    if id < 702 or words.wall_mark(id).starts_with("MA") {
      helpers.add_laid_wall(edit job, [1, 2], :measured)
      expect rows(job).map(row => row[0]) == [0, 1].map(at => words.mark(Place { wall: id, at }))
    } else {
      _ = helpers.add_bare_wall(edit job, 1)
    }

    job.remove_wall(id)
  }
}

const month_names = "January Jan February Feb March Mar April Apr May June Jun July Jul August Aug September Sept Sep October Oct November Nov December Dec"

test "any month and number have a ', in either order, and nothing longer or shorter does" {
  month = each(month_names.words().list())
  for word in [Text(month), month.upper_ascii(), month.lower_ascii()] {
    for between in [" ", "-", "/", ""] {
      for number in ["4", "07", "2027"] {
        for name in ["{word}{between}{number}", "{number}{between}{word}"] {
          expect cell_for(name) == "'{name}"
        }
      }

      near_misses = [
        "{word}{between}",
        "{word}x{between}4",
        "{word}{between}4 West",
        "West {word}{between}4",
        "{word[..2]}{between}4",
        "{word}{between}{between}_4",
        "4{between}{word}{between}4",
      ]
      for name in near_misses { expect cell_for(name) == name }
    }
  }
}
