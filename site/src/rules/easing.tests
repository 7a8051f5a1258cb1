import ./helpers { add_laid_wall, stocked }
import ./panel { Stage }
import ./progress

test "the difference goes to the uncut panels, to the last millimeter" {
  var job = stocked(9, 0)
  id = add_laid_wall(edit job, [1, 2, 3, 4], :measured)
  job.move(id, 1, :cut)
  job.measure(id, 2418 + 11)
  expect eased(job.walls[id], :evenly)?.widths == [603, 600, 604, 604]
  expect eased(job.walls[id], :at_ends)?.widths == [605, 600, 600, 606]
  job.measure(id, 2418 - 1200)
  expect eased(job.walls[id], :evenly)?.widths == [200, 600, 200, 200]
  expect eased(job.walls[id], :at_ends) is none
}

test "the shares differ by a millimeter at most" {
  var job = stocked(9, 0)
  id = add_laid_wall(edit job, List.filled_by(each(1..=7), at => at + 1), :approved)
  job.measure(id, job.walls[id].drawn_width() + each(-15..=15))
  widths = eased(job.walls[id], :evenly)?.widths.sorted() else panic("it can be eased")
  expect widths[widths.size - 1] - widths[0] <= 1
}

// The widths once the panels in `takers`, a bit for each, have given up a millimeter in turn from
// the right. It's none if that uses one up.
fn dealt(take widths: List<Int>, takers: Int, excess: Int) -> List<Int>? {
  var left = excess
  while left > 0 {
    for at in reverse 0..widths.size {
      if left > 0 and (takers >> at) & 1 == 1 {
        widths[at] -= 1
        left -= 1
      }
    }
  }

  if widths.all(width => width > 0) { widths } else { none }
}

fn count_of(takers: Int) -> Int { [0, 1, 2, 3].count(at => (takers >> at) & 1 == 1) }

test "the difference is shared among as many uncut panels as can bear it, whenever any can" {
  drawn = List.filled_by(4, _ => Length(each(1, 2, 4, 9)))
  cut = each(none, some(0), some(2))
  var job = stocked(9, 0)
  id = add_laid_wall(edit job, [1, 2, 3, 4], :drawn)
  job.redraw(id, "Wall", Drawing { widths: drawn })
  job.measure(id, job.walls[id].drawn_width())
  for stage in [Stage.approved, :measured] { progress.move_all(edit job, id, [0, 1, 2, 3], stage) }
  if cut is some(at) { job.move(id, at, :cut) }

  widths = drawn.map(width => Int(width))
  groups = List
    .filled_by(15, index => index + 1)
    .filter(takers => not (cut is some(at) and (takers >> at) & 1 == 1))
    .sorted_by(takers => -count_of(takers))
  for excess in 1..=widths.sum() {
    job.measure(id, job.walls[id].drawn_width() - excess)
    offered = Easing.all.map(way => eased(job.walls[id], way)?.widths.map(width => Int(width)))
    expect offered[0] == groups.filter_map(takers => dealt(widths, takers, excess)).first()

    // Redrawing the ends takes both, unless one is cut.
    expect offered[1] == dealt(widths, if cut == 0 { 0b1000 } else { 0b1001 }, excess)
  }
}
