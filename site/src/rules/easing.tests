import ./helpers { add_faced_wall, stocked }

test "the difference goes to the uncut panels, to the last millimeter" {
  var job = stocked(9, 0)
  id = add_faced_wall(edit job, [1, 2, 3, 4], :measured)
  job.move(id, 1, :cut)
  job.measure(id, 2418 + 11)
  expect eased(job.walls[id], :evenly)?.widths == [603, 600, 604, 604]
  expect eased(job.walls[id], :at_ends)?.widths == [605, 600, 600, 606]
  job.measure(id, 2418 - 1200)
  expect eased(job.walls[id], :evenly)?.widths == [200, 600, 200, 200]
  expect eased(job.walls[id], :at_ends) is none
}

test "the shares differ by a millimeter at most" {
  var job = stocked(9, 0)
  id = add_faced_wall(edit job, List.filled_by(each(1..=7), at => at + 1), :approved)
  job.measure(id, job.walls[id].drawn_width() + each(-15..=15))
  widths = eased(job.walls[id], :evenly)?.widths.sorted() else panic("it can be eased")
  expect widths[widths.size - 1] - widths[0] <= 1
}
