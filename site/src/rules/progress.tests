import ./helpers { add_faced_wall, stocked }

test "the next step brings on just the panels that are furthest behind" {
  var job = stocked(9, 0)
  id = add_faced_wall(edit job, [1, 2, 3, 4], :approved)
  job.move(id, 1, :measured)
  expect next_step(job.walls[id]) == :advance(:measured, [0, 2, 3])
  move_all(edit job, id, [3, 0, 3], :measured)
  expect job.walls[id].panels.map(it => it.stage) == [:measured, :measured, :approved, :measured]
  job.measure(id, 2000)
  expect next_step(job.walls[id]) == :held(:misfit(418))
}
