import ./helpers { add_bare_wall, add_laid_wall, stages, stocked }

test "the next step brings on just the panels that are furthest behind" {
  var job = stocked(9, 0)
  id = add_laid_wall(edit job, [1, 2, 3, 4], :approved)
  job.move(id, 1, :measured)
  expect next_step(job, id) == :advance(:measured, [0, 2, 3])
  move_all(edit job, id, [3, 0, 3], :measured)
  expect job.walls[id].panels.map(it => it.stage) == [:measured, :measured, :approved, :measured]
  job.measure(id, 2000)
  expect next_step(job, id) == :held(:misfit(418))
}

test "cutting waits for a leaf on every wall of the set, but not for their drawings" {
  var job = stocked(9, 0)
  ready = add_laid_wall(edit job, [1, 2], :measured)
  job.join(ready, add_laid_wall(edit job, [3], :drawn))
  job.measure(1, 9000)
  expect cleared(job).size == 2
  job.join(1, add_bare_wall(edit job, 1))
  expect cleared(job).is_empty()
  expect job.move(ready, 0, :cut) fails Refusal.run_incomplete
  job.part(1, 2)
  job.move(ready, 0, :cut)
}

test "a set is finished from any of its walls, once they're all cut" {
  var job = stocked(9, 0)
  for numbers in [[1, 2], [3, 4], [5, 6], [7, 8]] { add_laid_wall(edit job, numbers, :measured) }
  job.join(0, 1)
  job.join(1, 2)
  for id in [0, 1, 3] { move_all(edit job, id, [0, 1], :cut) }
  job.move(2, 0, :cut)
  expect next_step(job, 0) == :held(:set_not_cut)
  expect job.move(0, 0, :finished) fails Refusal.set_not_cut
  job.move(2, 1, :cut)
  move_all(edit job, each(0..3), [1, 0], :finished)
  expect stages(job, 1) == List.filled(6, Stage.finished) and stages(job, 3) == [:cut, :cut]

  // Installing still goes a panel at a time, both ways.
  job.move(0, 0, :installed)
  job.move(1, 0, :installed)
  job.move(1, 0, :finished)
  expect stages(job, 1) == [Stage.installed] + List.filled(5, Stage.finished)
}
