import ./helpers { add_bare_wall, stocked }

test "a trial gives the changed job or the refusal, and leaves the job itself alone" {
  var job = stocked(9, 0)
  for _ in 0..2 { _ = add_bare_wall(edit job, 1) }
  expect of(job, it => it.join(0, 1)).job()?.set_of(0) == [0, 1]
  expect job.set_of(0) == [0]
  refused = of(job, it => it.join(0, 0))
  expect refused == :refused(:ring) and refused.job() is none
}
