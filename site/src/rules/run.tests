import ./helpers { add_bare_wall, add_faced_wall, leaf, stocked }

fn ranges(job: Job, id: Int, spare_every: Int?) -> List<(Int, Int)> {
  offers(job, id, 0, spare_every).map(offer => (offer.run.first.number, offer.last.number))
}

test "a run holds back spares, and steps over a spent leaf" {
  var job = stocked(20, 2)
  job.discard(leaf(3))
  expect Run { first: leaf(2), spare_every: 2 }.leaves(job, 5) == helpers.run([2, 4, 6, 7, 9])
}

test "an offered run avoids a gap that's too short, and a flaw that would show" {
  var job = stocked(10, 0)
  add_faced_wall(edit job, [3, 4], :drawn)
  job.discard(leaf(7))
  id = add_bare_wall(edit job, 3)
  expect ranges(job, id, none) == [(8, 10)]
}

test "an offered run leaves another wall's spares alone" {
  var job = stocked(8, 1)
  add_faced_wall(edit job, [1, 3, 5], :drawn)
  (short, long) = (add_bare_wall(edit job, 2), add_bare_wall(edit job, 3))
  expect ranges(job, short, 1) == [(6, 8)]
  expect ranges(job, long, 1).is_empty()
}

test "a run can be changed or released until a panel is cut" {
  var job = stocked(10, 1)
  id = add_faced_wall(edit job, [1, 2], :measured)
  release(edit job, id)
  expect job.is_spare(leaf(1))
  Run { first: leaf(4) }.assign(edit job, id)
  job.move(id, 1, :cut)
  expect Run { first: leaf(7) }.assign(edit job, id) fails Refusal.already_cut(1)
  expect release(edit job, id) fails Refusal.already_cut(1)
}
