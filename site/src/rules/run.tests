import ./helpers { add_bare_wall, add_faced_wall, leaf, stocked }

test "a run holds back spares, and steps over a spent leaf" {
  var job = stocked(20, 2)
  job.discard(leaf(3))
  expect Run { first: leaf(2), spare_every: 2 }.leaves(job, 5) == helpers.run([2, 4, 6, 7, 9])
}

test "the first clear run passes a gap that's too short, and a flaw that would show" {
  var job = stocked(10, 0)
  add_faced_wall(edit job, [3, 4], :drawn)
  job.discard(leaf(7))
  id = add_bare_wall(edit job, 3)
  expect first_clear(job, id, 0, none)?.first == leaf(8)
}

test "a suggested run leaves another wall's spares alone" {
  var job = stocked(8, 1)
  add_faced_wall(edit job, [1, 3, 5], :drawn)
  (short, long) = (add_bare_wall(edit job, 2), add_bare_wall(edit job, 3))
  expect first_clear(job, short, 0, 1)?.first == leaf(6)
  expect first_clear(job, long, 0, 1) is none
}

test "a run can be changed or released until a panel is cut" {
  var job = stocked(10, 1)
  id = add_faced_wall(edit job, [1, 2], :measured)
  release(edit job, id)
  expect job.is_spare(leaf(1))
  Run { first: leaf(4) }.assign(edit job, id)
  job.move(id, 1, :cut)
  expect Run { first: leaf(7) }.refusal(job, id) == :already_cut(1)
  expect release(edit job, id) fails Refusal.already_cut(1)
}
