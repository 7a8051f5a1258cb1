import ./flitch { Flitch }
import ./helpers {
  add_bare_wall, add_laid_wall, crowded, leaf, leaves_along, numbers_along, panels_along, stages,
  stocked, with_run,
}

fn ranges(job: Job, id: Int, spare_every: Int?) -> List<(Int, Int)> {
  offers(job, id, 0, spare_every).map(offer => (offer.run.first.number, offer.last.number))
}

test "a run holds back spares, and steps over a spent leaf" {
  var job = stocked(20, 2)
  job.discard(leaf(3))
  expect Run { first: leaf(2), spare_every: 2 }.leaves(job, 5) == helpers.run([2, 4, 6, 7, 9])
}

test "a flawed leaf doesn't count as the spare that's held back" {
  var job = stocked(20, 2)
  job.discard(leaf(3))
  expect Run { first: leaf(1), spare_every: 2 }.leaves(job, 4) == helpers.run([1, 2, 5, 6])
}

test "no spare is held back after a set's last panel" {
  var job = stocked(4, 1)
  add_laid_wall(edit job, [3, 4], :drawn)
  id = add_bare_wall(edit job, 2)
  expect ranges(job, id, 2) == [(1, 2)]
}

test "an offered run avoids a gap that's too short, and a flaw that would show" {
  var job = stocked(10, 0)
  add_laid_wall(edit job, [3, 4], :drawn)
  job.discard(leaf(7))
  id = add_bare_wall(edit job, 3)
  expect ranges(job, id, none) == [(8, 10)]
}

test "an offered run leaves another wall's spares alone" {
  var job = stocked(8, 1)
  add_laid_wall(edit job, [1, 3, 5], :drawn)
  (short, long) = (add_bare_wall(edit job, 2), add_bare_wall(edit job, 3))
  expect ranges(job, short, 1) == [(6, 8)]
  expect ranges(job, long, 1).is_empty()
}

test "a wall of one panel isn't offered the spare inside another wall's run" {
  var job = stocked(6, 1)
  add_laid_wall(edit job, [1, 2, 4, 5], :cut)
  id = add_bare_wall(edit job, 1)
  expect ranges(job, id, none) == [(6, 6)]
  untouched = job.add_flitch(Flitch { name: "W-2", leaf_count: 6, max_skip: 1 })
  expect offers(job, id, untouched, none).size == 6
}

test "a run can be changed or released until a panel is cut" {
  var job = stocked(10, 1)
  id = add_laid_wall(edit job, [1, 2], :measured)
  release(edit job, id)
  expect job.is_spare(leaf(1))
  Run { first: leaf(4) }.assign(edit job, id)
  job.move(id, 1, :cut)
  expect Run { first: leaf(7) }.assign(edit job, id) fails Refusal.already_cut(1)
  expect release(edit job, id) fails Refusal.already_cut(1)
}

// Deals leaves off the stack one at a time, as the shop would. It's none if the stack runs out, the
// figure would jump, or another wall's leaf turns up.
fn dealt(job: Job, id: Int, first: Leaf, spare_every: Int?) -> List<Leaf?>? {
  flitch = job.flitches[first.flitch]
  var leaves = List<Leaf?>(), skipped = 0, is_spare_due = false
  for number in first.number..=flitch.leaf_count {
    top = Leaf { ..first, number }
    if job.walls.any((other, wall) => not job.set_of(id).has(other) and wall.has_leaf(top)) {
      return none
    }

    if is_spare_due or job.spent.has(top) {
      (skipped, is_spare_due) = (skipped + 1, is_spare_due and job.spent.has(top))
      if leaves.is_empty() or skipped > flitch.max_skip { return none }
      continue
    }

    leaves.push(top)
    if leaves.size == panels_along(job, id).size { return leaves }
    skipped = 0
    is_spare_due = spare_every is some(period) and leaves.size % period == 0
  }

  none
}

test "the runs on offer are those that could be dealt from the stack" {
  job = crowded(u64(each(0..300)), wall_size: each(6, 2))
  spare_every = each(none, some(1), some(2))
  for flitch_id, flitch in job.flitches {
    offered = offers(job, 0, flitch_id, spare_every)
    if panels_along(job, 0).any(panel => panel.is_cut()) {
      expect offered.is_empty()
      continue
    }

    expected = flitch.leaves(flitch_id).filter_map(first => dealt(job, 0, first, spare_every))
    expect offered.map(offer => leaves_along(with_run(job, offer.run), 0)) == expected
    expect offered.map(offer => some(offer.last)) == expected.map(run => run[run.size - 1])
  }
}

test "wherever a spare was asked for, there's a sound leaf in the stack between the two panels" {
  (job, period) = (crowded(u64(each(0..300)), wall_size: each(6, 2)), each(1..=3))
  for flitch_id, flitch in job.flitches {
    for offer in offers(job, 0, flitch_id, period) {
      assigned = with_run(job, offer.run)
      numbers = numbers_along(assigned, 0)
      for right in period..numbers.size by period {
        between = flitch.leaves(flitch_id)[numbers[right - 1]..numbers[right] - 1]
        expect between.any(it => assigned.is_spare(it))
      }
    }
  }
}

test "a new wall is offered just the runs that lie wholly before or after another wall's" {
  var job = crowded(u64(each(0..300)), wall_size: each(6, 2, 1))
  taken = panels_along(job, 0).filter_map(panel => panel.leaf)
  (some(low), some(high)) = (taken.first(), taken.last()) else return
  id = add_bare_wall(edit job, each(1..=3))
  expected = job.flitches[low.flitch].leaves(low.flitch).filter(first => {
    leaves = dealt(job, id, first, none) else return false
    leaves.filter_map(it => it?.number).all(number => number < low.number or number > high.number)
  })

  expect offers(job, id, low.flitch, none).map(offer => offer.run.first) == expected
}

test "a run and its count of spares go around corners, until any of the set is cut" {
  var job = stocked(20, 1)
  for numbers in [[1, 2], [4, 5], [3]] { add_laid_wall(edit job, numbers, :measured) }
  job.join(2, 1)
  job.join(0, 2)
  id = each(0..3)
  release(edit job, id)
  expect numbers_along(job, 0).is_empty()
  Run { first: leaf(11), spare_every: 2 }.assign(edit job, id)
  expect numbers_along(job, 0) == [11, 12, 14, 15, 17]
  expect ranges(job, id, 2).last() == (14, 20)
  job.move(1, 1, :cut)
  expect release(edit job, 0) fails Refusal.set_already_cut
  expect Run { first: leaf(1) }.assign(edit job, 2) fails Refusal.set_already_cut
  expect ranges(job, id, none).is_empty()
}

test "the spares at another set's corner aren't offered" {
  var job = stocked(8, 2)
  for numbers in [[1, 2], [5, 6]] { add_laid_wall(edit job, numbers, :drawn) }
  id = add_bare_wall(edit job, 2)
  expect ranges(job, id, none) == [(3, 4), (7, 8)]
  job.join(0, 1)
  expect ranges(job, id, none) == [(7, 8)]
}

test "a set's new run sends back just the walls whose veneer it changes" {
  var job = stocked(9, 0)
  cherry = job.add_flitch(Flitch { ..job.flitches[0], name: "C-1", species: :cherry })
  run = Run { first: Leaf { flitch: cherry, number: 1 } }
  (walnut, was_cherry, never_laid) = (
    add_laid_wall(edit job, [1], :approved),
    add_bare_wall(edit job, 1),
    add_bare_wall(edit job, 1),
  )
  for id in [was_cherry, never_laid] { job.move(id, 0, :approved) }
  run.assign(edit job, was_cherry)
  release(edit job, was_cherry)
  job.join(walnut, was_cherry)
  job.join(was_cherry, never_laid)
  run.assign(edit job, each(0..3))
  expect stages(job, walnut) == [:drawn, :approved, :approved]
}
