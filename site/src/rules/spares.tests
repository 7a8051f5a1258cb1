import random
import ./helpers { add_set_of, leaf, panels_along, places_along, stocked }
import ./panel { Stage }
import ./repair
import ./run

// Three sets share a flitch, with spares inside their runs. The runs may weave through each other,
// and some have gaps. A repair may also move to a second flitch. Returns a wall of each set too.
fn woven(seed: u64, wall_size: Int) -> (Job, List<Int>) {
  var dice = random.new(seed), job = stocked(18, 3), ids = List<Int>()
  _ = job.add_flitch(Flitch { name: "W-2", leaf_count: 4, max_skip: 0 })
  while ids.size < 3 {
    var numbers: List<Int> = [1 + dice.below(18)]
    for at in 0..dice.below(5) { numbers.push(numbers[at] + 1 + dice.below(3)) }
    if not numbers.all(number => job.is_spare(leaf(number))) { continue }
    stage = if dice.below(2) == 0 { Stage.cut } else { Stage.measured }
    id = add_set_of(edit job, helpers.run(numbers), wall_size, stage)
    ids.push(id)
    for place in places_along(job, id) {
      if dice.below(6) == 0 { job.scrap(place.wall, place.at) }
    }
  }

  (job, ids)
}

// Whether a run could go on from this leaf, a panel at a time, to the next that the set has.
fn joins_up(panels: [Panel], at: Int, number: Int, way: Int) -> Bool {
  next = panels.get(at + way) else return true
  [1, 2, 3, 4].any(step => match next.leaf {
    some(had) => had.number == number + step * way
    none => joins_up(panels, at + way, number + step * way, way)
  })
}

fn has_cover(job: Job, panels: [Panel], at: Int) -> Bool {
  any number in 1..=18 {
    job.is_spare(leaf(number))
      and joins_up(panels, at, number, -1)
      and joins_up(panels, at, number, 1)
  }
}

// What the sets of these walls have lost, wherever their spares lay.
fn losses(before: Job, after: Job, ids: [Int]) -> List<Inroad> {
  var expected = List<Inroad>()
  for id in ids {
    (panels, numbers) = (panels_along(before, id), helpers.numbers_along(before, id))
    var inroad = Inroad { walls: before.set_of(id), leaves: [], uncovered: [] }
    (some(low), some(high)) = (numbers.min(), numbers.max()) else continue
    for number in low..high {
      if before.is_spare(leaf(number)) and not after.is_spare(leaf(number)) {
        inroad.leaves.push(leaf(number))
      }
    }

    for at, place in places_along(before, id) {
      if has_cover(before, panels, at) and not has_cover(after, panels, at) {
        inroad.uncovered.push(place)
      }
    }

    if not (inroad.leaves.is_empty() and inroad.uncovered.is_empty()) { expected.push(inroad) }
  }

  expected
}

test "a repair owns up to each spare and each panel's cover that it takes from another wall" {
  (before, ids) = woven(u64(each(0..1000)), each(5, 2))
  for damaged in places_along(before, 0) {
    var after = copy before
    plan = repair.for_damage(before, damaged.wall, damaged.at)
      else repair.for_gaps(before, 0)
      else continue
    plan.apply(edit after, 0)
    expect inroads(before, after, 0) == losses(before, after, ids[1..])
  }
}

test "every run that's offered owns up to the cover that it takes from another wall" {
  (before, ids) = woven(u64(each(0..300)), each(5, 2))
  for offer in run.offers(before, 0, 0, none) + run.offers(before, 0, 0, 1) {
    after = helpers.with_run(before, offer.run)
    expect inroads(before, after, 0) == losses(before, after, ids[1..])
  }
}
