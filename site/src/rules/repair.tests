import json
import ./helpers {
  add_laid_wall, add_set_of, crowded, lay, leaf, leaves_along, panels_along, places_along, stocked,
}
import ./panel { Stage }
import ./spares

// The new leaves, the neighbors that are remade, and those that only change leaves.
fn outcome(job: Job, damaged: Int) -> (List<Int>, List<Int>, List<Int>)? {
  repair = try for_damage(job, 0, damaged)
  numbers = repair.leaves.values().map(it => it.number)
  (numbers, repair.remade.map(it => it.at), repair.moved.map(it => it.at))
}

test "a spare that was held inside the run will do" {
  var job = stocked(20, 2)
  add_laid_wall(edit job, [1, 2, 4, 5], :installed)
  expect outcome(job, 1) == ([1, 3, 4, 5], [], [])
  expect outcome(job, 2) == ([1, 2, 3, 5], [], [])
}

test "an end panel takes the nearest spare beyond the run" {
  var job = stocked(20, 3)
  add_laid_wall(edit job, [5, 6, 7], :cut)
  expect outcome(job, 0) == ([4, 6, 7], [], [])
  expect outcome(job, 2) == ([5, 6, 8], [], [])
}

test "with no spare between its neighbors, the shorter side is remade" {
  var job = stocked(20, 3)
  add_laid_wall(edit job, [6, 7, 8, 9, 10], :cut)
  expect outcome(job, 1) == ([4, 5, 8, 9, 10], [0], [])
  expect outcome(job, 3) == ([6, 7, 8, 11, 12], [4], [])
}

test "any number of uncut panels change leaves before one cut panel is lost" {
  var job = stocked(20, 3)
  add_laid_wall(edit job, [6, 7, 8, 9, 10], :measured)
  job.move(0, 0, :cut)
  job.move(0, 1, :cut)
  expect outcome(job, 1) == ([6, 8, 9, 10, 11], [], [2, 3, 4])
}

test "if the jump would show, the whole wall is remade" {
  var job = stocked(6, 0)
  add_laid_wall(edit job, [1, 2, 3], :cut)
  expect outcome(job, 2) == ([4, 5, 6], [0, 1], [])
}

test "when the log runs out, only another of the same species and slicing will do" {
  var job = stocked(3, 2)
  add_laid_wall(edit job, [1, 2, 3], :cut)
  walnut = Flitch { name: "W-2", leaf_count: 9, max_skip: 2 }
  _ = job.add_flitch(Flitch { ..walnut, name: "O-1", species: :oak })
  _ = job.add_flitch(Flitch { ..walnut, name: "W-3", slicing: :quarter })
  expect for_damage(job, 0, 1) is none
  id = job.add_flitch(walnut)
  expect for_damage(job, 0, 1)?.leaves.values() == walnut.leaves(id)[..3]
}

test "a wall stays with its own log while that has room" {
  var job = stocked(6, 0)
  add_laid_wall(edit job, [1, 2, 3], :cut)
  _ = job.add_flitch(Flitch { name: "W-2", leaf_count: 9, max_skip: 0 })
  expect for_damage(job, 0, 1)?.leaves.values() == [leaf(4), leaf(5), leaf(6)]
}

test "a wall skips a leaf in its own log before it takes a perfect run from another" {
  var job = stocked(6, 1)
  add_laid_wall(edit job, [1, 2], each(Stage.measured, :cut))
  job.discard(leaf(3))
  job.discard(leaf(5))
  _ = job.add_flitch(Flitch { name: "W-2", leaf_count: 9, max_skip: 0 })
  expect for_damage(job, 0, 1)?.leaves.values() == [leaf(4), leaf(6)]
}

// Every way to pick `count` more leaves after those in `chosen`, in rising order.
fn rising_runs(chosen: [Leaf?], from: Int, count: Int) -> List<List<Leaf?>> {
  if count == 0 { return [chosen] }
  var runs = List<List<Leaf?>>()
  for number in from..=12 {
    runs.append(rising_runs(chosen + [some(leaf(number))], number + 1, count - 1))
  }

  runs
}

// The leaves that a repair gives wall 0's set, from left to right.
fn laid(job: Job, repair: Repair) -> List<Leaf?> {
  places_along(job, 0).map(place => repair.leaves.get(place))
}

// The cut panels lost, the leaves changed and the length of the run, or none if it's refused. This
// asks the job's own rules, and shares nothing with the search.
fn price(take job: Job, leaves: [Leaf?]) -> (Int, Int, Int)? {
  before = panels_along(job, 0)
  lay(edit job, 0, leaves) catch _ { return none }
  after = panels_along(job, 0)
  lost = before.count(it => it.is_cut()) - after.count(it => it.is_cut())
  var changed = 0
  for at, panel in before {
    if panel.leaf != leaves[at] { changed += 1 }
  }

  (lost, changed, (try leaves[leaves.size - 1]).number - (try leaves[0]).number)
}

test "no run that the rules allow is cheaper than the repair" (
  gaps: [u8; 4],
  is_cut: [Bool; 4],
  flaws: [u8; 2],
  skip: u8,
  damaged: u8,
) {
  max_skip = Int(skip % 4)
  var job = stocked(12, max_skip)
  var numbers: List<Int> = [1 + gaps[0] % 5]
  for at in 1..4 {
    numbers.push(numbers[at - 1] + 1 + min(Int(gaps[at] % 2), max_skip))
  }

  add_laid_wall(edit job, numbers, :measured)
  for at in 0..4 {
    if is_cut[at] { job.move(0, at, :cut) }
  }

  (flawed, elsewhere) = (leaf(1 + flaws[0] % 12), leaf(1 + flaws[1] % 12))
  if job.is_spare(flawed) { job.discard(flawed) }
  if job.is_spare(elsewhere) { add_laid_wall(edit job, [elsewhere.number], :drawn) }

  repair = for_damage(job, 0, damaged % 4)
  is_spare_enough = repair is some(found) and found.remade.is_empty() and found.moved.is_empty()
  expect spares.covered(job, matched_set.of(job, 0)).has(Place { wall: 0, at: damaged % 4 })
    == is_spare_enough
  job.scrap(0, damaged % 4)
  least = rising_runs([], 1, 4).filter_map(leaves => price(job, leaves)).min()
  expect (repair is none) == (least is none)
  if repair is some(found) { expect price(job, laid(job, found)) == least }
}

// Every way to pick `count` of these leaves, in their order.
fn picks(leaves: [Leaf], count: Int) -> List<List<Leaf?>> {
  if count == 0 { return [[]] }
  if leaves.size < count { return [] }
  (rest, last) = (leaves[..leaves.size - 1], leaves[leaves.size - 1])
  picks(rest, count) + picks(rest, count - 1).map(chosen => chosen + [some(last)])
}

// A run's price, in the order that README.md gives.
fn rank(job: Job, own: Int, leaves: [Leaf?]) -> (Int, Bool, Int, Int)? {
  (lost, changed, length) = try price(job, leaves)
  (lost, leaves[0]?.flitch != own, changed, length)
}

// `job` has already lost the damaged leaf.
fn expect_best(job: Job, own: Int, repair: Repair?) {
  (panels, places) = (panels_along(job, 0), places_along(job, 0))
  var runs = List<List<Leaf?>>()
  for id, flitch in job.flitches {
    is_alike =
      (flitch.species, flitch.slicing) == (job.flitches[own].species, job.flitches[own].slicing)
    if is_alike { runs.append(picks(flitch.leaves(id), panels.size)) }
  }

  best = runs.filter_map(leaves => rank(job, own, leaves)).min()
  expect (repair is none) == (best is none)
  found = repair else return
  expect rank(job, own, laid(job, found)) == best
  var remade = List<Place>(), moved = List<Place>()
  for at, panel in panels {
    if panel.leaf is none or panel.leaf == found.leaves[places[at]] { continue }
    if panel.stage == :cut { remade.push(places[at]) } else { moved.push(places[at]) }
  }

  expect found.remade == remade and found.moved == moved
}

// Each seed is tried as one wall, and as a set of walls of one to three panels.
fn crowded_either_way(seed: Int, has_corners: Bool) -> Job {
  crowded(u64(seed), wall_size: if has_corners { 1 + seed % 3 } else { 6 })
}

test "damage gets the best run of any matching flitch, even on a wall that has gaps" {
  job = crowded_either_way(each(0..1000), each(false, true))
  for place in places_along(job, 0) {
    lost = job.panel(place)?.leaf else continue
    repair = for_damage(job, place.wall, place.at)
    var scrapped = copy job
    scrapped.scrap(place.wall, place.at)
    expect_best(scrapped, lost.flitch, repair)

    found = repair else continue
    var repaired = copy job
    found.apply(edit repaired, place.wall)
    expect leaves_along(repaired, 0) == laid(job, found)
  }
}

test "completing a run gets the best of any matching flitch" {
  job = crowded_either_way(each(0..1000), each(false, true))
  match panels_along(job, 0).filter_map(panel => panel.leaf).last() {
    some(kept) => expect_best(job, kept.flitch, for_gaps(job, 0))
    none => expect for_gaps(job, 0) is none
  }
}

test "a set that fills all but one leaf of the deepest flitch is repaired with that leaf" {
  var job = stocked(300, 9)
  add_set_of(edit job, helpers.run(List.filled_by(299, at => at + 1)), each(40, 1), :measured)
  first = places_along(job, 0)[0]
  job.move(first.wall, first.at, :cut)
  repair = for_damage(job, first.wall, first.at) else panic("every leaf can move along one")
  expect repair.remade.is_empty() and repair.moved.size == 298
  repair.apply(edit job, 0)
  expect helpers.numbers_along(job, 0) == List.filled_by(299, at => at + 2)
  expect json.try_decode<Job>(json.encode(job)) == job
}
