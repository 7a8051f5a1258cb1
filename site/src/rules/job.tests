import ./helpers { add_bare_wall, add_laid_wall, lay, leaf, run, spent_numbers, stages, stocked }

test "a run has to be free, real, in order and close together" {
  var job = stocked(10, 1)
  add_laid_wall(edit job, [1, 2], :drawn)
  job.discard(leaf(4))
  id = add_bare_wall(edit job, 2)
  expect lay(edit job, id, run([2, 3])) fails Refusal.leaf_taken(2)
  expect lay(edit job, id, run([3, 4])) fails Refusal.leaf_taken(4)
  expect lay(edit job, id, run([10, 11])) fails Refusal.no_such_leaf(11)
  expect lay(edit job, id, run([6, 5])) fails Refusal.out_of_order
  expect lay(edit job, id, run([5, 5])) fails Refusal.out_of_order
  expect lay(edit job, id, run([5, 8])) fails Refusal.too_far_apart
  lay(edit job, id, run([3, 5]))
}

test "a flitch's leaves run from 1 to its count" {
  var job = stocked(10, 1)
  id = add_bare_wall(edit job, 1)
  missing = each(leaf(-1), leaf(0), leaf(11), Leaf { flitch: 1, number: 1 })
  expect not job.is_spare(missing)
  expect lay(edit job, id, [some(missing)]) fails Refusal.no_such_leaf(_)
  expect lay(edit job, id, run([1])) succeeds
  expect lay(edit job, id, run([10])) succeeds
}

test "one wall can't mix two logs" {
  var job = stocked(10, 1)
  other = job.add_flitch(Flitch { name: "W-2", leaf_count: 10, max_skip: 1 })
  id = add_bare_wall(edit job, 2)
  mixed = [some(leaf(1)), some(Leaf { flitch: other, number: 2 })]
  expect lay(edit job, id, mixed) fails Refusal.out_of_order
}

test "a leaf that's given up is spare again, unless it had been cut" {
  var job = stocked(10, 1)
  id = add_laid_wall(edit job, [1, 2], :measured)
  job.move(id, 0, :cut)
  lay(edit job, id, run([5, 6]))
  expect spent_numbers(job) == [1]
  expect job.is_spare(leaf(2)) and not job.is_spare(leaf(1))
}

test "a cut leaf can't slide over to its neighbor" {
  var job = stocked(10, 1)
  id = add_laid_wall(edit job, [1, 2], :cut)
  expect lay(edit job, id, run([2, 3])) fails Refusal.leaf_taken(2)
}

test "a damaged leaf is spent whether or not it had been cut" {
  var job = stocked(10, 1)
  id = add_laid_wall(edit job, [1, 2, 3], each(Stage.drawn, :installed))
  job.scrap(id, 1)
  expect spent_numbers(job) == [2]
  expect job.scrap(id, 1) fails Refusal.no_leaf
}

test "removing a wall frees its leaves, and is refused once one is cut" {
  var job = stocked(10, 1)
  planned = add_laid_wall(edit job, [1, 2], :measured)
  made = add_laid_wall(edit job, [3, 4], :cut)
  job.remove_wall(planned)
  expect job.is_spare(leaf(1))
  expect job.remove_wall(made) fails Refusal.already_cut(0)
}

test "a flitch can't be changed from under a wall" {
  var job = stocked(10, 1)
  add_laid_wall(edit job, [4, 6], :drawn)
  just_enough = Flitch { name: "W-9", leaf_count: 6, max_skip: 1 }
  expect job.revise_flitch(0, none) fails Refusal.flitch_in_use
  expect job.revise_flitch(0, Flitch { ..just_enough, leaf_count: 5 }) fails Refusal.flitch_in_use
  expect job.revise_flitch(0, Flitch { ..just_enough, max_skip: 0 }) fails Refusal.flitch_in_use
  job.revise_flitch(0, just_enough)
  expect job.flitches.get(0) == just_enough
}

test "a flitch can't take another's name, but a saved pair that share one can still be edited" {
  var job = stocked(10, 1)
  second = Flitch { name: "W-2", leaf_count: 10, max_skip: 1 }
  id = job.add_flitch(second)
  expect job.revise_flitch(id, Flitch { ..second, name: "w-1" }) fails Refusal.name_taken
  job = json.decode<Job>(json.encode(job).replace("W-2", "W-1"))
  expect job.revise_flitch(id, Flitch { ..second, name: "W-1", max_skip: 2 }) succeeds
  expect job.revise_flitch(id, second) succeeds
}

test "flitch names that only look alike count as two logs" {
  var job = stocked(10, 1)
  name = each("W 1", "W–1")
  expect job.add_flitch(Flitch { ..job.flitches[0], name }) == 1
}

test "a saved job reads back, unless it has been edited to break a rule" {
  var job = stocked(10, 1)
  add_laid_wall(edit job, [1, 2], :cut)
  add_laid_wall(edit job, [3, 4], :drawn)
  saved = json.encode(job)
  expect json.try_decode<Job>(saved) == job
  (sound, broken) = each(
    (`"number":3`, `"number":2`),
    (`"number":3`, `"number":5`),
    (`"number":1`, `"number":0`),
    (`"number":4`, `"number":3`),
    (`"number":4`, `"number":6`),
    (`"number":4`, `"number":9223372036854775807`),
    (`"leaf_count":10`, `"leaf_count":3`),
    (`"flitch":0`, `"flitch":1`),
    (`"spent":[]`, `"spent":[{"flitch":0,"number":4}]`),
    (`"leaf":{"flitch":0,"number":1}`, `"leaf":null`),
    (`"width":600,"stage":"drawn"`, `"width":700,"stage":"measured"`),
    (`"next_wall":2`, `"next_wall":1`),
    (`"next_flitch":1`, `"next_flitch":0`),
    (`"measured":1206`, `"measured":null`),
    (`"cut","leaf":{"flitch":0,"number":1}`, `"finished","leaf":{"flitch":0,"number":1}`),
  )
  expect json.try_decode<Job>(saved.replace(sound, broken)) is none
}

type Loss = released | scrapped | scrapped_once_cut | redrawn

test "however a wall loses its leaves, it remembers the veneer that it then had" {
  var job = stocked(10, 1)
  loss = Loss.all[each(0..4)]
  id = add_laid_wall(edit job, [1, 2], if loss == :scrapped_once_cut { :cut } else { :approved })
  if loss == :released { lay(edit job, id, [none, none]) } else { job.scrap(id, 0) }
  if loss is :scrapped | :scrapped_once_cut { job.scrap(id, 1) }
  if loss == :redrawn { job.redraw(id, "Wall", Drawing { widths: [600] }) }

  // Nothing that happens meanwhile makes it forget.
  walnut = copy job.flitches[0]
  job.revise_flitch(0, each(none, some(Flitch { ..walnut, species: :cherry })))
  job.redraw(id, "Renamed", job.walls[id].drawing())
  job = json.decode_strict<Job>(json.encode(job))

  species = each(walnut.species, :cherry)
  other = job.add_flitch(Flitch { ..walnut, name: "F-2", species })
  count = job.walls[id].panels.size
  lay(edit job, id, walnut.leaves(other)[..count].map(it => some(it)))
  expect job.walls[id].panels.all(panel => (panel.stage == :drawn) == (species == :cherry))
}

test "cut panels that are remade in another veneer start again at Drawn" {
  var job = stocked(2, 0)
  id = add_laid_wall(edit job, [1, 2], :installed)
  oak = Flitch { name: "O-1", species: :oak, leaf_count: 2, max_skip: 0 }
  other = job.add_flitch(oak)
  lay(edit job, id, oak.leaves(other).map(it => some(it)))
  expect job.walls[id].panels.all(panel => panel.stage == :drawn and panel.is_remake)
  expect spent_numbers(job) == [1, 2]
}

test "leaves are checked around a corner as they are along a wall" {
  var job = stocked(10, 1)
  for numbers in [[1, 2], [3, 4], [9, 10]] { add_laid_wall(edit job, numbers, :measured) }
  job.join(0, 1)
  before = copy job
  id = each(0, 1)
  expect lay(edit job, id, run([1, 2, 5, 6])) fails Refusal.too_far_apart
  expect lay(edit job, id, run([3, 4, 1, 2])) fails Refusal.out_of_order
  expect lay(edit job, id, run([1, 2, 2, 3])) fails Refusal.out_of_order
  expect lay(edit job, id, run([6, 7, 8, 9])) fails Refusal.leaf_taken(9)
  expect job.lay_leaves(id, Map.of_pairs([(Place { wall: 2, at: 0 }, leaf(8))])) fails Refusal.gone
  expect job == before

  // A leaf may slide around the corner until it's cut.
  lay(edit job, id, run([2, 3, 4, 6]))
  job.move(1, 0, :cut)
  expect lay(edit job, id, run([3, 4, 5, 6])) fails Refusal.leaf_taken(4)
}

test "one remake brings a finished set back to Cut on every wall, and no other set" {
  var job = stocked(10, 1)
  for numbers in [[1, 2], [3, 4], [5, 6], [7, 8]] { add_laid_wall(edit job, numbers, :cut) }
  job.join(0, 1)
  job.join(1, 2)
  for id in [0, 3] { job.move(id, 0, :finished) }
  job.move(2, 1, :installed)
  job.scrap(1, 0)
  expect stages(job, 0) == [:cut, :cut, :measured, :cut, :cut, :cut]
  expect stages(job, 3) == [:finished, :finished] and spent_numbers(job) == [3]
}
