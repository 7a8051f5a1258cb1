import ./drawing { Drawing }
import ./flitch { Flitch }
import ./helpers { add_bare_wall, add_laid_wall, lay, stocked }
import ./job { Job }
import ./panel { Leaf, Stage }

test "any joining and parting leaves each wall between the neighbors that it was given" (
  steps: List<(Bool, u8, u8)>,
) {
  var joins = Joins(), rights = Map<Int, Int>()
  for (is_join, a, b) in steps {
    (left, right) = (Int(a % 5), Int(b % 5))
    var end = right
    while rights.get(end) is some(next) { end = next }
    if not is_join {
      next = rights.swap_remove(left)
      if next is some(id) {
        joins.unlink(left, id)
      } else {
        expect joins.unlink(left, right) fails _
      }
    } else if rights.has(left) or rights.values().has(right) or end == left {
      expect joins.link(left, right) fails _
    } else {
      joins.link(left, right)
      rights[left] = right
    }

    for id in 0..5 {
      expect joins.right_of(id) == rights.get(id)
      expect joins.left_of(id) == rights.keys().first_where(other => rights[other] == id)
    }
  }
}

test "an end is joined once, and never to its own set" {
  var job = stocked(10, 1)
  for _ in 0..4 { _ = add_bare_wall(edit job, 1) }
  job.join(2, 0)
  job.join(1, 2)
  expect job.set_of(each(0..3)) == [1, 2, 0]
  expect job.join(2, 3) fails Refusal.right_end_joined(2)
  expect job.join(3, 2) fails Refusal.left_end_joined(2)
  expect job.join(0, 1) fails Refusal.ring
  expect job.join(3, 3) fails Refusal.ring
  expect job.join(0, 4) fails Refusal.gone
  expect job.part(1, 0) fails Refusal.gone
}

test "a corner may skip as many leaves as its flitch allows, in order" {
  var job = stocked(20, 2)
  for numbers in [[3, 4], [7, 9], [8, 10], [1, 2]] { add_laid_wall(edit job, numbers, :cut) }
  expect job.join(0, 2) fails Refusal.corner_skips(3)
  expect job.join(1, 2) fails Refusal.out_of_order
  expect job.join(0, 3) fails Refusal.out_of_order
  walls = copy job.walls
  job.join(0, 1)
  job.join(3, 0)
  expect job.walls == walls
}

test "a bare wall is no obstacle, but doesn't hide the leaves beyond it" {
  var job = stocked(20, 0)
  add_laid_wall(edit job, [5], :drawn)
  bare = add_bare_wall(edit job, 1)
  job.join(0, bare)
  other = job.add_flitch(Flitch { name: "W-2", leaf_count: 9, max_skip: 0 })
  elsewhere = add_bare_wall(edit job, 1)
  lay(edit job, elsewhere, [some(Leaf { flitch: other, number: 7 })])
  expect job.join(bare, elsewhere) fails Refusal.two_flitches
  expect job.join(bare, add_laid_wall(edit job, [4], :drawn)) fails Refusal.out_of_order
  expect job.join(bare, add_laid_wall(edit job, [20], :drawn)) succeeds
}

test "a finished wall is joined at neither end" {
  var job = stocked(20, 0)
  finished = add_laid_wall(edit job, [5], each(Stage.finished, :installed))
  bare = add_bare_wall(edit job, 1)
  expect job.join(finished, bare) fails Refusal.wall_finished(finished)
  expect job.join(bare, finished) fails Refusal.wall_finished(finished)
}

// The corner skips two leaves, which is the most that it may.
fn cornered() -> Job {
  var job = stocked(10, 2)
  add_laid_wall(edit job, [1, 2], :cut)
  add_laid_wall(edit job, [3, 4], :drawn)
  add_laid_wall(edit job, [7, 8], :drawn)
  job.join(0, 1)
  job.join(1, 2)
  job
}

test "a corner isn't stretched by a redraw or a smaller skip, or lost with its wall" {
  var job = cornered()
  tighter = Flitch { ..job.flitches[0], max_skip: 1 }
  expect job.redraw(1, "Wall", Drawing { widths: [600] }) fails Refusal.corner_skips(3)
  expect job.revise_flitch(0, tighter) fails Refusal.flitch_in_use
  expect job.remove_wall(each(1, 2)) fails Refusal.wall_joined
  expect job == cornered()
  job.redraw(2, "Wall", Drawing { widths: [600] })

  // A bare panel at the corner can't be taken away again, if the corner would then jump.
  job.redraw(1, "Wall", Drawing { widths: [600, 600, 600] })
  job.revise_flitch(0, tighter)
  expect job.redraw(1, "Wall", Drawing { widths: [600, 600] }) fails Refusal.corner_skips(2)
  job.part(1, 2)
  job.redraw(1, "Wall", Drawing { widths: [600] })
  job.remove_wall(2)
}

test "saved joins read back, unless they break a rule" {
  saved = json.encode(cornered())
  expect json.decode_strict<Job>(saved) == cornered()
  expect json.decode_strict<Job>(saved.replace(`"joins":{"chains":[[0,1,2]]},`, "")).set_of(1)
    == [1]
  (sound, broken) = each(
    ("[[0,1,2]]", "[[0,1,2,3]]"),
    ("[[0,1,2]]", "[[0,1,2,0]]"),
    ("[[0,1,2]]", "[[0,1],[1,2]]"),
    ("[[0,1,2]]", "[[0,1],[0,1]]"),
    ("[[0,1,2]]", "[[1,0]]"),
    ("[[0,1,2]]", "[[0,2]]"),
    ("[[0,1,2]]", "[[]]"),
    (`"max_skip":2`, `"max_skip":1`),
    (`"cut"`, `"finished"`),
  )
  expect json.try_decode<Job>(saved.replace(sound, broken)) is none
}
