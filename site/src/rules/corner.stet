// What holds along a wall holds along its whole set, corners included.
import ./flitch { Flitch }
import ./job { are_close, shows_no_jump }
import ./joins { Joins, is_linked }
import ./refusal { Refusal }
import ./wall { Wall, are_in_order }

part proofs/corner

pub spec fn is_matched(set: [Int], walls: Map<Int, Wall>, flitches: Map<Int, Flitch>) -> Bool {
  opaque
  are_all_walls(set, walls)
    and keeps_its_order(set, walls)
    and has_close_corners(set, walls, flitches)
    and is_finished_together(set, walls)
}

pub spec fn are_all_walls(set: [Int], walls: Map<Int, Wall>) -> Bool {
  every id in set { walls.has(id) }
}

// The leaves are from one log, and rise from each wall to all those on its right.
pub spec fn keeps_its_order(set: [Int], walls: Map<Int, Wall>) -> Bool {
  every right in 0..set.size {
    every left in 0..right {
      if walls.has(set[left]) and walls.has(set[right]) {
        precedes(walls[set[left]], walls[set[right]])
      }
    }
  }
}

pub spec fn precedes(left: Wall, right: Wall) -> Bool {
  opaque
  every a in 0..left.panels.size {
    every b in 0..right.panels.size { are_in_order(left.panels[a].leaf, right.panels[b].leaf) }
  }
}

// A wall is finished whole, so one panel speaks for it.
pub spec fn is_finished_together(set: [Int], walls: Map<Int, Wall>) -> Bool {
  every a in set {
    every b in set {
      if walls.has(a) and walls.has(b) {
        walls[a].panels[0].is_finished() == walls[b].panels[0].is_finished()
      }
    }
  }
}

pub spec fn meets_closely(left: Wall, right: Wall, flitches: Map<Int, Flitch>) -> Bool {
  shows_no_jump(left.panels[left.panels.size - 1].leaf, right.panels[0].leaf, flitches)
}

// The code shares this with `is_matched`, so one slip would change both. That's why it has a claim.
pub fn has_close_corners(set: [Int], walls: Map<Int, Wall>, flitches: Map<Int, Flitch>) -> Bool {
  claim result == every at in 1..set.size {
    if walls.has(set[at - 1]) and walls.has(set[at]) {
      meets_closely(walls[set[at - 1]], walls[set[at]], flitches)
    }
  }

  every at in 1..set.size {
    not (walls.has(set[at - 1]) and walls.has(set[at]))
      or are_close(walls[set[at - 1]].rightmost().leaf, walls[set[at]].leftmost().leaf, flitches)
  }
}

pub fn comes_before(left: Wall, right: Wall) -> Bool {
  claim result == precedes(left, right)

  every a in 0..left.panels.size {
    every b in 0..right.panels.size { are_in_order(left.panels[a].leaf, right.panels[b].leaf) }
  }
}

pub fn check_corner(left: Wall, right: Wall, flitches: Map<Int, Flitch>) {
  claim succeeds == meets_closely(left, right, flitches)

  (some(a), some(b)) = (left.rightmost().leaf, right.leftmost().leaf) else return
  if not are_close(a, b, flitches) { fail Refusal.corner_skips(b.number - a.number - 1) }
}

pub fn check_corners(set: [Int], walls: Map<Int, Wall>, flitches: Map<Int, Flitch>) {
  proved require are_all_walls(set, walls)
  claim succeeds == (keeps_its_order(set, walls) and has_close_corners(set, walls, flitches))

  is_ordered = every right in 0..set.size {
    every left in 0..right { comes_before(walls[set[left]], walls[set[right]]) }
  }

  if not is_ordered { fail Refusal.out_of_order }
  if not has_close_corners(set, walls, flitches) { fail Refusal.too_far_apart }
}

pub spec fn are_matched(joins: Joins, walls: Map<Int, Wall>, flitches: Map<Int, Flitch>) -> Bool {
  every chain in joins.chains { is_matched(chain, walls, flitches) }
}
