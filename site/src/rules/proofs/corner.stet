// What each kind of change does to the match around a job's corners.
part of corner

pub spec fn has_same_leaves(a: Wall, b: Wall) -> Bool {
  a.panels.size == b.panels.size
    and every at in 0..a.panels.size { a.panels[at].leaf == b.panels[at].leaf }
}

pub proof fn each_set_is_matched(
  joins: Joins,
  walls: Map<Int, Wall>,
  flitches: Map<Int, Flitch>,
  id: Int,
) {
  require are_matched(joins, walls, flitches), walls.has(id)
  claim is_matched(joins.set_of(id), walls, flitches)
  claim are_all_walls(joins.set_of(id), walls)
  claim is_finished_together(joins.set_of(id), walls)
}

pub proof fn same_leaves_stay_matched(
  set: [Int],
  before: Map<Int, Wall>,
  after: Map<Int, Wall>,
  flitches: Map<Int, Flitch>,
) {
  require is_matched(set, before, flitches), is_finished_together(set, after)
  require every id in set {
    before.has(id) and after.has(id) and has_same_leaves(before[id], after[id])
  }

  claim is_matched(set, after, flitches)

  prove every a in set {
    every b in set {
      if precedes(before[a], before[b]) { precedes(after[a], after[b]) }
    }
  }
}

// A change to one set only has to keep that set matched.
pub proof fn other_sets_stay_matched(
  joins: Joins,
  id: Int,
  before: Map<Int, Wall>,
  after: Map<Int, Wall>,
  flitches: Map<Int, Flitch>,
) {
  require are_matched(joins, before, flitches)
  require joins.set_of(id).size == 1 or is_matched(joins.set_of(id), after, flitches)
  require every other: Int {
    joins.set_of(id).has(other) or after.get(other) == before.get(other)
  }

  claim are_matched(joins, after, flitches)
}

// Cards may move as they like, so long as their set is finished together.
pub proof fn moving_cards_keeps_the_match(
  joins: Joins,
  id: Int,
  before: Map<Int, Wall>,
  after: Map<Int, Wall>,
  flitches: Map<Int, Flitch>,
) {
  require are_matched(joins, before, flitches), before.has(id)
  require every member in joins.set_of(id) {
    before.has(member) and after.has(member) and has_same_leaves(before[member], after[member])
  }

  require is_finished_together(joins.set_of(id), after)
  require every other: Int {
    joins.set_of(id).has(other) or after.get(other) == before.get(other)
  }

  claim are_matched(joins, after, flitches)

  same_leaves_stay_matched(joins.set_of(id), before, after, flitches)
  other_sets_stay_matched(joins, id, before, after, flitches)
}

pub proof fn one_walls_cards_keep_the_match(
  joins: Joins,
  id: Int,
  before: Map<Int, Wall>,
  after: Map<Int, Wall>,
  flitches: Map<Int, Flitch>,
) {
  require are_matched(joins, before, flitches), before.has(id), after.has(id)
  require every other: Int { other == id or after.get(other) == before.get(other) }
  require has_same_leaves(before[id], after[id])
  require after[id].panels[0].is_finished() == before[id].panels[0].is_finished()
  claim are_matched(joins, after, flitches)

  each_set_is_matched(joins, before, flitches, id)
  moving_cards_keeps_the_match(joins, id, before, after, flitches)
}

pub proof fn a_new_wall_keeps_the_match(
  joins: Joins,
  id: Int,
  before: Map<Int, Wall>,
  after: Map<Int, Wall>,
  flitches: Map<Int, Flitch>,
) {
  require are_matched(joins, before, flitches), not before.has(id)
  require every other: Int { other == id or after.get(other) == before.get(other) }
  claim are_matched(joins, after, flitches)
}

// A redraw only adds bare panels at the right end, or takes panels away there.
pub proof fn a_redraw_keeps_the_match(
  joins: Joins,
  id: Int,
  before: Map<Int, Wall>,
  after: Map<Int, Wall>,
  flitches: Map<Int, Flitch>,
) {
  require are_matched(joins, before, flitches), before.has(id), after.has(id)
  require every other: Int { other == id or after.get(other) == before.get(other) }
  require every at in 0..after[id].panels.size {
    after[id].panels[at].leaf == before[id].panels.get(at)?.leaf
  }

  require after[id].panels[0].is_finished() == before[id].panels[0].is_finished()
  require if joins.right_of(id) is some(next) and before.has(next) {
    meets_closely(after[id], before[next], flitches)
  }

  claim are_matched(joins, after, flitches)

  set = joins.set_of(id)
  each_set_is_matched(joins, before, flitches, id)
  prove every a in set {
    every b in set {
      if precedes(before[a], before[b]) { precedes(after[a], after[b]) }
    }
  }

  prove every at in 1..set.size { meets_closely(after[set[at - 1]], after[set[at]], flitches) }

  prove is_finished_together(set, after)
  other_sets_stay_matched(joins, id, before, after, flitches)
}

pub proof fn close_corners_keep_the_match(
  joins: Joins,
  walls: Map<Int, Wall>,
  before: Map<Int, Flitch>,
  after: Map<Int, Flitch>,
) {
  require are_matched(joins, walls, before)
  claim every chain in joins.chains {
    are_all_walls(chain, walls)
      and keeps_its_order(chain, walls)
      and has_close_corners(chain, walls, before)
  }

  claim if every chain in joins.chains { has_close_corners(chain, walls, after) } {
    are_matched(joins, walls, after)
  }
}

pub proof fn two_sets_make_one(
  lefts: [Int],
  rights: [Int],
  walls: Map<Int, Wall>,
  flitches: Map<Int, Flitch>,
) {
  require is_matched(lefts, walls, flitches), is_matched(rights, walls, flitches)
  require are_all_walls(lefts, walls), are_all_walls(rights, walls), lefts.size > 0, rights.size > 0
  require every a in lefts {
    every b in rights { precedes(walls[a], walls[b]) }
  }

  require meets_closely(walls[lefts[lefts.size - 1]], walls[rights[0]], flitches)
  require walls[lefts[lefts.size - 1]].panels[0].is_finished()
    == walls[rights[0]].panels[0].is_finished()
  require (lefts + rights).size <= Size.max_items()
  claim is_matched(lefts + rights, walls, flitches)

  prove is_finished_together(lefts + rights, walls)
}

pub proof fn one_set_makes_two(
  lefts: [Int],
  rights: [Int],
  both: [Int],
  walls: Map<Int, Wall>,
  flitches: Map<Int, Flitch>,
) {
  require both == lefts + rights, is_matched(both, walls, flitches)
  claim is_matched(lefts, walls, flitches) and is_matched(rights, walls, flitches)

  unfold is_matched(both, walls, flitches)
}

// Joining and parting change no set but these two, and the one that they make.
pub proof fn a_corner_changes_no_other_set(apart: Joins, joined: Joins, left: Int, right: Int) {
  require is_linked(apart, joined, left, right)
  claim joined.set_of(left) == apart.set_of(left) + apart.set_of(right)
  claim every chain in joined.chains { chain == joined.set_of(left) or apart.chains.has(chain) }
  claim every chain in apart.chains {
    chain == apart.set_of(left) or chain == apart.set_of(right) or joined.chains.has(chain)
  }

  prove every chain in joined.chains { joined.set_of(chain[0]) == chain }
  prove every chain in apart.chains { apart.set_of(chain[0]) == chain }
}
