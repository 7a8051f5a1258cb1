// Why moving cards keeps a job's rules, a move at a time or several in a row.
part of job

spec fn is_just_finished(before: Wall, after: Wall) -> Bool {
  effects.is_moved(before, after, 0, :finished)
    and moves_only_cards(before, after)
    and stays_as_cut(before, after)
}

pub spec fn moves_only_cards(before: Wall, after: Wall) -> Bool {
  has_same_leaves(before, after)
    and after.last_veneer == before.last_veneer
    and cuts_only_when_cleared(before, after)
    and every at in 0..before.panels.size {
      if before.panels[at].is_cut() { after.panels[at].is_cut() }
    }
}

proof fn a_move_keeps_the_leaves(before: Wall, after: Wall, at: Int, to: Stage) {
  require effects.is_moved(before, after, at, to), may_move(before, at, to)
  require after.last_veneer == before.last_veneer, cuts_only_when_cleared(before, after)
  claim moves_only_cards(before, after)
}

proof fn moving_cards_keeps_the_leaves(job: Job, walls: Map<Int, Wall>) {
  require every id: Int { walls.has(id) == job.walls.has(id) }
  require every id, wall in walls { moves_only_cards(job.walls[id], wall) }
  claim every i, a in walls {
    every j, b in walls { i == j or share_no_leaf(a, b) }
  }

  claim every _, wall in walls { has_sound_leaves(wall, job.flitches, job.spent) }
  claim every _, wall in walls { has_close_neighbors(wall, job.flitches) }
  claim every id, wall in walls {
    keeps_its_veneer(job.walls[id], wall, job.flitches, job.flitches)
  }

  prove every id, wall in walls { wall.flitch_id() == job.walls[id].flitch_id() }
  prove every id, wall in walls {
    every leaf: Leaf { wall.has_leaf(leaf) == job.walls[id].has_leaf(leaf) }
  }
}

pub spec fn only_moves_to(before: Wall, after: Wall, stage: Stage) -> Bool {
  effects.changes_only_panels(before, after) and every at in 0..before.panels.size {
    after.panels[at] == before.panels[at]
      or after.panels[at] == Panel { ..before.panels[at], stage }
  }
}

pub spec fn all_move_to(before: Job, after: Job, stage: Stage) -> Bool {
  opaque
  (every id: Int { after.walls.has(id) == before.walls.has(id) })
    and every id, wall in after.walls {
      before.walls.has(id) and only_moves_to(before.walls[id], wall, stage)
    }
}

proof fn two_moves_on_a_wall(a: Wall, b: Wall, c: Wall, to: Stage, flitches: Map<Int, Flitch>) {
  require only_moves_to(a, b, to), only_moves_to(b, c, to)
  require cuts_only_when_cleared(a, b), cuts_only_when_cleared(b, c)
  require keeps_its_veneer(a, b, flitches, flitches), keeps_its_veneer(b, c, flitches, flitches)
  claim only_moves_to(a, c, to)
  claim cuts_only_when_cleared(a, c)
  claim keeps_its_veneer(a, c, flitches, flitches)

  prove has_same_leaves(a, b) and has_same_leaves(b, c)
  prove a.flitch_id() == b.flitch_id() and b.flitch_id() == c.flitch_id()
}

// Moves to one stage add up to no more than one move could do.
pub proof fn one_more_move(a: Job, b: Job, c: Job, id: Int, at: Int, to: Stage) {
  require may_follow(a, b), may_follow(b, c), changes_only_set(a, b, id), changes_only_set(b, c, id)
  require all_move_to(a, b, to), b.walls.has(id), c.walls.has(id)
  require to == :finished or changes_only_wall(a, b, id), may_move_in_set(b, id, at, to)
  require effects.is_moved(b.walls[id], c.walls[id], at, to),
    effects.brings_its_set_along(b, c, id, at, to)
  claim all_move_to(a, c, to)
  claim may_follow(a, c)

  unfold all_move_to(a, b, to)
  unfold all_move_to(a, c, to)
  corner.each_set_is_matched(b.joins, b.walls, b.flitches, id)
  prove every other: Int { c.walls.has(other) == b.walls.has(other) }
  prove every other, wall in c.walls { only_moves_to(b.walls[other], wall, to) }
  prove every other, wall in c.walls {
    only_moves_to(a.walls[other], wall, to)
      and cuts_only_when_cleared(a.walls[other], wall)
      and keeps_its_veneer(a.walls[other], wall, a.flitches, a.flitches)
  } by {
    two_moves_on_a_wall(a.walls[other], b.walls[other], wall, to, a.flitches)
  }

  prove every other, wall in b.walls { has_same_leaves(a.walls[other], wall) }
  two_cuts_beside_no_gap(a, b, c)
  two_moves_turn_no_cut_panel(a, b, c, id, at, to)
  two_changes_to_a_set(a, b, c, id)
}

proof fn two_moves_turn_no_cut_panel(a: Job, b: Job, c: Job, id: Int, at: Int, to: Stage) {
  require never_turns_a_cut_panel(a, b), never_turns_a_cut_panel(b, c)
  require a.walls.has(id), b.walls.has(id), c.walls.has(id), changes_only_set(b, c, id)
  require only_moves_to(a.walls[id], b.walls[id], to), may_move_in_set(b, id, at, to)
  require to == :finished or changes_only_wall(a, b, id)
  require effects.is_moved(b.walls[id], c.walls[id], at, to),
    effects.brings_its_set_along(b, c, id, at, to)
  require every other: Int { c.walls.has(other) == b.walls.has(other) }
  claim never_turns_a_cut_panel(a, c)

  // Only the first cut on this wall can give a wall a cut panel that had none.
  prove every other, wall in c.walls {
    if wall.has_cut_panel() and not b.walls[other].has_cut_panel() { other == id and to == :cut }
  }

  if to == :cut and not b.walls[id].has_cut_panel() {
    book_match.an_uncut_wall_starts_as_it_did(a, b, id)
  }
}

proof fn two_cuts_beside_no_gap(a: Job, b: Job, c: Job) {
  require never_cuts_beside_a_gap(a, b), never_cuts_beside_a_gap(b, c), identical(a.joins, b.joins)
  require every id, wall in b.walls { a.walls.has(id) and has_same_leaves(a.walls[id], wall) }
  claim never_cuts_beside_a_gap(a, c)

  prove every id, wall in b.walls {
    if every panel in wall.panels { panel.leaf is not none } {
      every panel in a.walls[id].panels { panel.leaf is not none }
    }
  }
}

// The rules that any two changes to one set keep together, if each keeps them.
proof fn two_changes_to_a_set(a: Job, b: Job, c: Job, id: Int) {
  require may_follow(a, b), may_follow(b, c), changes_only_set(a, b, id), changes_only_set(b, c, id)
  claim never_reuses_a_leaf(a, c)
  claim never_reuses_an_id(a, c)
  claim never_repeats_a_log(a, c)
  claim changes_only_set(a, c, id)
  claim changes_one_set_at_most(a, c)
}
