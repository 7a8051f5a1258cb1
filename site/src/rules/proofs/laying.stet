// Why a new run of leaves keeps a job's rules, by itself or after a panel has been scrapped.
part of job

spec fn is_laid(job: Job, id: Int, plan: LeafPlan, walls: Map<Int, Wall>) -> Bool {
  set = job.joins.set_of(id)
  job.walls.has(id)
    and (every other: Int { set.has(other) or walls.get(other) == job.walls.get(other) })
    and every member in set {
      job.walls.has(member)
        and walls.has(member)
        and is_wall_laid(job, member, plan, has_remake(job, id, plan), walls[member])
    }
}

spec fn is_wall_laid(job: Job, id: Int, plan: LeafPlan, set_has_remake: Bool, now: Wall) -> Bool {
  opaque
  job.walls.get(id) is some(was)
    and effects.has_its_share(now, id, plan)
    and effects.is_relaid(was, now, job.flitches, set_has_remake)
    and cuts_only_when_cleared(was, now)
    and keeps_its_veneer(was, now, job.flitches, job.flitches)
    and has_close_neighbors(now, job.flitches)
    and cuts_nothing(was, now)
    and stays_as_cut(was, now)
    and takes_only_its_own(job, id, was, now)
}

spec fn cuts_nothing(was: Wall, now: Wall) -> Bool {
  now.panels.size == was.panels.size and every at in 0..now.panels.size {
    now.panels[at].is_cut()
      == (was.panels[at].is_cut() and was.panels[at].leaf == now.panels[at].leaf)
  }
}

spec fn takes_only_its_own(job: Job, id: Int, was: Wall, now: Wall) -> Bool {
  now.panels.size == was.panels.size and every at in 0..now.panels.size {
    if now.panels[at].leaf is some(leaf) { was.panels[at].leaf == leaf or may_take(job, id, leaf) }
  }
}

proof fn laid_leaves(job: Job, id: Int, plan: LeafPlan, walls: Map<Int, Wall>) {
  require is_laid(job, id, plan, walls)
  claim every other: Int { walls.has(other) == job.walls.has(other) }
  claim every member in job.joins.set_of(id) {
    effects.has_its_share(walls[member], member, plan)
      and cuts_nothing(job.walls[member], walls[member])
  }
}

proof fn new_corners_are_as_planned(job: Job, id: Int, plan: LeafPlan, walls: Map<Int, Wall>) {
  require is_laid(job, id, plan, walls)

  spec set = job.joins.set_of(id)
  claim may_lay_corners(job, set, plan)
    == (corner.keeps_its_order(set, walls) and has_close_corners(set, walls, job.flitches))

  laid_leaves(job, id, plan, walls)
  prove every a in set {
    every b in set {
      precedes(walls[a], walls[b]) == would_precede(job, a, b, plan)
    }
  } by {
    unfold precedes(walls[a], walls[b])
    unfold would_precede(job, a, b, plan)
    prove every at in 0..walls[a].panels.size { walls[a].panels[at].leaf == leaf_for(plan, a, at) }

    prove every at in 0..walls[b].panels.size { walls[b].panels[at].leaf == leaf_for(plan, b, at) }
  }

  prove every a in set {
    every b in set {
      meets_closely(walls[a], walls[b], job.flitches) == would_meet(job, a, b, plan)
    }
  }
}

proof fn a_new_run_is_matched(job: Job, id: Int, plan: LeafPlan, walls: Map<Int, Wall>) {
  require is_laid(job, id, plan, walls)
  require corner.keeps_its_order(job.joins.set_of(id), walls),
    has_close_corners(job.joins.set_of(id), walls, job.flitches)
  claim are_matched(job.joins, walls, job.flitches)

  set = job.joins.set_of(id)
  corner.each_set_is_matched(job.joins, job.walls, job.flitches, id)
  prove every member in set {
    walls[member].panels[0].is_finished()
      == (job.walls[member].panels[0].is_finished() and not has_remake(job, id, plan))
  } by {
    only_a_remake_unfinishes(job, id, plan, member, walls[member])
  }

  prove corner.is_finished_together(set, walls)
  corner.other_sets_stay_matched(job.joins, id, job.walls, walls, job.flitches)
}

proof fn only_a_remake_unfinishes(job: Job, id: Int, plan: LeafPlan, member: Int, now: Wall) {
  require job.walls.has(member), job.set_of(id).has(member)
  require is_wall_laid(job, member, plan, has_remake(job, id, plan), now)
  claim now.panels[0].is_finished()
    == (job.walls[member].panels[0].is_finished() and not has_remake(job, id, plan))

  was = job.walls[member]
  unfold is_wall_laid(job, member, plan, has_remake(job, id, plan), now)
  unfold has_remake(job, id, plan)
  prove every at in 0..was.panels.size {
    if was.panels[at].is_cut()
        and was.panels[at].leaf is some(leaf)
        and now.panels[at].leaf != leaf {
      is_replaced(leaf, job, id, plan)
    }
  }

  prove has_remake(job, id, plan)
    or every at in 0..was.panels.size { now.panels[at].is_cut() == was.panels[at].is_cut() }
}

// Whether this leaf was in the stack, or on one of the set's own panels.
spec fn was_within_reach(job: Job, id: Int, leaf: Leaf) -> Bool {
  opaque
  was_sliced(leaf, job.flitches) and not job.spent.has(leaf) and every other, wall in job.walls {
    job.joins.set_of(id).has(other) or not wall.has_leaf(leaf)
  }
}

proof fn a_new_leaf_was_free(
  job: Job,
  id: Int,
  plan: LeafPlan,
  member: Int,
  now: Wall,
  at: Int,
  leaf: Leaf,
) {
  require job.walls.has(id), job.walls.has(member), job.joins.set_of(id).has(member)
  require is_wall_laid(job, member, plan, has_remake(job, id, plan), now)
  require 0 <= at < now.panels.size, now.panels[at].leaf == leaf
  claim was_within_reach(job, id, leaf)
  claim not is_replaced(leaf, job, id, plan)

  prove effects.has_its_share(now, member, plan)
      and takes_only_its_own(job, member, job.walls[member], now) by {
    unfold is_wall_laid(job, member, plan, has_remake(job, id, plan), now)
  }

  unfold was_within_reach(job, id, leaf)
  prove job.set_of(member) == job.set_of(id)
  prove every other in job.set_of(id) {
    every other_at in 0..job.walls[other].panels.size {
      panel = job.walls[other].panels[other_at]
      if panel.leaf == leaf and (not panel.is_cut() or leaf_for(plan, other, other_at) == leaf) {
        was_within_reach(job, id, leaf) and not is_replaced(leaf, job, id, plan)
      }
    }
  } by {
    each_panel_has_its_leaf_to_itself(job, other, other_at)
  }
}

proof fn new_leaves_were_free(job: Job, id: Int, plan: LeafPlan, walls: Map<Int, Wall>) {
  require is_laid(job, id, plan, walls)
  claim every member in job.joins.set_of(id) {
    every at in 0..walls[member].panels.size {
      if walls[member].panels[at].leaf is some(leaf) {
        was_within_reach(job, id, leaf) and not is_replaced(leaf, job, id, plan)
      }
    }
  } by {
    if walls[member].panels[at].leaf is some(taken) {
      a_new_leaf_was_free(job, id, plan, member, walls[member], at, taken)
    }
  }
}

proof fn a_new_run_shares_no_leaf(job: Job, id: Int, plan: LeafPlan, walls: Map<Int, Wall>) {
  require is_laid(job, id, plan, walls), corner.keeps_its_order(job.joins.set_of(id), walls)
  claim every i, a in walls {
    every j, b in walls { i == j or share_no_leaf(a, b) }
  }

  set = job.joins.set_of(id)
  new_leaves_were_free(job, id, plan, walls)
  prove every a in set {
    every b in set {
      a == b or precedes(walls[a], walls[b]) or precedes(walls[b], walls[a])
    }
  }

  prove every a in set {
    every b in set { a == b or share_no_leaf(walls[a], walls[b]) }
  }

  prove every a in set {
    every b, wall in job.walls {
      set.has(b) or (share_no_leaf(walls[a], wall) and share_no_leaf(wall, walls[a]))
    }
  }
}

proof fn a_new_run_is_sound(
  job: Job,
  id: Int,
  plan: LeafPlan,
  walls: Map<Int, Wall>,
  spent: Set<Leaf>,
) {
  require is_laid(job, id, plan, walls)
  require every leaf: Leaf {
    spent.has(leaf) == (job.spent.has(leaf) or is_replaced(leaf, job, id, plan))
  }

  claim every _, wall in walls { has_sound_leaves(wall, job.flitches, spent) }

  set = job.joins.set_of(id)
  new_leaves_were_free(job, id, plan, walls)
  prove every member in set { has_sound_leaves(walls[member], job.flitches, spent) }
  prove every other, wall in job.walls {
    set.has(other) or has_sound_leaves(wall, job.flitches, spent)
  }
}

proof fn a_new_run_keeps_faith(
  job: Job,
  id: Int,
  plan: LeafPlan,
  walls: Map<Int, Wall>,
  spent: Set<Leaf>,
) {
  require is_laid(job, id, plan, walls)
  require every leaf: Leaf {
    spent.has(leaf) == (job.spent.has(leaf) or is_replaced(leaf, job, id, plan))
  }

  claim every other: Int { walls.has(other) == job.walls.has(other) }
  claim every member in job.joins.set_of(id) {
    effects.has_its_share(walls[member], member, plan)
      and effects.is_relaid(
        job.walls[member],
        walls[member],
        job.flitches,
        has_remake(job, id, plan),
      )
  } by {
    unfold is_wall_laid(job, member, plan, has_remake(job, id, plan), walls[member])
  }

  claim every other, now in walls {
    was = job.walls[other]
    has_close_neighbors(now, job.flitches)
      and cuts_only_when_cleared(was, now)
      and keeps_its_veneer(was, now, job.flitches, job.flitches)
      and cuts_nothing(was, now)
      and stays_as_cut(was, now)
  } by {
    cases job.joins.set_of(id).has(other)
    unfold is_wall_laid(job, other, plan, has_remake(job, id, plan), now)
  }

  claim every other, was in job.walls {
    every at in 0..was.panels.size {
      if was.panels[at].is_cut() and was.panels[at].leaf is some(leaf) {
        spent.has(leaf) or walls[other].panels.get(at)?.leaf == leaf
      }
    }
  }

  laid_leaves(job, id, plan, walls)
}

// The leaves that a set has, but for one panel's.
spec fn lacks_just(job: Job, id: Int, at: Int, plan: LeafPlan) -> Bool {
  every place: Place {
    is_kept = job.set_of(id).has(place.wall) and not (place.wall == id and place.at == at)
    plan.get(place) == if is_kept { job.panel(place)?.leaf } else { none }
  }
}

proof fn a_leaf_may_be_taken_off(job: Job, id: Int, at: Int, plan: LeafPlan) {
  require job.walls.has(id), 0 <= at < job.walls[id].panels.size, lacks_just(job, id, at, plan)

  spec panel = job.walls[id].panels[at]
  claim may_lay(job, id, plan)
  claim every leaf: Leaf {
    is_replaced(leaf, job, id, plan) == (panel.is_cut() and panel.leaf == leaf)
  }

  claim has_remake(job, id, plan) == panel.is_cut()

  set = job.set_of(id)
  prove every member in set {
    every other in 0..job.walls[member].panels.size {
      leaf_for(plan, member, other)
        == if member == id and other == at { none } else { job.walls[member].panels[other].leaf }
    }
  }

  prove every member in set { may_lay_wall(job, member, job.walls[member], plan) } by {
    unfold may_lay_wall(job, member, job.walls[member], plan)
  }

  corner.each_set_is_matched(job.joins, job.walls, job.flitches, id)
  prove every a in set {
    every b in set {
      if precedes(job.walls[a], job.walls[b]) { would_precede(job, a, b, plan) }
    }
  }

  prove every a in set {
    every b in set {
      if meets_closely(job.walls[a], job.walls[b], job.flitches) { would_meet(job, a, b, plan) }
    }
  }

  prove if panel.is_cut() and panel.leaf is some(leaf) { is_replaced(leaf, job, id, plan) }
}

proof fn just_that_leaf_comes_off(before: Job, after: Job, id: Int, at: Int, plan: LeafPlan) {
  require before.walls.has(id), lacks_just(before, id, at, plan)
  require effects.is_laid_as(after, id, plan), changes_only_set(before, after, id)
  require effects.is_set_relaid(before, after, id, has_remake(before, id, plan))
  claim loses_just(before, after, Place { wall: id, at })
  claim if before.panel(Place { wall: id, at })?.leaf is some(leaf) {
    every _, wall in after.walls { not wall.has_leaf(leaf) }
  }

  prove every member in before.set_of(id) {
    after.walls.has(member) and after.walls[member].panels.size == before.walls[member].panels.size
  }

  prove loses_just(before, after, Place { wall: id, at })

  if 0 <= at < before.walls[id].panels.size { each_panel_has_its_leaf_to_itself(before, id, at) }
  prove every wall, now in after.walls {
    every other in 0..now.panels.size {
      if now.panels[other].leaf is not none {
        before.panel(Place { wall, at: other })?.leaf == now.panels[other].leaf
          and not (wall == id and other == at)
      }
    }
  }
}

proof fn laying_cuts_nothing(
  was: Wall,
  now: Wall,
  flitches: Map<Int, Flitch>,
  set_has_remake: Bool,
) {
  require effects.is_relaid(was, now, flitches, set_has_remake)
  claim now.panels.size == was.panels.size
  claim every at in 0..now.panels.size {
    if now.panels[at].is_cut() { was.panels[at].is_cut() }
  }
}

proof fn a_wall_relaid_twice(
  a: Wall,
  b: Wall,
  c: Wall,
  flitches: Map<Int, Flitch>,
  first: Bool,
  second: Bool,
) {
  require effects.is_relaid(a, b, flitches, first), effects.is_relaid(b, c, flitches, second)
  require cuts_only_when_cleared(a, b), cuts_only_when_cleared(b, c)
  require keeps_its_veneer(a, b, flitches, flitches), keeps_its_veneer(b, c, flitches, flitches)
  require every at in 0..b.panels.size {
    b.panels[at].leaf is none or b.panels[at].leaf == a.panels.get(at)?.leaf
  }

  claim cuts_only_when_cleared(a, c)
  claim keeps_its_veneer(a, c, flitches, flitches)
  claim c.panels.size == a.panels.size
  claim every at in 0..c.panels.size {
    if c.panels[at].is_cut() { a.panels[at].is_cut() }
  }

  laying_cuts_nothing(a, b, flitches, first)
  laying_cuts_nothing(b, c, flitches, second)
}

// Scrapping a panel and then laying its set's leaves is as fair as either alone.
pub proof fn a_repair_is_one_change(a: Job, b: Job, c: Job, id: Int, lost: Place, plan: LeafPlan) {
  require may_follow(a, b), may_follow(b, c), changes_only_set(a, b, id), changes_only_set(b, c, id)
  require effects.is_set_relaid(a, b, id, a.is_cut_at(lost)), loses_just(a, b, lost)
  require effects.is_set_relaid(b, c, id, has_remake(b, id, plan))
  claim may_follow(a, c) and changes_only_set(a, c, id)

  two_changes_to_a_set(a, b, c, id)
  prove every wall in a.joins.set_of(id) {
    a.walls.has(wall)
      and c.walls.has(wall)
      and cuts_only_when_cleared(a.walls[wall], c.walls[wall])
      and keeps_its_veneer(a.walls[wall], c.walls[wall], a.flitches, a.flitches)
      and c.walls[wall].panels.size == a.walls[wall].panels.size
      and every at in 0..c.walls[wall].panels.size {
        if c.walls[wall].panels[at].is_cut() { a.walls[wall].panels[at].is_cut() }
      }
  } by {
    prove every at in 0..b.walls[wall].panels.size {
      b.walls[wall].panels[at].leaf == b.panel(Place { wall, at })?.leaf
    }

    a_wall_relaid_twice(
      a.walls[wall],
      b.walls[wall],
      c.walls[wall],
      a.flitches,
      a.is_cut_at(lost),
      has_remake(b, id, plan),
    )
  }

  prove every other, wall in c.walls {
    if wall.has_cut_panel() { b.walls.has(other) and b.walls[other].has_cut_panel() }
  } by {
    if a.joins.set_of(id).has(other) {
      laying_cuts_nothing(b.walls[other], wall, a.flitches, has_remake(b, id, plan))
    }
  }

  prove never_turns_a_cut_panel(a, c)
}

// Scrapping one panel doesn't change which of the others a repair replaces.
pub proof fn the_same_leaves_are_replaced(a: Job, b: Job, id: Int, lost: Place, plan: LeafPlan) {
  require a.walls.has(id),
    changes_only_set(a, b, id),
    may_follow(a, b),
    spends_just(a, b, a.panel(lost)?.leaf)
  require effects.is_set_relaid(a, b, id, a.is_cut_at(lost)), loses_just(a, b, lost)
  claim every leaf: Leaf {
    a.panel(lost)?.leaf == leaf or is_replaced(leaf, a, id, plan) == is_replaced(leaf, b, id, plan)
  }

  prove b.set_of(id) == a.set_of(id)
  prove every wall in a.set_of(id) {
    b.walls[wall].panels.size == a.walls[wall].panels.size
      and every at in 0..a.walls[wall].panels.size {
        (was, now) = (a.walls[wall].panels[at], b.walls[wall].panels[at])
        if Place { wall, at } == lost {
          now.leaf is none
        } else {
          now.leaf == was.leaf and now.is_cut() == was.is_cut()
        }
      }
  } by {
    laying_cuts_nothing(a.walls[wall], b.walls[wall], a.flitches, a.is_cut_at(lost))
    prove every at in 0..b.walls[wall].panels.size {
      b.walls[wall].panels[at].leaf == b.panel(Place { wall, at })?.leaf
    }

    prove every at in 0..a.walls[wall].panels.size {
      if Place { wall, at } != lost and a.walls[wall].panels[at].leaf is some(leaf) {
        not b.spent.has(leaf)
      }
    }
  }
}
