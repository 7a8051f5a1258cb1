// Laying leaves along a set, and scrapping a panel. Every run and repair comes down to these two.
part of job

// A set may take any spare leaf, and may shuffle those of its own that it hasn't cut yet.
pub fn Job.is_free_for(self, id: Int, leaf: Leaf) -> Bool {
  claim result == may_take(self, id, leaf)

  @is_spare(leaf) or @set_of(id).any(member => {
    @walls[member].has_leaf(leaf) and not @walls[member].has_cut(leaf)
  })
}

spec fn may_take(job: Job, id: Int, leaf: Leaf) -> Bool {
  is_in_stack(job, leaf) or any member in job.set_of(id) {
    any panel in job.walls[member].panels { panel.leaf == leaf and not panel.is_cut() }
  }
}

// A panel may keep its leaf, take a spare, or take one from an uncut panel of its own set.
spec fn may_lay_wall(job: Job, id: Int, wall: Wall, plan: LeafPlan) -> Bool {
  opaque
  every at in 0..wall.panels.size {
    wanted = leaf_for(plan, id, at)
    (every left in 0..at { are_in_order(leaf_for(plan, id, left), wanted) })
      and (at == 0 or shows_no_jump(leaf_for(plan, id, at - 1), wanted, job.flitches))
      and if wanted is some(leaf) { wall.panels[at].leaf == leaf or may_take(job, id, leaf) }
  }
}

// The two panels at a corner are neighbors like any others.
spec fn may_lay_corners(job: Job, set: [Int], plan: LeafPlan) -> Bool {
  (every right in 0..set.size {
    every left in 0..right { would_precede(job, set[left], set[right], plan) }
  }) and every right in 1..set.size { would_meet(job, set[right - 1], set[right], plan) }
}

spec fn would_precede(job: Job, left: Int, right: Int, plan: LeafPlan) -> Bool {
  opaque
  job.walls.has(left) and job.walls.has(right) and every a in 0..job.walls[left].panels.size {
    every b in 0..job.walls[right].panels.size {
      are_in_order(leaf_for(plan, left, a), leaf_for(plan, right, b))
    }
  }
}

spec fn would_meet(job: Job, left: Int, right: Int, plan: LeafPlan) -> Bool {
  job.walls.get(left) is some(wall)
    and shows_no_jump(
      leaf_for(plan, left, wall.panels.size - 1),
      leaf_for(plan, right, 0),
      job.flitches,
    )
}

spec fn may_lay(job: Job, id: Int, plan: LeafPlan) -> Bool {
  set = job.set_of(id)
  job.walls.has(id)
    and (every place, _ in plan { set.has(place.wall) and job.panel(place) is not none })
    and (every member in set { may_lay_wall(job, member, job.walls[member], plan) })
    and may_lay_corners(job, set, plan)
}

fn leaf_for(plan: LeafPlan, wall: Int, at: Int) -> Leaf? { plan.get(Place { wall, at }) }

// Gives each panel of a wall's set a leaf, or none. A cut panel whose leaf changes is scrapped.
pub fn Job.lay_leaves(edit self, id: Int, plan: LeafPlan) {
  claim succeeds == may_lay(old self, id, plan)
  claim if fails { identical(self, old self) } else { effects.is_laid_as(self, id, plan) }
  claim if succeeds {
    effects.is_set_relaid(old self, self, id, has_remake(old self, id, plan))
  }

  claim changes_only_set(old self, self, id)
  claim if succeeds {
    every leaf: Leaf {
      @spent.has(leaf) == ((old @spent).has(leaf) or is_replaced(leaf, old self, id, plan))
    }
  }

  set = @set_of(id)
  is_all_here = plan.all((place, _) => set.has(place.wall) and @panel(place) is not none)
  if not (@walls.has(id) and is_all_here) { fail Refusal.gone }
  replaced = @replaced_leaves(id, plan)
  walls = @relaid_set(id, plan, not replaced.is_empty())
  proof new_corners_are_as_planned(self, id, plan, walls)
  corner.check_corners(set, walls, @flitches)
  spent = with_spent(@spent, replaced)
  proof a_new_run_is_matched(self, id, plan, walls)
  proof a_new_run_shares_no_leaf(self, id, plan, walls)
  proof a_new_run_is_sound(self, id, plan, walls, spent)
  proof a_new_run_keeps_faith(self, id, plan, walls, spent)
  @walls = walls
  @spent = spent
}

fn with_spent(spent: Set<Leaf>, leaves: [Leaf]) -> Set<Leaf> {
  claim every leaf: Leaf { result.has(leaf) == (spent.has(leaf) or leaves.has(leaf)) }

  var all = copy spent
  for lost in leaves { all.add(lost) }
  all
}

pub spec fn has_remake(job: Job, id: Int, plan: LeafPlan) -> Bool {
  opaque
  any leaf: Leaf { is_replaced(leaf, job, id, plan) }
}

// Whether this leaf is on a cut panel of the set that's to get another, or none.
pub spec fn is_replaced(leaf: Leaf, job: Job, id: Int, plan: LeafPlan) -> Bool {
  any member in job.set_of(id) { is_replaced_on(leaf, job, member, plan) }
}

spec fn is_replaced_on(leaf: Leaf, job: Job, id: Int, plan: LeafPlan) -> Bool {
  job.walls.has(id) and any at in 0..job.walls[id].panels.size {
    panel = job.walls[id].panels[at]
    panel.is_cut() and panel.leaf == leaf and leaf_for(plan, id, at) != leaf
  }
}

fn Job.replaced_on(self, id: Int, plan: LeafPlan) -> List<Leaf> {
  require @walls.has(id)
  claim every leaf: Leaf { result.has(leaf) == is_replaced_on(leaf, self, id, plan) }

  var replaced = List<Leaf>()
  for at, panel in @walls[id].panels {
    if panel.is_cut() and panel.leaf is some(leaf) and leaf_for(plan, id, at) != leaf {
      replaced.push(leaf)
    }
  }

  replaced
}

fn Job.replaced_leaves(self, id: Int, plan: LeafPlan) -> List<Leaf> {
  claim every leaf: Leaf { result.has(leaf) == is_replaced(leaf, self, id, plan) }
  claim result.is_empty() == not has_remake(self, id, plan)

  var replaced = List<Leaf>()
  set = @set_of(id)
  for done, member in set {
    // Without this, the proof needs a long search.
    invariant every leaf: Leaf {
      replaced.has(leaf) == any earlier in set[..done] { is_replaced_on(leaf, self, earlier, plan) }
    }

    replaced.append(@replaced_on(member, plan))
  }

  proof { unfold has_remake(self, id, plan) }
  replaced
}

// The job's walls, with these leaves on one set. Its corners are still to be checked.
fn Job.relaid_set(self, id: Int, plan: LeafPlan, set_has_remake: Bool) -> Map<Int, Wall> {
  proved require @walls.has(id) and set_has_remake == has_remake(self, id, plan)
  claim succeeds == every member in @set_of(id) { may_lay_wall(self, member, @walls[member], plan) }
  claim if succeeds { is_laid(self, id, plan, result) }

  var walls = copy @walls
  set = @set_of(id)
  for done, member in set {
    invariant every other: Int {
      set[..done].has(other) or walls.get(other) == @walls.get(other)
    }

    invariant every earlier in set[..done] {
      may_lay_wall(self, earlier, @walls[earlier], plan)
        and walls.has(earlier)
        and is_wall_laid(self, earlier, plan, set_has_remake, walls[earlier])
    }

    walls[member] = @relaid(member, plan, set_has_remake)
  }

  walls
}

// One wall of a set, with its share of the new leaves.
fn Job.relaid(self, id: Int, plan: LeafPlan, set_has_remake: Bool) -> Wall {
  require @walls.has(id)
  claim succeeds == may_lay_wall(self, id, @walls[id], plan)
  claim if succeeds { is_wall_laid(self, id, plan, set_has_remake, result) }

  var wall = copy @walls[id]
  leaves = List.filled_by(wall.panels.size, at => leaf_for(plan, id, at))
  prove every at in 0..leaves.size { leaves[at] == leaf_for(plan, id, at) }
  proof { unfold may_lay_wall(self, id, @walls[id], plan) }
  @check_leaves_are_free(id, wall, leaves)
  @check_leaves_match(leaves)
  wall.lay_leaves(leaves, @flitches, set_has_remake: set_has_remake)
  prove effects.has_its_share(wall, id, plan)
  prove has_close_neighbors(wall, @flitches)
  prove cuts_nothing(@walls[id], wall) and takes_only_its_own(self, id, @walls[id], wall)
  prove keeps_its_veneer(@walls[id], wall, @flitches, @flitches)
  proof { unfold is_wall_laid(self, id, plan, set_has_remake, wall) }
  wall
}

fn Job.check_leaves_are_free(self, id: Int, wall: Wall, leaves: [Leaf?]) {
  require leaves.size == wall.panels.size
  claim succeeds == every at in 0..leaves.size {
    if leaves[at] is some(leaf) { wall.panels[at].leaf == leaf or may_take(self, id, leaf) }
  }

  for at, wanted in leaves {
    leaf = wanted else continue
    if wall.panels[at].leaf == leaf or @is_free_for(id, leaf) { continue }
    fail if exists(leaf, @flitches) {
      Refusal.leaf_taken(leaf.number)
    } else {
      Refusal.no_such_leaf(leaf.number)
    }
  }
}

fn Job.check_leaves_match(self, leaves: [Leaf?]) {
  claim succeeds == every right in 0..leaves.size {
    (every left in 0..right { are_in_order(leaves[left], leaves[right]) })
      and (right == 0 or shows_no_jump(leaves[right - 1], leaves[right], @flitches))
  }

  is_ordered = every right in 0..leaves.size {
    every left in 0..right { are_in_order(leaves[left], leaves[right]) }
  }

  if not is_ordered { fail Refusal.out_of_order }
  is_close = every at in 1..leaves.size { are_close(leaves[at - 1], leaves[at], @flitches) }
  if not is_close { fail Refusal.too_far_apart }
}

// Writes off a damaged panel and its leaf. The panel then waits for another.
pub fn Job.scrap(edit self, id: Int, at: Int) {
  spec damaged = Place { wall: id, at }
  spec lost = (old self).panel(damaged)?.leaf
  claim succeeds == (lost is not none)
  claim if fails { identical(self, old self) } else { spends_just(old self, self, lost) }
  claim changes_only_set(old self, self, id)
  claim if succeeds {
    effects.is_set_relaid(old self, self, id, (old self).is_cut_at(damaged))
  }

  claim if succeeds { loses_just(old self, self, damaged) }

  panel = @panel(Place { wall: id, at }) else fail Refusal.gone
  leaf = panel.leaf else fail Refusal.no_leaf
  var plan = @current_plan(id)
  plan.swap_remove(Place { wall: id, at })
  proof a_leaf_may_be_taken_off(self, id, at, plan)
  @lay_leaves(id, plan)
  proof just_that_leaf_comes_off(old self, self, id, at, plan)
  if not @spent.has(leaf) { @discard(leaf) }
}

// The leaves that a wall's set has now.
fn Job.current_plan(self, id: Int) -> LeafPlan {
  claim every place: Place {
    result.get(place) == if @set_of(id).has(place.wall) { @panel(place)?.leaf } else { none }
  }

  var plan = LeafPlan()
  places = @places(id)
  for done, next in places {
    invariant every place: Place {
      plan.get(place) == if places[..done].has(place) { @panel(place)?.leaf } else { none }
    }

    if @panel(next)?.leaf is some(leaf) { plan[next] = leaf }
  }

  plan
}
