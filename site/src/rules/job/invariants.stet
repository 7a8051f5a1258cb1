// What the claims on `Job` mean: first those about any one job, and then those about a change from
// one to the next. The lemmas at the end say the same from the shop's side.
part of job

spec fn share_no_leaf(a: Wall, b: Wall) -> Bool {
  every panel in a.panels {
    if panel.leaf is some(leaf) { not b.has_leaf(leaf) }
  }
}

// The code shares the next four with the claims on `Job`, so one slip would change both. That's why
// each has a claim of its own.
fn has_sound_leaves(wall: Wall, flitches: Map<Int, Flitch>, spent: Set<Leaf>) -> Bool {
  claim result == every panel in wall.panels {
    if panel.leaf is some(leaf) { was_sliced(leaf, flitches) and not spent.has(leaf) }
  }

  wall.panels.all(panel => {
    leaf = panel.leaf else return true
    exists(leaf, flitches) and not spent.has(leaf)
  })
}

fn has_close_neighbors(wall: Wall, flitches: Map<Int, Flitch>) -> Bool {
  claim result == every right in 1..wall.panels.size {
    shows_no_jump(wall.panels[right - 1].leaf, wall.panels[right].leaf, flitches)
  }

  every at in 1..wall.panels.size {
    are_close(wall.panels[at - 1].leaf, wall.panels[at].leaf, flitches)
  }
}

fn exists(leaf: Leaf, flitches: Map<Int, Flitch>) -> Bool {
  claim result == was_sliced(leaf, flitches)

  flitches.get(leaf.flitch) is some(flitch) and 1 <= leaf.number <= flitch.leaf_count
}

pub fn are_close(left: Leaf?, right: Leaf?, flitches: Map<Int, Flitch>) -> Bool {
  claim result == shows_no_jump(left, right, flitches)

  (some(a), some(b)) = (left, right) else return true
  flitches.get(a.flitch) is some(flitch) and i128(b.number) - i128(a.number) <= flitch.max_skip + 1
}

spec fn was_sliced(leaf: Leaf, flitches: Map<Int, Flitch>) -> Bool {
  sliced_before = leaf.number - 1
  flitches.has(leaf.flitch) and 0 <= sliced_before < flitches[leaf.flitch].leaf_count
}

pub spec fn shows_no_jump(left: Leaf?, right: Leaf?, flitches: Map<Int, Flitch>) -> Bool {
  if left is some(a) and right is some(b) {
    skipped = b.number - a.number - 1
    flitches.has(a.flitch) and skipped <= flitches[a.flitch].max_skip
  }
}

// A leaf that has been cut stays on that very panel until it's spent, and then it stays spent.
spec fn never_reuses_a_leaf(before: Job, after: Job) -> Bool {
  (every leaf in before.spent { after.spent.has(leaf) }) and every id, wall in before.walls {
    every at in 0..wall.panels.size {
      if wall.panels[at].is_cut() and wall.panels[at].leaf is some(leaf) {
        after.spent.has(leaf)
          or (after.walls.get(id) is some(now)
            and at < now.panels.size
            and now.panels[at].is_cut()
            and now.panels[at].leaf == leaf)
      }
    }
  }
}

spec fn never_cuts_early(before: Job, after: Job) -> Bool {
  every id, wall in after.walls {
    match before.walls.get(id) {
      some(earlier) => cuts_only_when_cleared(earlier, wall)
      none => every panel in wall.panels { panel.stage == :drawn }
    }
  }
}

// Filling a gap anywhere in a set may shift its other leaves, which is only free while they're
// uncut.
spec fn never_cuts_beside_a_gap(before: Job, after: Job) -> Bool {
  every id, wall in after.walls {
    every at in 0..wall.panels.size {
      was_cut = before.walls.get(id)?.panels.get(at) is some(was) and was.is_cut()
      if wall.panels[at].is_cut() and not was_cut { set_has_every_leaf(before, id) }
    }
  }
}

// A wall is cut facing the way that it was shown, and stays so while it has a cut panel.
pub spec fn never_turns_a_cut_panel(before: Job, after: Job) -> Bool {
  every id, wall in after.walls {
    if wall.has_cut_panel() { starts_turned(after, id) == starts_turned(before, id) }
  }
}

// A wall that moves to a flitch of another veneer is all in Drawn. Giving up its leaves first is no
// way around that, since a wall without any keeps the veneer that it had, or its lack of one.
spec fn never_swaps_an_approved_veneer(before: Job, after: Job) -> Bool {
  every id, wall in after.walls {
    if before.walls.get(id) is some(earlier) {
      keeps_its_veneer(earlier, wall, before.flitches, after.flitches)
    }
  }
}

spec fn keeps_its_veneer(
  earlier: Wall,
  wall: Wall,
  before: Map<Int, Flitch>,
  after: Map<Int, Flitch>,
) -> Bool {
  approved = earlier.veneer(before)
  wall.veneer(after) == approved
    or (wall.flitch_id() is some(log)
      and (approved is none
        or earlier.flitch_id() == log
        or every panel in wall.panels { panel.stage == :drawn }))
}

// A wall's id is in its panels' marks, and a flitch's is in the record of its spent leaves.
spec fn never_reuses_an_id(before: Job, after: Job) -> Bool {
  after.next_wall >= before.next_wall
    and after.next_flitch >= before.next_flitch
    and (every id, _ in after.walls { before.walls.has(id) or id >= before.next_wall })
    and every id, _ in after.flitches { before.flitches.has(id) or id >= before.next_flitch }
}

// The shop knows a leaf by its flitch's name and its number, so two flitches of one name would send
// it to the same leaf twice. This is about changes, so that a job that has such a pair still opens.
spec fn never_repeats_a_log(before: Job, after: Job) -> Bool {
  every a: Int {
    every b: Int {
      if a != b and share_a_name(after, a, b) { share_a_name(before, a, b) }
    }
  }
}

spec fn share_a_name(job: Job, a: Int, b: Int) -> Bool {
  job.flitches.get(a) is some(one)
    and job.flitches.get(b) is some(other)
    and is_same_name(one.name, other.name)
}

spec fn is_same_name(a: Str, b: Str) -> Bool { unicode.name_key(a) == unicode.name_key(b) }

// A change either stays within one set, or does nothing to any wall but join or part one corner.
spec fn changes_one_set_at_most(before: Job, after: Job) -> Bool {
  if identical(after.joins, before.joins) {
    every a: Int {
      every b: Int {
        before.joins.set_of(a).has(b)
          or after.walls.get(a) == before.walls.get(a)
          or after.walls.get(b) == before.walls.get(b)
      }
    }
  } else {
    identical(after.walls, before.walls) and any left: Int {
      any right: Int {
        is_linked(before.joins, after.joins, left, right)
          or is_linked(after.joins, before.joins, left, right)
      }
    }
  }
}

// What every change has to keep to, even one that's made of several methods.
pub spec fn may_follow(before: Job, after: Job) -> Bool {
  never_reuses_a_leaf(before, after)
    and never_cuts_early(before, after)
    and never_cuts_beside_a_gap(before, after)
    and never_turns_a_cut_panel(before, after)
    and never_swaps_an_approved_veneer(before, after)
    and never_reuses_an_id(before, after)
    and never_repeats_a_log(before, after)
    and changes_one_set_at_most(before, after)
}

// The shop never goes to veneer a panel and finds that its leaf is missing, spent or on another.
pub proof fn each_panel_has_its_leaf_to_itself(job: Job, id: Int, at: Int) {
  require job.walls.has(id) and 0 <= at < job.walls[id].panels.size

  claim if job.walls[id].panels[at].leaf is some(leaf) {
    was_sliced(leaf, job.flitches)
      and not job.spent.has(leaf)
      and every other_id, other in job.walls {
        every other_at in 0..other.panels.size {
          if other.panels[other_at].leaf == leaf { other_id == id and other_at == at }
        }
      }
  }
}

// Nobody who looks around a corner sees the grain jump, run backward or change to another log.
pub proof fn no_corner_shows(job: Job, left: Int, right: Int) {
  require job.walls.has(left) and job.walls.has(right) and job.joins.right_of(left) == right

  claim if job.walls[left].panels.last()?.leaf is some(a)
      and job.walls[right].panels.first()?.leaf is some(b) {
    a.flitch == b.flitch
      and job.flitches.get(a.flitch) is some(flitch)
      and a.number < b.number <= a.number + flitch.max_skip + 1
  }

  corner.each_set_is_matched(job.joins, job.walls, job.flitches, left)
  prove precedes(job.walls[left], job.walls[right])
}

// No panel is left behind by its set, to come out of finishing in another shade.
pub proof fn no_panel_is_finished_apart(job: Job, one: Place, other: Place) {
  require job.joins.set_of(one.wall).has(other.wall)

  claim if job.panel(one) is some(a) and job.panel(other) is some(b) {
    (a.stage is :finished | :installed) == (b.stage is :finished | :installed)
  }

  if job.walls.has(one.wall) {
    corner.each_set_is_matched(job.joins, job.walls, job.flitches, one.wall)
  }
}
