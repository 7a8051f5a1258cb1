// A job is its walls and the veneer that they share. The rules that span walls are kept here.
import json { Json }
import unicode
import ./book_match { keeps_what_faces_go_by, starts_turned, stays_as_cut }
import ./corner {
  are_all_walls, are_matched, check_corner, comes_before, has_close_corners, has_same_leaves,
  is_matched, meets_closely, precedes,
}
import ./drawing { Drawing }
import ./effects {
  changes_only_flitch, changes_only_set, changes_only_wall, loses_just, spends_just, spends_nothing,
}
import ./flitch { Flitch }
import ./joins { Joins, is_linked, may_link }
import ./panel { Facing, Leaf, Length, Panel, Place, Stage }
import ./refusal { Refusal }
import ./wall { Wall, are_in_order, cuts_only_when_cleared, may_move, may_redraw }

part proofs/moving
part proofs/refacing

// `spent` has the leaves that are gone for good, because they were flawed or their panel was
// scrapped. An id is never given out twice.
pub type Job {
  pub readonly name: Text,
  pub readonly walls: Map<Int, Wall> = Map(),
  pub readonly flitches: Map<Int, Flitch> = Map(),
  pub readonly spent: Set<Leaf> = Set(),
  pub readonly joins: Joins = Joins(),
  next_wall: Size = 0,
  next_flitch: Size = 0,
}
  claim every id, _ in @walls { 0 <= id < @next_wall }
  claim every id, _ in @flitches { 0 <= id < @next_flitch }
  // No two walls share a leaf.
  // allow(slow-guard): A job has some tens of walls at most.
  claim every i, a in @walls {
    every j, b in @walls { i == j or share_no_leaf(a, b) }
  }
  // allow(slow-guard): It looks at each panel once.
  claim every _, wall in @walls { has_sound_leaves(wall, @flitches, @spent) }
  // Neighbors are never further apart in their log than its figure allows.
  claim every _, wall in @walls { has_close_neighbors(wall, @flitches) }
  // Around its corners too, a set's leaves are in order and close, and it's finished together.
  // allow(slow-guard): A set's leaves fit in one flitch.
  claim are_matched(@joins, @walls, @flitches)
  claim every method { never_reuses_a_leaf(old self, self) }
  claim every method { never_cuts_early(old self, self) }
  claim every method { never_cuts_beside_a_gap(old self, self) }
  claim every method { never_turns_a_cut_panel(old self, self) }
  claim every method { never_swaps_an_approved_veneer(old self, self) }
  claim every method { never_reuses_an_id(old self, self) }
  claim every method { never_repeats_a_log(old self, self) }
  claim every method { changes_one_set_at_most(old self, self) }
  // Only these can turn a panel over, so only they have to be warned of.
  claim every method except [redraw, join, part, reface, scrap] {
    keeps_what_faces_go_by(old self, self)
  }
  // Each of these three claims just which leaves it spends.
  claim every method except [discard, reface, scrap] { spends_nothing(old self, self) }

pub Job is Json

spec fn share_no_leaf(a: Wall, b: Wall) -> Bool {
  every panel in a.panels {
    if panel.leaf is some(leaf) { not b.has_leaf(leaf) }
  }
}

// The code shares the next four with the claims above, so one slip would change both. That's why
// each has a claim of its own.
fn has_sound_leaves(wall: Wall, flitches: Map<Int, Flitch>, spent: Set<Leaf>) -> Bool {
  claim result == every panel in wall.panels {
    if panel.leaf is some(leaf) { was_sliced(leaf, flitches) and not spent.has(leaf) }
  }

  wall.panels.all(panel => {
    leaf = panel.leaf else return true
    exists(leaf, flitches) and not spent.has(leaf)
  })
}

fn has_close_neighbors(wall: Wall, flitches: Map<Int, Flitch>) -> Bool {
  claim result == every right in 1..wall.panels.size {
    shows_no_jump(wall.panels[right - 1].leaf, wall.panels[right].leaf, flitches)
  }

  every at in 1..wall.panels.size {
    are_close(wall.panels[at - 1].leaf, wall.panels[at].leaf, flitches)
  }
}

fn exists(leaf: Leaf, flitches: Map<Int, Flitch>) -> Bool {
  claim result == was_sliced(leaf, flitches)

  flitches.get(leaf.flitch) is some(flitch) and 1 <= leaf.number <= flitch.leaf_count
}

pub fn are_close(left: Leaf?, right: Leaf?, flitches: Map<Int, Flitch>) -> Bool {
  claim result == shows_no_jump(left, right, flitches)

  (some(a), some(b)) = (left, right) else return true
  flitches.get(a.flitch) is some(flitch) and i128(b.number) - i128(a.number) <= flitch.max_skip + 1
}

spec fn was_sliced(leaf: Leaf, flitches: Map<Int, Flitch>) -> Bool {
  sliced_before = leaf.number - 1
  flitches.has(leaf.flitch) and 0 <= sliced_before < flitches[leaf.flitch].leaf_count
}

pub spec fn shows_no_jump(left: Leaf?, right: Leaf?, flitches: Map<Int, Flitch>) -> Bool {
  if left is some(a) and right is some(b) {
    skipped = b.number - a.number - 1
    flitches.has(a.flitch) and skipped <= flitches[a.flitch].max_skip
  }
}

spec fn is_in_stack(job: Job, leaf: Leaf) -> Bool {
  was_sliced(leaf, job.flitches)
    and not job.spent.has(leaf)
    and every _, wall in job.walls { not wall.has_leaf(leaf) }
}

// A leaf that has been cut stays on that very panel until it's spent, and then it stays spent.
spec fn never_reuses_a_leaf(before: Job, after: Job) -> Bool {
  (every leaf in before.spent { after.spent.has(leaf) }) and every id, wall in before.walls {
    every at in 0..wall.panels.size {
      if wall.panels[at].is_cut() and wall.panels[at].leaf is some(leaf) {
        after.spent.has(leaf)
          or (after.walls.get(id) is some(now)
            and at < now.panels.size
            and now.panels[at].is_cut()
            and now.panels[at].leaf == leaf)
      }
    }
  }
}

spec fn never_cuts_early(before: Job, after: Job) -> Bool {
  every id, wall in after.walls {
    match before.walls.get(id) {
      some(earlier) => cuts_only_when_cleared(earlier, wall)
      none => every panel in wall.panels { panel.stage == :drawn }
    }
  }
}

// Filling a gap anywhere in a set may shift its other leaves, which is only free while they're
// uncut.
spec fn never_cuts_beside_a_gap(before: Job, after: Job) -> Bool {
  every id, wall in after.walls {
    every at in 0..wall.panels.size {
      was_cut = before.walls.get(id)?.panels.get(at) is some(was) and was.is_cut()
      if wall.panels[at].is_cut() and not was_cut { is_set_faced(before, id) }
    }
  }
}

// A wall is cut facing the way that it was shown, and stays so while it has a cut panel.
pub spec fn never_turns_a_cut_panel(before: Job, after: Job) -> Bool {
  every id, wall in after.walls {
    if wall.has_cut_panel() { starts_turned(after, id) == starts_turned(before, id) }
  }
}

// A wall that moves to a flitch of another veneer is all in Drawn. Giving up its leaves first is no
// way around that, since a wall without any keeps the veneer that it had, or its lack of one.
spec fn never_swaps_an_approved_veneer(before: Job, after: Job) -> Bool {
  every id, wall in after.walls {
    if before.walls.get(id) is some(earlier) {
      keeps_its_veneer(earlier, wall, before.flitches, after.flitches)
    }
  }
}

spec fn keeps_its_veneer(
  earlier: Wall,
  wall: Wall,
  before: Map<Int, Flitch>,
  after: Map<Int, Flitch>,
) -> Bool {
  approved = earlier.veneer(before)
  wall.veneer(after) == approved
    or (wall.flitch_id() is some(log)
      and (approved is none
        or earlier.flitch_id() == log
        or every panel in wall.panels { panel.stage == :drawn }))
}

// A wall's id is in its panels' marks, and a flitch's is in the record of its spent leaves.
spec fn never_reuses_an_id(before: Job, after: Job) -> Bool {
  after.next_wall >= before.next_wall
    and after.next_flitch >= before.next_flitch
    and (every id, _ in after.walls { before.walls.has(id) or id >= before.next_wall })
    and every id, _ in after.flitches { before.flitches.has(id) or id >= before.next_flitch }
}

// The shop knows a leaf by its flitch's name and its number, so two flitches of one name would send
// it to the same leaf twice. This is about changes, so that a job that has such a pair still opens.
spec fn never_repeats_a_log(before: Job, after: Job) -> Bool {
  every a: Int {
    every b: Int {
      if a != b and share_a_name(after, a, b) { share_a_name(before, a, b) }
    }
  }
}

spec fn share_a_name(job: Job, a: Int, b: Int) -> Bool {
  job.flitches.get(a) is some(one)
    and job.flitches.get(b) is some(other)
    and is_same_name(one.name, other.name)
}

spec fn is_same_name(a: Str, b: Str) -> Bool { unicode.name_key(a) == unicode.name_key(b) }

// A change either stays within one set, or does nothing to any wall but join or part one corner.
spec fn changes_one_set_at_most(before: Job, after: Job) -> Bool {
  if identical(after.joins, before.joins) {
    every a: Int {
      every b: Int {
        before.joins.set_of(a).has(b)
          or after.walls.get(a) == before.walls.get(a)
          or after.walls.get(b) == before.walls.get(b)
      }
    }
  } else {
    identical(after.walls, before.walls) and any left: Int {
      any right: Int {
        is_linked(before.joins, after.joins, left, right)
          or is_linked(after.joins, before.joins, left, right)
      }
    }
  }
}

// What every change has to keep to, even one that's made of several methods.
pub spec fn may_follow(before: Job, after: Job) -> Bool {
  never_reuses_a_leaf(before, after)
    and never_cuts_early(before, after)
    and never_cuts_beside_a_gap(before, after)
    and never_turns_a_cut_panel(before, after)
    and never_swaps_an_approved_veneer(before, after)
    and never_reuses_an_id(before, after)
    and never_repeats_a_log(before, after)
    and changes_one_set_at_most(before, after)
}

// The shop never goes to face a panel and finds that its leaf is missing, spent or on another.
pub proof fn each_panel_has_its_leaf_to_itself(job: Job, id: Int, at: Int) {
  require job.walls.has(id) and 0 <= at < job.walls[id].panels.size

  claim if job.walls[id].panels[at].leaf is some(leaf) {
    was_sliced(leaf, job.flitches)
      and not job.spent.has(leaf)
      and every other_id, other in job.walls {
        every other_at in 0..other.panels.size {
          if other.panels[other_at].leaf == leaf { other_id == id and other_at == at }
        }
      }
  }
}

// Nobody who looks around a corner sees the grain jump, run backward or change to another log.
pub proof fn no_corner_shows(job: Job, left: Int, right: Int) {
  require job.walls.has(left) and job.walls.has(right) and job.joins.right_of(left) == right

  claim if job.walls[left].panels.last()?.leaf is some(a)
      and job.walls[right].panels.first()?.leaf is some(b) {
    a.flitch == b.flitch
      and job.flitches.get(a.flitch) is some(flitch)
      and a.number < b.number <= a.number + flitch.max_skip + 1
  }

  corner.each_set_is_matched(job.joins, job.walls, job.flitches, left)
  prove precedes(job.walls[left], job.walls[right])
}

// No panel is left behind by its set, to come out of finishing in another shade.
pub proof fn no_panel_is_finished_apart(job: Job, one: Place, other: Place) {
  require job.joins.set_of(one.wall).has(other.wall)

  claim if job.panel(one) is some(a) and job.panel(other) is some(b) {
    (a.stage is :finished | :installed) == (b.stage is :finished | :installed)
  }

  if job.walls.has(one.wall) {
    corner.each_set_is_matched(job.joins, job.walls, job.flitches, one.wall)
  }
}

pub fn Job.new(name: Str) -> Job { Job { name } }

pub fn Job.rename(edit self, name: Str) {
  claim @name == name and identical(self, Job { ..old self, name: @name })

  @name = name
}

pub fn Job.add_wall(edit self, name: Str, drawing: Drawing) -> Int {
  claim not (old @walls).has(result) and @walls.get(result) == Wall(name, drawing)
  claim changes_only_wall(old self, self, result)

  @walls[@next_wall] = Wall(name, drawing)
  @next_wall += 1
  proof corner.a_new_wall_keeps_the_match(@joins, @next_wall - 1, old @walls, @walls, @flitches)
  @next_wall - 1
}

pub fn Job.remove_wall(edit self, id: Int) {
  claim succeeds
    == ((old @walls).get(id) is some(was)
      and (old @joins).set_of(id).size == 1
      and every panel in was.panels { not panel.is_cut() })
  claim if fails { identical(self, old self) } else { not @walls.has(id) }
  claim changes_only_wall(old self, self, id)

  wall = @walls.get(id) else fail Refusal.gone
  if wall.panels.find_where(panel => panel.is_cut()) is some(at) { fail Refusal.already_cut(at) }
  if @joins.set_of(id).size > 1 { fail Refusal.wall_joined }
  @walls.retain((other, _) => other != id)
  proof corner.other_sets_stay_matched(@joins, id, old @walls, @walls, @flitches)
}

// Any two sets may be joined that aren't finished, if their leaves would make one run.
spec fn may_join(job: Job, left: Int, right: Int) -> Bool {
  job.walls.has(left)
    and job.walls.has(right)
    and may_link(job.joins, left, right)
    and meets_closely(job.walls[left], job.walls[right], job.flitches)
    and is_unfinished(job, left)
    and is_unfinished(job, right)
    and every a in job.set_of(left) {
      every b in job.set_of(right) { precedes(job.walls[a], job.walls[b]) }
    }
}

spec fn is_unfinished(job: Job, id: Int) -> Bool {
  every member in job.set_of(id) {
    every panel in job.walls[member].panels { not panel.is_finished() }
  }
}

// Joins one wall's right end to another's left end, which makes one set of their two.
pub fn Job.join(edit self, left: Int, right: Int) {
  claim succeeds == may_join(old self, left, right)
  claim if fails { identical(self, old self) } else { is_linked(old @joins, @joins, left, right) }
  claim effects.changes_only_joins(old self, self)

  before = @walls.get(left) else fail Refusal.gone
  after = @walls.get(right) else fail Refusal.gone
  var joins = copy @joins
  joins.link(left, right)
  proof corner.each_set_is_matched(@joins, @walls, @flitches, left)
  proof corner.each_set_is_matched(@joins, @walls, @flitches, right)
  if before.leftmost().is_finished() { fail Refusal.wall_finished(left) }
  if after.leftmost().is_finished() { fail Refusal.wall_finished(right) }
  (lefts, rights) = (@set_of(left), @set_of(right))
  if not lefts.all(a => rights.all(b => comes_before(@walls[a], @walls[b]))) {
    is_one_log = @flitch_id_of_set(left) == @flitch_id_of_set(right)
    fail if is_one_log { Refusal.out_of_order } else { Refusal.two_flitches }
  }

  check_corner(before, after, @flitches)
  proof corner.a_corner_changes_no_other_set(@joins, joins, left, right)
  proof corner.two_sets_make_one(lefts, rights, @walls, @flitches)
  @joins = joins
}

pub fn Job.part(edit self, left: Int, right: Int) {
  claim succeeds == ((old @joins).right_of(left) == right)
  claim if fails { identical(self, old self) } else { is_linked(@joins, old @joins, left, right) }
  claim effects.changes_only_joins(old self, self)

  @joins.unlink(left, right)
  proof corner.a_corner_changes_no_other_set(@joins, old @joins, left, right)
  proof corner.one_set_makes_two(
    @joins.set_of(left),
    @joins.set_of(right),
    (old @joins).set_of(left),
    @walls,
    @flitches,
  )
}

// The walls of this wall's set, from left to right. There are none if it has gone.
pub fn Job.set_of(self, id: Int) -> List<Int> {
  claim are_all_walls(result, @walls)
  claim if @walls.has(id) { result == @joins.set_of(id) } else { result.is_empty() }

  if @walls.has(id) { @joins.set_of(id) } else { [] }
}

// The places of a set's panels, from left to right.
pub fn Job.places(self, id: Int) -> List<Place> {
  claim every place: Place {
    result.has(place) == (@set_of(id).has(place.wall) and @panel(place) is not none)
  }

  set = @set_of(id)
  var places = List<Place>()
  for done, wall in set {
    invariant every place: Place {
      places.has(place) == (set[..done].has(place.wall) and @panel(place) is not none)
    }

    for at in 0..@walls[wall].panels.size {
      invariant every place: Place {
        places.has(place)
          == ((set[..done].has(place.wall) and @panel(place) is not none)
            or (place.wall == wall and 0 <= place.at < at))
      }

      places.push(Place { wall, at })
    }
  }

  places
}

pub fn Job.flitch_id_of_set(self, id: Int) -> Int? {
  @set_of(id).filter_map(member => @walls[member].flitch_id()).first()
}

// Whether the wall's corner would still match, if it had this many panels.
spec fn may_end_after(job: Job, id: Int, count: Int) -> Bool {
  if job.joins.right_of(id) is some(next) {
    last = job.walls.get(id)?.panels.get(count - 1)?.leaf
    shows_no_jump(last, job.walls.get(next)?.leftmost().leaf, job.flitches)
  }
}

pub fn Job.redraw(edit self, id: Int, name: Str, drawing: Drawing) {
  claim succeeds
    == ((old @walls).get(id) is some(was)
      and may_redraw(was, drawing)
      and may_end_after(old self, id, drawing.widths.size))
  claim if fails { identical(self, old self) }
  claim if succeeds {
    effects.is_redrawn((old @walls)[id], @walls[id], name, drawing)
  }

  claim changes_only_wall(old self, self, id)

  var wall = copy (@walls.get(id) else fail Refusal.gone)
  had = wall.veneer(@flitches)
  wall.redraw(name, drawing)
  proof corner.each_set_is_matched(@joins, @walls, @flitches, id)
  if @joins.right_of(id) is some(next) { check_corner(wall, @walls[next], @flitches) }

  // The panels that were removed may have had the last of its leaves.
  wall.remember(had)
  @walls[id] = wall
  proof corner.a_redraw_keeps_the_match(@joins, id, old @walls, @walls, @flitches)
}

pub fn Job.measure(edit self, id: Int, width: Length) {
  claim succeeds == (old @walls).has(id)
  claim if fails { identical(self, old self) }
  claim if succeeds { effects.is_measured((old @walls)[id], @walls[id], width) }
  claim changes_only_wall(old self, self, id)

  edit wall = @walls.get(id) else fail Refusal.gone
  wall.measure(width)
  proof corner.one_walls_cards_keep_the_match(@joins, id, old @walls, @walls, @flitches)
}

pub spec fn is_set_faced(job: Job, id: Int) -> Bool {
  every member in job.joins.set_of(id) {
    job.walls.get(member) is some(wall) and every panel in wall.panels { panel.leaf is not none }
  }
}

spec fn is_set_cut(job: Job, id: Int) -> Bool {
  every member in job.joins.set_of(id) {
    job.walls.get(member) is some(wall) and every panel in wall.panels { panel.is_cut() }
  }
}

// A card needs what its own wall asks for. Its set only has a say at the saw and in finishing.
pub spec fn may_move_in_set(job: Job, id: Int, at: Int, to: Stage) -> Bool {
  job.walls.get(id) is some(wall) and may_move(wall, at, to) and match (wall.panels[at].stage, to) {
    (:measured, :cut) => is_set_faced(job, id)
    (:cut, :finished) => is_set_cut(job, id)
    else => true
  }
}

// Why this panel can't move to that stage, or none if it can.
pub fn Job.hold(self, id: Int, at: Int, to: Stage) -> Refusal? {
  claim (result is none) == may_move_in_set(self, id, at, to)

  wall = @walls.get(id) else return :gone
  panel = wall.panels.get(at) else return :gone
  match (panel.stage, to) {
    (:measured, :cut) if panel.leaf is not none and not @is_faced(id) => :run_incomplete
    (:cut, :finished) if not @is_all_cut(id) => :set_not_cut
    else => wall.hold(at, to)
  }
}

fn Job.is_faced(self, id: Int) -> Bool {
  @set_of(id).all(member => @walls[member].panels.all(panel => panel.leaf is not none))
}

fn Job.is_all_cut(self, id: Int) -> Bool {
  @set_of(id).all(member => @walls[member].panels.all(panel => panel.is_cut()))
}

// A panel that enters finishing takes its whole set along.
pub fn Job.move(edit self, id: Int, at: Int, to: Stage) {
  claim succeeds == may_move_in_set(old self, id, at, to)
  claim if fails { identical(self, old self) }
  claim if succeeds { effects.is_moved((old @walls)[id], @walls[id], at, to) }
  claim if succeeds { effects.brings_its_set_along(old self, self, id, at, to) }
  claim changes_only_set(old self, self, id)

  if @hold(id, at, to) is some(refusal) { fail refusal }
  proof corner.each_set_is_matched(@joins, @walls, @flitches, id)
  if to == :finished and @walls[id].panels[at].stage == :cut {
    finish(edit @walls, @set_of(id))
    prove every member in @joins.set_of(id) {
      @walls.has(member) and @walls[member].panels[0].is_finished()
    }

    proof corner.moving_cards_keeps_the_match(@joins, id, old @walls, @walls, @flitches)
    prove every other, wall in @walls { stays_as_cut((old @walls)[other], wall) }
  } else {
    is_turned = starts_turned(self, id)
    @walls[id].move(at, to, starts_turned: is_turned)
    proof a_move_keeps_the_leaves((old @walls)[id], @walls[id], at, to)
    proof corner.one_walls_cards_keep_the_match(@joins, id, old @walls, @walls, @flitches)
  }

  proof moving_cards_keeps_the_leaves(old self, @walls)
}

fn finish(edit walls: Map<Int, Wall>, set: [Int]) {
  proved require joins.has_no_repeats(set)
  proved require every id in set {
    walls.has(id) and every panel in walls[id].panels { panel.stage == :cut }
  }

  claim succeeds
  claim every id in set {
    walls.has(id) and (old walls).has(id) and is_just_finished((old walls)[id], walls[id])
  }

  claim every id: Int { set.has(id) or walls.get(id) == (old walls).get(id) }

  for done, id in set {
    invariant every other: Int {
      set[..done].has(other) or walls.get(other) == (old walls).get(other)
    }

    walls[id].move(0, :finished)
    prove is_just_finished((old walls)[id], walls[id])
  }
}

fn Job.has_flitch_named(self, name: Str) -> Bool {
  claim result == any _, flitch in @flitches { is_same_name(flitch.name, name) }

  @flitches.any((_, flitch) => unicode.name_key(flitch.name) == unicode.name_key(name))
}

pub fn Job.add_flitch(edit self, take flitch: Flitch) -> Int {
  claim fails == old @has_flitch_named(flitch.name)
  claim if fails { identical(self, old self) }
  claim if succeeds {
    not (old @flitches).has(result) and @flitches.get(result) == flitch
  }

  claim if succeeds { changes_only_flitch(old self, self, result) }

  if @has_flitch_named(flitch.name) { fail Refusal.name_taken }
  @flitches[@next_flitch] = flitch
  @next_flitch += 1
  proof corner.close_corners_keep_the_match(@joins, @walls, old @flitches, @flitches)
  @next_flitch - 1
}

spec fn would_survive(wall: Wall, flitch_id: Int, details: Flitch?) -> Bool {
  every at in 0..wall.panels.size {
    if wall.panels[at].leaf is some(leaf) and leaf.flitch == flitch_id {
      details is some(flitch)
        and leaf.number <= flitch.leaf_count
        and if at > 0 and wall.panels[at - 1].leaf is some(left) {
          leaf.number - left.number - 1 <= flitch.max_skip
        }
    }
  }
}

spec fn corners_would_survive(job: Job, flitch_id: Int, details: Flitch) -> Bool {
  every chain in job.joins.chains {
    every at in 1..chain.size {
      if job.walls.get(chain[at - 1])?.rightmost().leaf is some(left)
          and job.walls.get(chain[at])?.leftmost().leaf is some(right)
          and left.flitch == flitch_id {
        right.number - left.number - 1 <= details.max_skip
      }
    }
  }
}

// Replaces a flitch's details, or removes it if there are none, as long as no set's run suffers.
pub fn Job.revise_flitch(edit self, id: Int, details: Flitch?) {
  claim succeeds
    == ((old @flitches).get(id) is some(was)
      and (if details is some(new) {
        (is_same_name(was.name, new.name) or not (old self).has_flitch_named(new.name))
          and corners_would_survive(old self, id, new)
      })
      and every _, wall in old @walls { would_survive(wall, id, details) })
  claim if fails { identical(self, old self) } else { @flitches.get(id) == details }
  claim changes_only_flitch(old self, self, id)

  current = @flitches.get(id) else fail Refusal.gone
  if details is some(wanted) and unicode.name_key(wanted.name) != unicode.name_key(current.name) {
    if @has_flitch_named(wanted.name) { fail Refusal.name_taken }
  }

  var flitches = copy @flitches
  match details {
    some(flitch) => flitches[id] = flitch
    none => flitches.retain((other, _) => other != id)
  }

  prove every _, wall in @walls {
    if would_survive(wall, id, details) { has_sound_leaves(wall, flitches, @spent) }
  }

  prove every _, wall in @walls {
    if would_survive(wall, id, details) { has_close_neighbors(wall, flitches) }
  }

  is_harmless = @walls.all((_, wall) => {
    has_sound_leaves(wall, flitches, @spent) and has_close_neighbors(wall, flitches)
  })

  proof corner.close_corners_keep_the_match(@joins, @walls, @flitches, flitches)
  are_corners_close = @joins.chains.all(chain => has_close_corners(chain, @walls, flitches))
  if not (is_harmless and are_corners_close) { fail Refusal.flitch_in_use }
  @flitches = flitches
}

pub fn Job.panel(self, place: Place) -> Panel? { @walls.get(place.wall)?.panels.get(place.at) }

pub fn Job.is_cut_at(self, place: Place) -> Bool { @panel(place) is some(panel) and panel.is_cut() }

pub fn Job.flitch_of(self, wall: Wall) -> Flitch? { @flitches.get(try wall.flitch_id()) }

pub fn Job.is_spare(self, leaf: Leaf) -> Bool {
  claim result == is_in_stack(self, leaf)

  exists(leaf, @flitches)
    and not @spent.has(leaf)
    and not @walls.any((_, wall) => wall.has_leaf(leaf))
}

// A set may take any spare leaf, and may shuffle those of its own that it hasn't cut yet.
pub fn Job.is_free_for(self, id: Int, leaf: Leaf) -> Bool {
  claim result == may_take(self, id, leaf)

  @is_spare(leaf) or @set_of(id).any(member => {
    @walls[member].has_leaf(leaf) and not @walls[member].has_cut(leaf)
  })
}

// Throws away a spare leaf that's split or stained.
pub fn Job.discard(edit self, leaf: Leaf) {
  claim succeeds == is_in_stack(old self, leaf)
  claim if fails { identical(self, old self) } else { spends_just(old self, self, leaf) }
  claim @name == old @name and identical(@walls, old @walls) and identical(@flitches, old @flitches)
  claim identical(@joins, old @joins)

  if not @is_spare(leaf) { fail Refusal.leaf_taken(leaf.number) }
  @spent.add(leaf)
}

spec fn may_take(job: Job, id: Int, leaf: Leaf) -> Bool {
  is_in_stack(job, leaf) or any member in job.set_of(id) {
    any panel in job.walls[member].panels { panel.leaf == leaf and not panel.is_cut() }
  }
}

// A panel may keep its leaf, take a spare, or take one from an uncut panel of its own set.
spec fn may_reface_wall(job: Job, id: Int, wall: Wall, facing: Facing) -> Bool {
  opaque
  every at in 0..wall.panels.size {
    wanted = leaf_for(facing, id, at)
    (every left in 0..at { are_in_order(leaf_for(facing, id, left), wanted) })
      and (at == 0 or shows_no_jump(leaf_for(facing, id, at - 1), wanted, job.flitches))
      and if wanted is some(leaf) { wall.panels[at].leaf == leaf or may_take(job, id, leaf) }
  }
}

// The two panels at a corner are neighbors like any others.
spec fn may_reface_corners(job: Job, set: [Int], facing: Facing) -> Bool {
  (every right in 0..set.size {
    every left in 0..right { would_precede(job, set[left], set[right], facing) }
  }) and every right in 1..set.size { would_meet(job, set[right - 1], set[right], facing) }
}

spec fn would_precede(job: Job, left: Int, right: Int, facing: Facing) -> Bool {
  opaque
  job.walls.has(left) and job.walls.has(right) and every a in 0..job.walls[left].panels.size {
    every b in 0..job.walls[right].panels.size {
      are_in_order(leaf_for(facing, left, a), leaf_for(facing, right, b))
    }
  }
}

spec fn would_meet(job: Job, left: Int, right: Int, facing: Facing) -> Bool {
  job.walls.get(left) is some(wall)
    and shows_no_jump(
      leaf_for(facing, left, wall.panels.size - 1),
      leaf_for(facing, right, 0),
      job.flitches,
    )
}

spec fn may_reface(job: Job, id: Int, facing: Facing) -> Bool {
  set = job.set_of(id)
  job.walls.has(id)
    and (every place, _ in facing { set.has(place.wall) and job.panel(place) is not none })
    and (every member in set { may_reface_wall(job, member, job.walls[member], facing) })
    and may_reface_corners(job, set, facing)
}

fn leaf_for(facing: Facing, wall: Int, at: Int) -> Leaf? { facing.get(Place { wall, at }) }

// Gives each panel of a wall's set a leaf, or none. A cut panel whose leaf changes is scrapped.
pub fn Job.reface(edit self, id: Int, facing: Facing) {
  claim succeeds == may_reface(old self, id, facing)
  claim if fails { identical(self, old self) } else { effects.is_faced_as(self, id, facing) }
  claim if succeeds {
    effects.is_set_refaced(old self, self, id, has_remake(old self, id, facing))
  }

  claim changes_only_set(old self, self, id)
  claim if succeeds {
    every leaf: Leaf {
      @spent.has(leaf) == ((old @spent).has(leaf) or is_replaced(leaf, old self, id, facing))
    }
  }

  set = @set_of(id)
  is_all_here = facing.all((place, _) => set.has(place.wall) and @panel(place) is not none)
  if not (@walls.has(id) and is_all_here) { fail Refusal.gone }
  replaced = @replaced_leaves(id, facing)
  walls = @refaced_set(id, facing, not replaced.is_empty())
  proof new_corners_are_as_planned(self, id, facing, walls)
  corner.check_corners(set, walls, @flitches)
  spent = with_spent(@spent, replaced)
  proof a_new_run_is_matched(self, id, facing, walls)
  proof a_new_run_shares_no_leaf(self, id, facing, walls)
  proof a_new_run_is_sound(self, id, facing, walls, spent)
  proof a_new_run_keeps_faith(self, id, facing, walls, spent)
  @walls = walls
  @spent = spent
}

fn with_spent(spent: Set<Leaf>, leaves: [Leaf]) -> Set<Leaf> {
  claim every leaf: Leaf { result.has(leaf) == (spent.has(leaf) or leaves.has(leaf)) }

  var all = copy spent
  for lost in leaves { all.add(lost) }
  all
}

pub spec fn has_remake(job: Job, id: Int, facing: Facing) -> Bool {
  opaque
  any leaf: Leaf { is_replaced(leaf, job, id, facing) }
}

// Whether this leaf is on a cut panel of the set that's to get another, or none.
pub spec fn is_replaced(leaf: Leaf, job: Job, id: Int, facing: Facing) -> Bool {
  any member in job.set_of(id) { is_replaced_on(leaf, job, member, facing) }
}

spec fn is_replaced_on(leaf: Leaf, job: Job, id: Int, facing: Facing) -> Bool {
  job.walls.has(id) and any at in 0..job.walls[id].panels.size {
    panel = job.walls[id].panels[at]
    panel.is_cut() and panel.leaf == leaf and leaf_for(facing, id, at) != leaf
  }
}

fn Job.replaced_on(self, id: Int, facing: Facing) -> List<Leaf> {
  require @walls.has(id)
  claim every leaf: Leaf { result.has(leaf) == is_replaced_on(leaf, self, id, facing) }

  var replaced = List<Leaf>()
  for at, panel in @walls[id].panels {
    if panel.is_cut() and panel.leaf is some(leaf) and leaf_for(facing, id, at) != leaf {
      replaced.push(leaf)
    }
  }

  replaced
}

fn Job.replaced_leaves(self, id: Int, facing: Facing) -> List<Leaf> {
  claim every leaf: Leaf { result.has(leaf) == is_replaced(leaf, self, id, facing) }
  claim result.is_empty() == not has_remake(self, id, facing)

  var replaced = List<Leaf>()
  set = @set_of(id)
  for done, member in set {
    // Without this, the proof needs a long search.
    invariant every leaf: Leaf {
      replaced.has(leaf)
        == any earlier in set[..done] { is_replaced_on(leaf, self, earlier, facing) }
    }

    replaced.append(@replaced_on(member, facing))
  }

  proof { unfold has_remake(self, id, facing) }
  replaced
}

// The job's walls, with these leaves on one set. Its corners are still to be checked.
fn Job.refaced_set(self, id: Int, facing: Facing, set_has_remake: Bool) -> Map<Int, Wall> {
  proved require @walls.has(id) and set_has_remake == has_remake(self, id, facing)
  claim succeeds
    == every member in @set_of(id) { may_reface_wall(self, member, @walls[member], facing) }
  claim if succeeds { is_laid(self, id, facing, result) }

  var walls = copy @walls
  set = @set_of(id)
  for done, member in set {
    invariant every other: Int {
      set[..done].has(other) or walls.get(other) == @walls.get(other)
    }

    invariant every earlier in set[..done] {
      may_reface_wall(self, earlier, @walls[earlier], facing)
        and walls.has(earlier)
        and is_wall_laid(self, earlier, facing, set_has_remake, walls[earlier])
    }

    walls[member] = @refaced(member, facing, set_has_remake)
  }

  walls
}

// One wall of a set, with its share of the new leaves.
fn Job.refaced(self, id: Int, facing: Facing, set_has_remake: Bool) -> Wall {
  require @walls.has(id)
  claim succeeds == may_reface_wall(self, id, @walls[id], facing)
  claim if succeeds { is_wall_laid(self, id, facing, set_has_remake, result) }

  var wall = copy @walls[id]
  leaves = List.filled_by(wall.panels.size, at => leaf_for(facing, id, at))
  prove every at in 0..leaves.size { leaves[at] == leaf_for(facing, id, at) }
  proof { unfold may_reface_wall(self, id, @walls[id], facing) }
  @check_leaves_are_free(id, wall, leaves)
  @check_leaves_match(leaves)
  wall.reface(leaves, @flitches, set_has_remake: set_has_remake)
  prove effects.has_its_share(wall, id, facing)
  prove has_close_neighbors(wall, @flitches)
  prove cuts_nothing(@walls[id], wall) and takes_only_its_own(self, id, @walls[id], wall)
  prove keeps_its_veneer(@walls[id], wall, @flitches, @flitches)
  proof { unfold is_wall_laid(self, id, facing, set_has_remake, wall) }
  wall
}

fn Job.check_leaves_are_free(self, id: Int, wall: Wall, leaves: [Leaf?]) {
  require leaves.size == wall.panels.size
  claim succeeds == every at in 0..leaves.size {
    if leaves[at] is some(leaf) { wall.panels[at].leaf == leaf or may_take(self, id, leaf) }
  }

  for at, wanted in leaves {
    leaf = wanted else continue
    if wall.panels[at].leaf == leaf or @is_free_for(id, leaf) { continue }
    fail if exists(leaf, @flitches) {
      Refusal.leaf_taken(leaf.number)
    } else {
      Refusal.no_such_leaf(leaf.number)
    }
  }
}

fn Job.check_leaves_match(self, leaves: [Leaf?]) {
  claim succeeds == every right in 0..leaves.size {
    (every left in 0..right { are_in_order(leaves[left], leaves[right]) })
      and (right == 0 or shows_no_jump(leaves[right - 1], leaves[right], @flitches))
  }

  is_ordered = every right in 0..leaves.size {
    every left in 0..right { are_in_order(leaves[left], leaves[right]) }
  }

  if not is_ordered { fail Refusal.out_of_order }
  is_close = every at in 1..leaves.size { are_close(leaves[at - 1], leaves[at], @flitches) }
  if not is_close { fail Refusal.too_far_apart }
}

// Writes off a damaged panel and its leaf. The panel then waits for another.
pub fn Job.scrap(edit self, id: Int, at: Int) {
  spec damaged = Place { wall: id, at }
  spec lost = (old self).panel(damaged)?.leaf
  claim succeeds == (lost is not none)
  claim if fails { identical(self, old self) } else { spends_just(old self, self, lost) }
  claim changes_only_set(old self, self, id)
  claim if succeeds {
    effects.is_set_refaced(old self, self, id, (old self).is_cut_at(damaged))
  }

  claim if succeeds { loses_just(old self, self, damaged) }

  panel = @panel(Place { wall: id, at }) else fail Refusal.gone
  leaf = panel.leaf else fail Refusal.no_leaf
  var facing = @facing_of(id)
  facing.swap_remove(Place { wall: id, at })
  proof a_leaf_may_be_taken_off(self, id, at, facing)
  @reface(id, facing)
  proof just_that_leaf_comes_off(old self, self, id, at, facing)
  if not @spent.has(leaf) { @discard(leaf) }
}

// The leaves that a wall's set has now.
fn Job.facing_of(self, id: Int) -> Facing {
  claim every place: Place {
    result.get(place) == if @set_of(id).has(place.wall) { @panel(place)?.leaf } else { none }
  }

  var facing = Facing()
  places = @places(id)
  for done, next in places {
    invariant every place: Place {
      facing.get(place) == if places[..done].has(place) { @panel(place)?.leaf } else { none }
    }

    if @panel(next)?.leaf is some(leaf) { facing[next] = leaf }
  }

  facing
}
