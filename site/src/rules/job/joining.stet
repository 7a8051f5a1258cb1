// Joining two walls at a corner, and parting them.
part of job

// Any two sets may be joined that aren't finished, if their leaves would make one run.
spec fn may_join(job: Job, left: Int, right: Int) -> Bool {
  job.walls.has(left)
    and job.walls.has(right)
    and may_link(job.joins, left, right)
    and meets_closely(job.walls[left], job.walls[right], job.flitches)
    and is_unfinished(job, left)
    and is_unfinished(job, right)
    and every a in job.set_of(left) {
      every b in job.set_of(right) { precedes(job.walls[a], job.walls[b]) }
    }
}

spec fn is_unfinished(job: Job, id: Int) -> Bool {
  every member in job.set_of(id) {
    every panel in job.walls[member].panels { not panel.is_finished() }
  }
}

// Joins one wall's right end to another's left end, which makes one set of their two.
pub fn Job.join(edit self, left: Int, right: Int) {
  claim succeeds == may_join(old self, left, right)
  claim if fails { identical(self, old self) } else { is_linked(old @joins, @joins, left, right) }
  claim effects.changes_only_joins(old self, self)

  before = @walls.get(left) else fail Refusal.gone
  after = @walls.get(right) else fail Refusal.gone
  var joins = copy @joins
  joins.link(left, right)
  proof corner.each_set_is_matched(@joins, @walls, @flitches, left)
  proof corner.each_set_is_matched(@joins, @walls, @flitches, right)
  if before.leftmost().is_finished() { fail Refusal.wall_finished(left) }
  if after.leftmost().is_finished() { fail Refusal.wall_finished(right) }
  (lefts, rights) = (@set_of(left), @set_of(right))
  if not lefts.all(a => rights.all(b => comes_before(@walls[a], @walls[b]))) {
    is_one_log = @flitch_id_of_set(left) == @flitch_id_of_set(right)
    fail if is_one_log { Refusal.out_of_order } else { Refusal.two_flitches }
  }

  check_corner(before, after, @flitches)
  proof corner.a_corner_changes_no_other_set(@joins, joins, left, right)
  proof corner.two_sets_make_one(lefts, rights, @walls, @flitches)
  @joins = joins
}

pub fn Job.part(edit self, left: Int, right: Int) {
  claim succeeds == ((old @joins).right_of(left) == right)
  claim if fails { identical(self, old self) } else { is_linked(@joins, old @joins, left, right) }
  claim effects.changes_only_joins(old self, self)

  @joins.unlink(left, right)
  proof corner.a_corner_changes_no_other_set(@joins, old @joins, left, right)
  proof corner.one_set_makes_two(
    @joins.set_of(left),
    @joins.set_of(right),
    (old @joins).set_of(left),
    @walls,
    @flitches,
  )
}
