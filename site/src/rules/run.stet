// Lays a run of consecutive leaves along a wall.
import ./effects { changes_only_wall, spends_nothing }
import ./job { Job, may_follow }
import ./panel { Leaf }
import ./refusal { Refusal }
import ./wall { Wall }

// With `spare_every`, one leaf is left in the stack after each so many panels. That's insurance,
// since a panel in the middle of a run can only be replaced by a leaf between its neighbors'.
pub data Run { first: Leaf, spare_every: Int? = none }

// A run steps over the leaves that are spent, for its spares as well as its panels.
pub fn Run.leaves(self, job: Job, panel_count: Int) -> List<Leaf?> {
  var leaves = List<Leaf?>(), top = copy @first
  for faced in 1..=panel_count {
    leaves.push(deal(edit top, job))
    if @spare_every is some(period) and faced % period == 0 { _ = deal(edit top, job) }
  }

  leaves
}

// Takes the next sound leaf off the stack.
fn deal(edit top: Leaf, job: Job) -> Leaf {
  while job.spent.has(top) { top.number += 1 }
  replace(edit top, Leaf { ..top, number: top.number + 1 })
}

// This never scraps a panel. Once one is cut, only a repair changes the wall's leaves.
pub fn Run.assign(self, edit job: Job, id: Int) {
  claim may_follow(old job, job)
  claim changes_only_wall(old job, job, id) and spends_nothing(old job, job)
  claim if succeeds {
    job.walls[id].leaves() == @leaves(old job, job.walls[id].panels.size)
  }

  job.reface(id, @leaves(job, uncut_panel_count(job, id)))
}

// Puts a wall's leaves back in the stack.
pub fn release(edit job: Job, id: Int) {
  claim may_follow(old job, job)
  claim changes_only_wall(old job, job, id) and spends_nothing(old job, job)
  claim if succeeds {
    every panel in job.walls[id].panels { panel.leaf is none }
  }

  job.reface(id, List<Leaf?>.filled(uncut_panel_count(job, id), none))
}

fn uncut_panel_count(job: Job, id: Int) -> Size {
  wall = job.walls.get(id) else fail Refusal.gone
  if wall.panels.find_where(panel => panel.is_cut()) is some(at) { fail Refusal.already_cut(at) }
  wall.panels.size
}

// The job as it would be with this run, or none if the rules refuse it.
pub fn Run.tried(self, take job: Job, id: Int) -> Job? {
  @assign(edit job, id) catch _ { return none }
  job
}

pub data Offer { run: Run, last: Leaf }

// The runs in a flitch that the wall could have. None weaves between the leaves of another wall,
// since that would use up the other's spares.
pub fn offers(job: Job, id: Int, flitch_id: Int, spare_every: Int?) -> List<Offer> {
  wall = job.walls.get(id) else return []
  stack = (job.flitches.get(flitch_id) else return []).leaves(flitch_id)
  stack.filter(leaf => job.is_free_for(wall, leaf)).filter_map(first => {
    if job.walls.any((other_id, other) => other_id != id and other.surrounds(first)) { return none }

    run = Run { first, spare_every }
    last = try (try run.tried(copy job, id)).walls[id].panels.last()?.leaf
    covered = stack[first.number - 1..last.number]
    is_clear = covered.all(leaf => job.is_free_for(wall, leaf) or job.spent.has(leaf))
    if is_clear { Offer { run, last } } else { none }
  })
}
