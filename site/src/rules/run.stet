// Lays a run of consecutive leaves along a set, around its corners.
import ./book_match { keeps_what_faces_go_by }
import ./effects { changes_only_set, spends_nothing }
import ./job { Job, may_follow }
import ./matched_set
import ./panel { LeafPlan, Leaf }
import ./refusal { Refusal }
import ./trial

// With `spare_every`, one leaf is left in the stack after each so many panels. That's insurance,
// since a panel in the middle of a run can only be replaced by a leaf between its neighbors'.
pub data Run { first: Leaf, spare_every: Int? = none }

// A run steps over the leaves that are spent, for its spares as well as its panels.
pub fn Run.leaves(self, job: Job, panel_count: Int) -> List<Leaf?> {
  var leaves = List<Leaf?>(), top = copy @first
  for dealt in 1..=panel_count {
    leaves.push(deal(edit top, job))
    if @spare_every is some(period) and dealt % period == 0 { _ = deal(edit top, job) }
  }

  leaves
}

// Takes the next sound leaf off the stack.
fn deal(edit top: Leaf, job: Job) -> Leaf {
  while job.spent.has(top) { top.number += 1 }
  replace(edit top, Leaf { ..top, number: top.number + 1 })
}

pub fn Run.plan(self, job: Job, id: Int) -> LeafPlan {
  set = matched_set.of(job, id)
  set.plan(@leaves(job, set.places.size))
}

// This never scraps a panel. Once one is cut, only a repair changes the set's leaves.
pub fn Run.assign(self, edit job: Job, id: Int) {
  claim may_follow(old job, job)
  claim changes_only_set(old job, job, id) and spends_nothing(old job, job)
  claim keeps_what_faces_go_by(old job, job)
  claim if succeeds { effects.is_laid_as(job, id, @plan(old job, id)) }

  check_nothing_is_cut(job, id)
  job.lay_leaves(id, @plan(job, id))
}

// Puts a set's leaves back in the stack.
pub fn release(edit job: Job, id: Int) {
  claim may_follow(old job, job)
  claim changes_only_set(old job, job, id) and spends_nothing(old job, job)
  claim keeps_what_faces_go_by(old job, job)
  claim if succeeds {
    every member in job.set_of(id) {
      every panel in job.walls[member].panels { panel.leaf is none }
    }
  }

  check_nothing_is_cut(job, id)
  job.lay_leaves(id, LeafPlan())
}

fn check_nothing_is_cut(job: Job, id: Int) {
  claim succeeds == every member in job.set_of(id) {
    every panel in job.walls[member].panels { not panel.is_cut() }
  }

  for member in job.set_of(id) {
    at = job.walls[member].panels.find_where(panel => panel.is_cut()) else continue
    fail if member == id { Refusal.already_cut(at) } else { Refusal.set_already_cut }
  }
}

pub data Offer { run: Run, last: Leaf }

// The runs in a flitch that a wall's set could have. None weaves between the leaves of another set,
// since that would use up the other's spares.
pub fn offers(job: Job, id: Int, flitch_id: Int, spare_every: Int?) -> List<Offer> {
  rightmost = job.set_of(id).last() else return []
  others = matched_set.all(job).filter(set => not set.walls.has(id))
  stack = (job.flitches.get(flitch_id) else return []).leaves(flitch_id)
  stack.filter(leaf => job.is_free_for(id, leaf)).filter_map(first => {
    if others.any(other => other.surrounds(first)) { return none }

    run = Run { first, spare_every }
    assigned = try trial.of(copy job, it => run.assign(edit it, id)).job()
    last = try assigned.walls[rightmost].rightmost().leaf
    covered = stack[first.number - 1..last.number]
    is_clear = covered.all(leaf => job.is_free_for(id, leaf) or job.spent.has(leaf))
    if is_clear { Offer { run, last } } else { none }
  })
}
