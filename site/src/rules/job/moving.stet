// Moving a card to another stage, and what holds one back.
part of job

pub spec fn set_has_every_leaf(job: Job, id: Int) -> Bool {
  every member in job.joins.set_of(id) {
    job.walls.get(member) is some(wall) and every panel in wall.panels { panel.leaf is not none }
  }
}

spec fn is_set_cut(job: Job, id: Int) -> Bool {
  every member in job.joins.set_of(id) {
    job.walls.get(member) is some(wall) and every panel in wall.panels { panel.is_cut() }
  }
}

// A card needs what its own wall asks for. Its set only has a say at the saw and in finishing.
pub spec fn may_move_in_set(job: Job, id: Int, at: Int, to: Stage) -> Bool {
  job.walls.get(id) is some(wall) and may_move(wall, at, to) and match (wall.panels[at].stage, to) {
    (:measured, :cut) => set_has_every_leaf(job, id)
    (:cut, :finished) => is_set_cut(job, id)
    else => true
  }
}

// Why this panel can't move to that stage, or none if it can.
pub fn Job.hold(self, id: Int, at: Int, to: Stage) -> Refusal? {
  claim (result is none) == may_move_in_set(self, id, at, to)

  wall = @walls.get(id) else return :gone
  panel = wall.panels.get(at) else return :gone
  match (panel.stage, to) {
    (:measured, :cut) if panel.leaf is not none and not @has_every_leaf(id) => :run_incomplete
    (:cut, :finished) if not @is_all_cut(id) => :set_not_cut
    else => wall.hold(at, to)
  }
}

fn Job.has_every_leaf(self, id: Int) -> Bool {
  @set_of(id).all(member => @walls[member].panels.all(panel => panel.leaf is not none))
}

fn Job.is_all_cut(self, id: Int) -> Bool {
  @set_of(id).all(member => @walls[member].panels.all(panel => panel.is_cut()))
}

// A panel that enters finishing takes its whole set along.
pub fn Job.move(edit self, id: Int, at: Int, to: Stage) {
  claim succeeds == may_move_in_set(old self, id, at, to)
  claim if fails { identical(self, old self) }
  claim if succeeds { effects.is_moved((old @walls)[id], @walls[id], at, to) }
  claim if succeeds { effects.brings_its_set_along(old self, self, id, at, to) }
  claim changes_only_set(old self, self, id)

  if @hold(id, at, to) is some(refusal) { fail refusal }
  proof corner.each_set_is_matched(@joins, @walls, @flitches, id)
  if to == :finished and @walls[id].panels[at].stage == :cut {
    finish(edit @walls, @set_of(id))
    prove every member in @joins.set_of(id) {
      @walls.has(member) and @walls[member].panels[0].is_finished()
    }

    proof corner.moving_cards_keeps_the_match(@joins, id, old @walls, @walls, @flitches)
    prove every other, wall in @walls { stays_as_cut((old @walls)[other], wall) }
  } else {
    is_first_turned = starts_turned(self, id)
    @walls[id].move(at, to, starts_turned: is_first_turned)
    proof a_move_keeps_the_leaves((old @walls)[id], @walls[id], at, to)
    proof corner.one_walls_cards_keep_the_match(@joins, id, old @walls, @walls, @flitches)
  }

  proof moving_cards_keeps_the_leaves(old self, @walls)
}

fn finish(edit walls: Map<Int, Wall>, set: [Int]) {
  proved require joins.has_no_repeats(set)
  proved require every id in set {
    walls.has(id) and every panel in walls[id].panels { panel.stage == :cut }
  }

  claim succeeds
  claim every id in set {
    walls.has(id) and (old walls).has(id) and is_just_finished((old walls)[id], walls[id])
  }

  claim every id: Int { set.has(id) or walls.get(id) == (old walls).get(id) }

  for done, id in set {
    invariant every other: Int {
      set[..done].has(other) or walls.get(other) == (old walls).get(other)
    }

    walls[id].move(0, :finished)
    prove is_just_finished((old walls)[id], walls[id])
  }
}
