// Where each panel of a job has got to.
import ./book_match { keeps_what_faces_go_by }
import ./effects { changes_only_set, changes_only_wall, spends_nothing }
import ./job { Job, all_move_to, set_has_every_leaf, may_follow, may_move_in_set, one_more_move }
import ./panel { Panel, Place, Stage }
import ./refusal { Refusal }

// `hold` is what keeps the panel from its next stage.
pub data Card { place: Place, panel: Panel, hold: Refusal? }

spec fn is_true_to(card: Card, job: Job) -> Bool {
  job.walls.get(card.place.wall) is some(wall)
    and wall.panels.get(card.place.at) == card.panel
    and if card.panel.stage.next() is some(next) {
      (card.hold is none) == may_move_in_set(job, card.place.wall, card.place.at, next)
    }
}

spec fn lists(listed: [Card], id: Int, at: Int) -> Bool {
  any card in listed { card.place.wall == id and card.place.at == at }
}

// Every panel, wall by wall and from left to right.
pub fn cards(job: Job) -> List<Card> {
  claim every card in result { is_true_to(card, job) }
  claim every id, wall in job.walls {
    every at in 0..wall.panels.size { lists(result, id, at) }
  }

  var all = List<Card>()
  for id, wall in job.walls {
    // Each wall that's done has all its cards, and keeps them while the next wall's are added.
    invariant every done_id, done in job.walls {
      _rest.has(done_id) or every at in 0..done.panels.size { lists(all, done_id, at) }
    }

    spec earlier = all
    for at, panel in wall.panels {
      invariant every card in all { is_true_to(card, job) }
      invariant every card in earlier { all.has(card) }
      invariant every left in 0..at { lists(all, id, left) }

      hold = if panel.stage.next() is some(next) { job.hold(id, at, next) } else { none }
      all.push(Card { place: Place { wall: id, at }, panel, hold })
    }
  }

  all
}

pub type NextStep = advance(to: Stage, positions: List<Int>) | held(Refusal) | done

// What a wall's panels that are furthest behind need, since a set only gets anywhere together.
pub fn next_step(job: Job, id: Int) -> NextStep {
  wall = job.walls.get(id) else return :held(:gone)
  slowest = wall.panels.min_by(panel => Int(panel.stage)) else return :done
  to = slowest.stage.next() else return :done
  var ready = List<Int>(), held: Refusal? = none
  for at, panel in wall.panels {
    if panel.stage != slowest.stage { continue }
    if job.hold(id, at, to) is some(refusal) { held = refusal } else { ready.push(at) }
  }

  if ready.is_empty() and held is some(refusal) { :held(refusal) } else { :advance(to, ready) }
}

// Moves several panels of one wall. None of them gets further than one move could take it.
pub fn move_all(edit job: Job, id: Int, positions: [Int], to: Stage) {
  claim may_follow(old job, job) and keeps_what_faces_go_by(old job, job)
  claim changes_only_set(old job, job, id) and spends_nothing(old job, job)
  claim to == :finished or changes_only_wall(old job, job, id)
  claim if succeeds {
    every at in positions { stage_of(job, id, at) == to }
  }

  // Nothing is approved or cut that wasn't asked for. Only finishing takes other panels along.
  claim every at: Int {
    positions.has(at) or to == :finished or stage_of(job, id, at) == stage_of(old job, id, at)
  }

  for at in positions {
    // The moves so far add up to one fair change, since they're all to the same stage.
    invariant may_follow(old job, job)

    // They stay within the set.
    invariant changes_only_set(old job, job, id) and spends_nothing(old job, job)

    // Cutting changes no wall on its left, so each cut finds the wall starting the same way.
    invariant to == :finished or changes_only_wall(old job, job, id)

    // No panel has changed but for its stage.
    invariant all_move_to(old job, job, to)

    spec before = job
    job.move(id, at, to)
    proof one_more_move(old job, before, job, id, at, to)
  }
}

spec fn stage_of(job: Job, id: Int, at: Int) -> Stage? { job.walls.get(id)?.panels.get(at)?.stage }

// The panels that may go to the saw now.
pub fn cleared(job: Job) -> List<Card> {
  claim every card in result {
    is_true_to(card, job) and is_for_the_saw(job, card.place.wall, card.place.at)
  }

  claim every id, wall in job.walls {
    every at in 0..wall.panels.size {
      if is_for_the_saw(job, id, at) { lists(result, id, at) }
    }
  }

  // Nothing goes to the saw that a neighbor's rejected drawing could still spoil.
  claim every card in result {
    every panel in job.walls[card.place.wall].panels { panel.has_reached(:approved) }
  }

  // Nor does anything whose leaf may yet have to change, to fill a gap around a corner.
  claim every card in result { set_has_every_leaf(job, card.place.wall) }

  cards(job).filter(card => card.panel.stage == :measured and card.hold is none)
}

pub spec fn is_for_the_saw(job: Job, id: Int, at: Int) -> Bool {
  may_move_in_set(job, id, at, :cut) and not job.walls[id].panels[at].is_cut()
}

// The panels that a change has cut.
pub fn newly_cut(before: Job, after: Job) -> List<Place> {
  claim every place: Place {
    result.has(place) == (after.is_cut_at(place) and not before.is_cut_at(place))
  }

  all = cards(after)
  places = all.map(card => card.place)
  prove every place: Place {
    if after.is_cut_at(place) { lists(all, place.wall, place.at) }
  }

  places.filter(place => after.is_cut_at(place) and not before.is_cut_at(place))
}
