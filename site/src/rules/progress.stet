// Where each panel of a job has got to.
import ./effects { changes_only_wall, spends_nothing }
import ./job { Job, may_follow }
import ./panel { Panel, Stage }
import ./refusal { Refusal }
import ./wall { Wall }

// A panel's wall, and its position on that wall.
pub data Place { wall: Int, at: Int }

// `hold` is what keeps the panel from its next stage.
pub data Card { place: Place, panel: Panel, hold: Refusal? }

// Every panel, wall by wall and from left to right.
pub fn cards(job: Job) -> List<Card> {
  var all = List<Card>()
  for id, wall in job.walls {
    for at, panel in wall.panels {
      hold = if panel.stage.next() is some(next) { wall.hold(at, next) } else { none }
      all.push(Card { place: Place { wall: id, at }, panel, hold })
    }
  }

  all
}

pub type NextStep = advance(to: Stage, positions: List<Int>) | held(Refusal) | done

// What the panels that are furthest behind need, since a set only gets anywhere together.
pub fn next_step(wall: Wall) -> NextStep {
  slowest = wall.panels.min_by(panel => Int(panel.stage)) else return :done
  to = slowest.stage.next() else return :done
  var ready = List<Int>(), held: Refusal? = none
  for at, panel in wall.panels {
    if panel.stage != slowest.stage { continue }
    if wall.hold(at, to) is some(refusal) { held = refusal } else { ready.push(at) }
  }

  if ready.is_empty() and held is some(refusal) { :held(refusal) } else { :advance(to, ready) }
}

// Moves several panels of one wall. None of them gets further than one move could take it.
pub fn move_all(edit job: Job, id: Int, positions: [Int], to: Stage) {
  claim may_follow(old job, job)
  claim changes_only_wall(old job, job, id) and spends_nothing(old job, job)

  for at in positions {
    invariant may_follow(old job, job)
    invariant changes_only_wall(old job, job, id) and spends_nothing(old job, job)
    invariant job.walls.has(id) == (old job).walls.has(id)
    invariant if job.walls.has(id) { only_moves_to((old job).walls[id], job.walls[id], to) }

    job.move(id, at, to)
  }
}

spec fn only_moves_to(before: Wall, after: Wall, stage: Stage) -> Bool {
  effects.changes_only_panels(before, after) and every at in 0..before.panels.size {
    after.panels[at] == before.panels[at]
      or after.panels[at] == Panel { ..before.panels[at], stage }
  }
}

// The panels that may go to the saw now.
pub fn cleared(job: Job) -> List<Card> {
  cards(job).filter(card => card.panel.stage == :measured and card.hold is none)
}
