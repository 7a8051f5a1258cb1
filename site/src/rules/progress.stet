// Where each panel of a job has got to.
import ./job { Job }
import ./panel { Panel }
import ./refusal { Refusal }

// A panel's wall, and its position on that wall.
pub data Place { wall: Int, at: Int }

// `hold` is what keeps the panel from its next stage.
pub data Card { place: Place, panel: Panel, hold: Refusal? }

// Every panel, wall by wall and from left to right.
pub fn cards(job: Job) -> List<Card> {
  var all = List<Card>()
  for id, wall in job.walls {
    for at, panel in wall.panels {
      hold = if panel.stage.next() is some(next) { wall.hold(at, next) } else { none }
      all.push(Card { place: Place { wall: id, at }, panel, hold })
    }
  }

  all
}
