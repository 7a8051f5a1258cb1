// Which way each panel faces. A book match turns every other one over, around corners too.
import ./job { Job }
import ./panel { Place }
import ./wall { Wall }

pub fn is_flipped(job: Job, place: Place) -> Bool {
  job.walls.get(place.wall) is some(wall)
    and wall.is_flipped(place.at, starts_turned(job, place.wall))
}

// Whether a wall's first panel is turned over, or will be once it has a leaf.
pub fn starts_turned(job: Job, id: Int) -> Bool {
  wall = job.walls.get(id) else return false
  set = job.set_of(id)
  position = set.find(id) else panic("a wall is in its own set")
  wall.starts_turned(is_turn_due(job.walls, set[..position]))
}

// The walls of a set whose first panel faces the same way as the book match on their left.
pub fn unmirrored(job: Job, id: Int) -> List<Int> {
  set = job.set_of(id)
  var found = List<Int>()
  for at in 1..set.size {
    (left, right) = (job.walls[set[at - 1]], job.walls[set[at]])
    if not (left.is_book_matched() and right.is_book_matched()) { continue }
    last = Place { wall: set[at - 1], at: left.panels.size - 1 }
    if is_flipped(job, last) == starts_turned(job, set[at]) { found.push(set[at]) }
  }

  found
}

// Whether this row of walls ends in a book-matched panel that's as sliced.
fn is_turn_due(walls: Map<Int, Wall>, row: [Int]) -> Bool {
  var is_due = false
  for id in row { is_due = passes_on_a_turn(walls[id], is_due) }
  is_due
}

fn passes_on_a_turn(wall: Wall, is_due: Bool) -> Bool {
  wall.is_book_matched() and not wall.is_flipped(wall.panels.size - 1, wall.starts_turned(is_due))
}
