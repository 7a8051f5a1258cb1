// Each panel's face, which is the side of its leaf that's up: as sliced, or turned over. A book
// match turns every other one over, around corners too.
import ./effects
import ./job { Job, may_follow }
import ./panel { Place }
import ./progress { is_for_the_saw }
import ./wall { Wall }

part proofs/book_match

pub fn is_turned(job: Job, place: Place) -> Bool {
  job.walls.get(place.wall) is some(wall)
    and wall.is_turned(place.at, starts_turned(job, place.wall))
}

// Whether a wall's first panel is turned over, or will be once it has a leaf.
pub fn starts_turned(job: Job, id: Int) -> Bool {
  claim if job.walls.get(id) is some(wall) and wall.has_cut_panel() {
    result == (wall.layout.matching == :book and wall.was_cut_turned)
  }

  wall = job.walls.get(id) else return false
  set = job.set_of(id)
  position = set.find(id) else panic("a wall is in its own set")
  wall.starts_turned(is_turn_due(job.walls, set[..position]))
}

// The walls of a set whose first panel faces the same way as the book match on their left.
pub fn unmirrored(job: Job, id: Int) -> List<Int> {
  spec walls = job.set_of(id)
  claim every right: Int {
    result.has(right) == any at in 1..walls.size {
      walls[at] == right and fails_to_mirror(job, walls[at - 1], right)
    }
  }

  set = job.set_of(id)
  var found = List<Int>()
  for at in 1..set.size {
    (left, right) = (job.walls[set[at - 1]], job.walls[set[at]])
    if not (left.is_book_matched() and right.is_book_matched()) { continue }
    last = Place { wall: set[at - 1], at: left.panels.size - 1 }
    if is_turned(job, last) == starts_turned(job, set[at]) { found.push(set[at]) }
  }

  found
}

// The panels that a change turns over, while they stay in Measured and have a leaf.
pub fn newly_turned(before: Job, after: Job) -> List<Place> {
  claim every place: Place {
    result.has(place)
      == (before.panel(place) is some(was)
        and after.panel(place) is some(now)
        and (was.stage, now.stage) == (:measured, :measured)
        and was.leaf is not none
        and now.leaf is not none
        and is_turned(before, place) != is_turned(after, place))
  }

  // No panel is on two cut lists with two faces, unless it's named.
  claim every place: Place {
    if is_for_the_saw(before, place.wall, place.at)
        and is_for_the_saw(after, place.wall, place.at) {
      result.has(place) or is_turned(before, place) == is_turned(after, place)
    }
  }

  all_places(before).filter(place => {
    is_waiting(before, place)
      and is_waiting(after, place)
      and is_turned(before, place) != is_turned(after, place)
  })
}

fn all_places(job: Job) -> List<Place> {
  claim every place: Place { result.has(place) == (job.panel(place) is not none) }

  var places = List<Place>()
  for id, wall in job.walls {
    invariant every place: Place {
      places.has(place) == (job.panel(place) is not none and not _rest.has(place.wall))
    }

    spec earlier = places
    for at in 0..wall.panels.size {
      invariant every place: Place {
        places.has(place) == (earlier.has(place) or (place.wall == id and 0 <= place.at < at))
      }

      places.push(Place { wall: id, at })
    }
  }

  places
}

fn is_waiting(job: Job, place: Place) -> Bool {
  job.panel(place) is some(panel) and panel.stage == :measured and panel.leaf is not none
}

// The walls whose left corner fails to mirror after a change, and didn't before it.
pub fn newly_unmirrored(before: Job, after: Job) -> List<Int> {
  claim every id: Int {
    result.has(id) == (starts_unmirrored(after, id) and not starts_unmirrored(before, id))
  }

  known = all_unmirrored(before)
  all_unmirrored(after).filter(id => not known.has(id))
}

fn all_unmirrored(job: Job) -> List<Int> {
  claim every id: Int { result.has(id) == starts_unmirrored(job, id) }

  job.joins.chains.flat_map(chain => unmirrored(job, chain[0]))
}

// Whether this row of walls ends in a book-matched panel that's as sliced.
fn is_turn_due(walls: Map<Int, Wall>, row: [Int]) -> Bool {
  require every id in row { walls.has(id) }
  claim result == ends_as_sliced(walls, row)

  var is_due = false
  for id in row { is_due = passes_on_a_turn(walls[id], is_due) }
  is_due
}

spec fn ends_as_sliced(walls: Map<Int, Wall>, row: [Int]) -> Bool {
  last = row.last() else return false
  walls.get(last) is some(wall)
    and passes_on_a_turn(wall, ends_as_sliced(walls, row[..row.size - 1]))
}

fn passes_on_a_turn(wall: Wall, is_due: Bool) -> Bool {
  wall.is_book_matched() and not wall.is_turned(wall.panels.size - 1, wall.starts_turned(is_due))
}

spec fn is_book(job: Job, id: Int) -> Bool { job.walls.get(id)?.layout.matching == :book }

spec fn is_uncut(job: Job, id: Int) -> Bool {
  job.walls.get(id) is some(wall) and every panel in wall.panels { not panel.is_cut() }
}

spec fn fails_to_mirror(job: Job, left: Int, right: Int) -> Bool {
  is_book(job, left)
    and is_book(job, right)
    and is_turned(job, Place { wall: left, at: job.walls[left].panels.size - 1 })
      == is_turned(job, Place { wall: right, at: 0 })
}

spec fn starts_unmirrored(job: Job, id: Int) -> Bool {
  any chain in job.joins.chains {
    any at in 1..chain.size { chain[at] == id and fails_to_mirror(job, chain[at - 1], id) }
  }
}

pub proof fn a_wall_keeps_its_match(job: Job, wall: Int, at: Int) {
  require job.walls.has(wall) and 0 <= at < job.walls[wall].panels.size

  spec is_this_turned = is_turned(job, Place { wall, at })
  claim if not is_book(job, wall) { not is_this_turned }
  claim if is_book(job, wall) and at > 0 {
    is_this_turned != is_turned(job, Place { wall, at: at - 1 })
  }

  claim if at == 0 { is_this_turned == starts_turned(job, wall) }
}

pub proof fn a_set_starts_as_sliced(job: Job, id: Int) {
  require is_uncut(job, id) and job.joins.set_of(id).first() == id
  claim not is_turned(job, Place { wall: id, at: 0 })
}

pub proof fn a_book_match_runs_on(job: Job, left: Int, right: Int) {
  require job.walls.has(left) and is_uncut(job, right) and job.joins.right_of(left) == right
  claim not fails_to_mirror(job, left, right)
  claim if not is_book(job, left) { not is_turned(job, Place { wall: right, at: 0 }) }
}

// A panel comes off the saw facing as the cut list had it, and is never shown the other way.
pub proof fn a_cut_panel_keeps_its_face(before: Job, after: Job, place: Place) {
  require may_follow(before, after) and after.is_cut_at(place)
  claim is_turned(after, place) == is_turned(before, place)
}

// No corner changes, and no wall gains or loses a panel, changes its match or loses its last cut.
pub spec fn keeps_what_faces_go_by(before: Job, after: Job) -> Bool {
  identical(after.joins, before.joins) and every id, was in before.walls {
    if after.walls.get(id) is some(now) {
      now.panels.size == was.panels.size
        and now.layout.matching == was.layout.matching
        and if was.has_cut_panel() { now.has_cut_panel() }
    }
  }
}

pub proof fn nothing_else_turns_a_panel(before: Job, after: Job, place: Place) {
  require may_follow(before, after), keeps_what_faces_go_by(before, after)
  require before.walls.has(place.wall), after.walls.has(place.wall)
  claim is_turned(after, place) == is_turned(before, place)

  set = before.set_of(place.wall)
  if set.find(place.wall) is some(position) {
    a_kept_row_ends_alike(before, after, place.wall, position)
  }
}
