// Which panels have a spare near enough to replace them, and what one set's leaves cost another.
import ./flitch { Flitch }
import ./job { Job }
import ./matched_set { MatchedSet }
import ./panel { Leaf, Panel, Place }

// `leaves` are the spares that are taken from between another set's first and last leaves.
// `uncovered` has that set's panels that had a spare near enough, anywhere, and no longer will.
pub data Inroad { key walls: List<Int>, leaves: List<Leaf>, uncovered: List<Place> }

// What the other sets lose by a run or a repair for wall `id`'s, given the job before it and after.
pub fn inroads(before: Job, after: Job, id: Int) -> List<Inroad> {
  taken = matched_set.of(after, id).taken().filter(leaf => before.is_spare(leaf))
  flitch_id = taken.first()?.flitch else return []
  flitch = before.flitches[flitch_id]
  (spares_before, spares_after) = (spares_in(before, flitch_id), spares_in(after, flitch_id))
  var found = List<Inroad>()
  for other in matched_set.all(before) {
    if other.walls.has(id) or other.taken().first()?.flitch != flitch_id { continue }
    leaves = taken.filter(leaf => other.surrounds(leaf))
    still_covered = covered_by(spares_after, other, flitch)
    uncovered = covered_by(spares_before, other, flitch).filter(it => not still_covered.has(it))
    if leaves.is_empty() and uncovered.is_empty() { continue }
    found.push(Inroad { walls: other.walls, leaves, uncovered })
  }

  found
}

// The panels that a spare leaf could replace without touching a neighbor, even around a corner.
pub fn covered(job: Job, set: MatchedSet) -> List<Place> {
  flitch_id = set.taken().first()?.flitch else return []
  flitch = job.flitches.get(flitch_id) else return []
  covered_by(spares_in(job, flitch_id), set, flitch)
}

fn spares_in(job: Job, flitch_id: Int) -> List<Leaf> {
  job.flitches[flitch_id].leaves(flitch_id).filter(leaf => job.is_spare(leaf))
}

fn covered_by(spares: [Leaf], set: MatchedSet, flitch: Flitch) -> List<Place> {
  var places = List<Place>()
  for at, place in set.places {
    (left, to_left) = nearest_leaf(set.panels, at, -1)
    (right, to_right) = nearest_leaf(set.panels, at, 1)
    is_covered = spares.any(spare => {
      can_follow(left, spare, to_left, flitch) and can_follow(spare, right, to_right, flitch)
    })

    if is_covered { places.push(place) }
  }

  places
}

// The next leaf to one side of a panel, across any gap in the run, and how many panels away it is.
fn nearest_leaf(panels: [Panel], at: Int, side: Int) -> (Leaf?, Int) {
  var apart = 1
  while panels.get(at + side * apart) is some(panel) and panel.leaf is none { apart += 1 }
  (panels.get(at + side * apart)?.leaf, apart)
}

fn can_follow(left: Leaf?, right: Leaf?, panels_apart: Int, flitch: Flitch) -> Bool {
  (some(a), some(b)) = (left, right) else return true
  panels_apart <= b.number - a.number <= panels_apart * (flitch.max_skip + 1)
}
