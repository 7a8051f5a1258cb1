// A set's panels in one row, from left to right and around its corners.
import ./job { Job }
import ./panel { LeafPlan, Leaf, Panel, Place }

// The panel at each position of `panels` has the place at that position of `places`.
pub data MatchedSet { walls: List<Int>, places: List<Place>, panels: List<Panel> }

// The set that a wall is in. It's empty if the wall has gone.
pub fn of(job: Job, id: Int) -> MatchedSet {
  places = job.places(id)
  panels = places.map(place => job.walls[place.wall].panels[place.at])
  MatchedSet { walls: job.set_of(id), places, panels }
}

// Every set, in the order that their leftmost walls were drawn.
pub fn all(job: Job) -> List<MatchedSet> {
  job.walls.keys().filter(id => job.joins.left_of(id) is none).map(id => of(job, id))
}

// The leaves that it has, without its gaps.
pub fn MatchedSet.taken(self) -> List<Leaf> { @panels.filter_map(panel => panel.leaf) }

pub fn MatchedSet.surrounds(self, leaf: Leaf) -> Bool {
  taken = @taken()
  (some(low), some(high)) = (taken.first(), taken.last()) else return false
  low.flitch == leaf.flitch and low.number < leaf.number < high.number
}

// Lays these leaves along the set, one to each panel.
pub fn MatchedSet.plan(self, leaves: [Leaf?]) -> LeafPlan {
  require leaves.size == @places.size
  claim every index in 0..leaves.size {
    if leaves[index] is not none { result.has(@places[index]) }
  }

  var plan = LeafPlan()
  for index, place in @places {
    if leaves[index] is some(leaf) { plan[place] = leaf }
  }

  plan
}
