// What has become of each leaf of a flitch.
import ./job { Job }
import ./panel { Leaf, Place }
import ./progress

pub type Fate = spare | reserved | cut | spent

// `place` is the panel that has the leaf, if one does.
pub data Stocked { key leaf: Leaf, fate: Fate, place: Place? = none }

pub fn of(job: Job, flitch_id: Int) -> List<Stocked> {
  flitch = job.flitches.get(flitch_id) else return []
  var stack = flitch.leaves(flitch_id)
    .map(leaf => Stocked { leaf, fate: if job.spent.has(leaf) { :spent } else { :spare } })
  for card in progress.cards(job) {
    if card.panel.leaf is some(leaf) and leaf.flitch == flitch_id {
      fate = if card.panel.is_cut() { Fate.cut } else { Fate.reserved }
      stack[leaf.number - 1] = Stocked { leaf, fate, place: card.place }
    }
  }

  stack
}

// The part of a stack around some walls' leaves. It's `room` leaves long, unless the run needs
// more.
pub fn around(stack: [Stocked], walls: [Int], room: Int) -> List<Stocked> {
  first = stack.find_where(it => it.place is some(place) and walls.has(place.wall)) else 0
  last = stack.find_last_where(it => it.place is some(place) and walls.has(place.wall)) else 0
  size = min(stack.size, max(room, last - first + 1))
  start = ((first + last + 1 - size) / 2).clamp(0, stack.size - size)
  stack[start..start + size]
}
