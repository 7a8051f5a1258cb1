// Names the walls that a run or a repair would send back to Drawn, by giving them another veneer.
import ../rules/flitch { Veneer }
import ../rules/job { Job }
import ../words

pub view VeneerWarning(before: Job, after: Job, id: Int) {
  for warning in warnings(before, after, id) {
    <p class="alert warning" role="status">{warning}</p>
  }
}

// A set's bare walls may each remember a different veneer, so there's a warning for each change.
fn warnings(before: Job, after: Job, id: Int) -> List<Text> {
  set = before.set_of(id)
  var changes = Map<(Veneer, Veneer), List<Int>>()
  for member in set {
    had = before.walls[member].veneer(before.flitches) else continue
    has = after.walls.get(member)?.veneer(after.flitches) else continue
    if had != has { changes.get_or_insert((had, has), []).push(member) }
  }

  changes.map(((had, has), ids) => {
    walls = if set.size == 1 { "The wall" } else { words.wall_names(before, ids) }
    their = if ids.size == 1 { "its" } else { "their" }
    "This changes the veneer from {words.veneer(had)} to {words.veneer(has)}. {walls} will need approving again, so all {their} panels go back to Drawn."
  })
}
