// A job is its walls and the veneer that they share. This file has the type, the list of claims
// that every change keeps, and ways to look things up. Its parts have the rest.
import json { Json }
import unicode
import ./book_match { keeps_what_faces_go_by, starts_turned, stays_as_cut }
import ./corner {
  are_all_walls, are_matched, check_corner, comes_before, has_close_corners, has_same_leaves,
  is_matched, meets_closely, precedes,
}
import ./drawing { Drawing }
import ./effects {
  changes_only_flitch, changes_only_set, changes_only_wall, loses_just, spends_just, spends_nothing,
}
import ./flitch { Flitch }
import ./joins { Joins, is_linked, may_link }
import ./panel { LeafPlan, Leaf, Length, Panel, Place, Stage }
import ./refusal { Refusal }
import ./wall { Wall, are_in_order, cuts_only_when_cleared, may_move, may_redraw }

// What each of the claims below means.
part job/invariants

// The changes, by subject. Each begins by claiming when it's accepted, and what it then does.
part job/walls
part job/joining
part job/moving
part job/flitches
part job/laying

// Lemmas that only the prover needs.
part proofs/moving
part proofs/laying

// `spent` has the leaves that are gone for good, because they were flawed or their panel was
// scrapped. An id is never given out twice.
pub type Job {
  pub readonly name: Text,
  pub readonly walls: Map<Int, Wall> = Map(),
  pub readonly flitches: Map<Int, Flitch> = Map(),
  pub readonly spent: Set<Leaf> = Set(),
  pub readonly joins: Joins = Joins(),
  next_wall: Size = 0,
  next_flitch: Size = 0,
}
  claim every id, _ in @walls { 0 <= id < @next_wall }
  claim every id, _ in @flitches { 0 <= id < @next_flitch }
  // No two walls share a leaf.
  // allow(slow-guard): A job has some tens of walls at most.
  claim every i, a in @walls {
    every j, b in @walls { i == j or share_no_leaf(a, b) }
  }
  // allow(slow-guard): It looks at each panel once.
  claim every _, wall in @walls { has_sound_leaves(wall, @flitches, @spent) }
  // Neighbors are never further apart in their log than its figure allows.
  claim every _, wall in @walls { has_close_neighbors(wall, @flitches) }
  // Around its corners too, a set's leaves are in order and close, and it's finished together.
  // allow(slow-guard): A set's leaves fit in one flitch.
  claim are_matched(@joins, @walls, @flitches)
  claim every method { never_reuses_a_leaf(old self, self) }
  claim every method { never_cuts_early(old self, self) }
  claim every method { never_cuts_beside_a_gap(old self, self) }
  claim every method { never_turns_a_cut_panel(old self, self) }
  claim every method { never_swaps_an_approved_veneer(old self, self) }
  claim every method { never_reuses_an_id(old self, self) }
  claim every method { never_repeats_a_log(old self, self) }
  claim every method { changes_one_set_at_most(old self, self) }
  // Only these can turn a panel over, so only they have to be warned of.
  claim every method except [redraw, join, part, lay_leaves, scrap] {
    keeps_what_faces_go_by(old self, self)
  }
  // Each of these three claims just which leaves it spends.
  claim every method except [discard, lay_leaves, scrap] { spends_nothing(old self, self) }

pub Job is Json

pub fn Job.new(name: Str) -> Job { Job { name } }

pub fn Job.rename(edit self, name: Str) {
  claim @name == name and identical(self, Job { ..old self, name: @name })

  @name = name
}

// The walls of this wall's set, from left to right. There are none if it has gone.
pub fn Job.set_of(self, id: Int) -> List<Int> {
  claim are_all_walls(result, @walls)
  claim if @walls.has(id) { result == @joins.set_of(id) } else { result.is_empty() }

  if @walls.has(id) { @joins.set_of(id) } else { [] }
}

// The places of a set's panels, from left to right.
pub fn Job.places(self, id: Int) -> List<Place> {
  claim every place: Place {
    result.has(place) == (@set_of(id).has(place.wall) and @panel(place) is not none)
  }

  set = @set_of(id)
  var places = List<Place>()
  for done, wall in set {
    invariant every place: Place {
      places.has(place) == (set[..done].has(place.wall) and @panel(place) is not none)
    }

    for at in 0..@walls[wall].panels.size {
      invariant every place: Place {
        places.has(place)
          == ((set[..done].has(place.wall) and @panel(place) is not none)
            or (place.wall == wall and 0 <= place.at < at))
      }

      places.push(Place { wall, at })
    }
  }

  places
}

pub fn Job.flitch_id_of_set(self, id: Int) -> Int? {
  @set_of(id).filter_map(member => @walls[member].flitch_id()).first()
}

pub fn Job.panel(self, place: Place) -> Panel? { @walls.get(place.wall)?.panels.get(place.at) }

pub fn Job.is_cut_at(self, place: Place) -> Bool { @panel(place) is some(panel) and panel.is_cut() }

pub fn Job.flitch_of(self, wall: Wall) -> Flitch? { @flitches.get(try wall.flitch_id()) }
