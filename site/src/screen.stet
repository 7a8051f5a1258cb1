// What the person is looking at. None of this is saved.
import ./rules/progress { Place }
import ./shop

// The number in each case is a wall's id.
pub type Dialog = damage(Place) | gaps(Int) | run(Int) | drawing(Int?)

pub var dialog: Dialog? = none
var chosen_wall = 0

// If the chosen wall has gone, the first one stands in for it.
pub live wall_id: Int? = if shop.job.walls.has(@chosen_wall) {
  @chosen_wall
} else {
  shop.job.walls.keys().first()
}

pub fn choose_wall(id: Int) { @chosen_wall = id }

pub fn open(wanted: Dialog) { @dialog = wanted }

pub fn close() { @dialog = none }
