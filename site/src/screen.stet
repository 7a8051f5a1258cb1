// What the person is looking at. None of this is saved.
import ./rules/panel { Place }
import ./shop

pub table Room | label: Str {
  shop         | "Shop"
  veneer       | "Veneer"
  schedule     | "Schedule"
}

// Each number is the id of a wall or a flitch, and is none for a new one.
pub type Dialog =
  | damage(Place)
  | gaps(Int)
  | run(Int)
  | join(Int)
  | drawing(Int?)
  | flitch(Int?)
  | rename
  | open_file

pub var room = Room.shop
pub var dialog: Dialog? = none
var chosen_wall = 0

// If the chosen wall has gone, the first one stands in for it.
pub live wall_id: Int? = if shop.job.walls.has(@chosen_wall) {
  @chosen_wall
} else {
  shop.job.walls.keys().first()
}

pub fn enter(wanted: Room) { @room = wanted }

pub fn choose_wall(id: Int) { (@room, @chosen_wall) = (:shop, id) }

pub fn open(wanted: Dialog) { @dialog = wanted }

pub fn close() { @dialog = none }
