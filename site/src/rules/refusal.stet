import ./panel { Stage }

// Why a change wasn't made. A panel is named by its position on its wall, counting from 0, and
// a wall by its id.
pub type Refusal =
  | gone
  | skips(Stage)
  | not_measured
  | misfit(excess: Int)
  | no_leaf
  | run_incomplete
  | wall_not_approved
  | set_not_cut
  | already_cut(position: Int)
  | set_already_cut
  | already_finished
  | out_of_order
  | too_far_apart
  | no_such_leaf(number: Int)
  | leaf_taken(number: Int)
  | flitch_in_use
  | name_taken
  | right_end_joined(wall: Int)
  | left_end_joined(wall: Int)
  | ring
  | wall_finished(wall: Int)
  | two_flitches
  | corner_skips(count: Int)
  | wall_joined
