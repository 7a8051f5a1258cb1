import ./panel { Stage }

// Why a change wasn't made. A panel is named by its position on its wall, counting from 0.
pub type Refusal =
  | gone
  | skips(Stage)
  | not_measured
  | misfit(excess: Int)
  | no_leaf
  | set_not_cut
  | already_cut(position: Int)
  | already_finished
