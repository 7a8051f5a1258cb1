// A panel, the stages that it goes through, and its leaf of veneer.
import json { Json }

pub table Stage | label: Str  | verb: Str {
  drawn         | "Drawn"     | "Draw"
  approved      | "Approved"  | "Approve"
  measured      | "Measured"  | "Confirm"
  cut           | "Cut"       | "Cut"
  finished      | "Finished"  | "Finish"
  installed     | "Installed" | "Install"
}

// The claims compare stages by their place in that table, so it has to be in the brief's order.
claim Stage.all == [:drawn, :approved, :measured, :cut, :finished, :installed]

pub fn Stage.next(self) -> Stage? { Stage.all.get(Int(self) + 1) }

// Every length is in whole millimeters.
pub type Length = Int where 1 <= it <= 100_000, "Enter whole millimeters, from 1 to 100,000."

// A flitch is the stack of leaves from one log. They're numbered from 1, in the order of slicing.
pub data Leaf is Json { flitch: Int, number: Int }

// A panel's wall, and its position on that wall.
pub data Place { wall: Int, at: Int }

// The leaf for each panel of a set. A panel that's left out gets none.
pub type LeafPlan = Map<Place, Leaf>

// A cut panel `is_outdated` once its wall's reveal or tolerance has changed. It can carry on, but
// it has no approval to pass on to a remake.
pub data Panel is Json {
  width: Length,
  stage: Stage = :drawn,
  leaf: Leaf? = none,
  is_remake: Bool = false,
  is_outdated: Bool = false,
}

pub fn Panel.has_reached(self, stage: Stage) -> Bool { Int(@stage) >= Int(stage) }

pub fn Panel.is_cut(self) -> Bool {
  claim result == (@stage is :cut | :finished | :installed)

  @has_reached(:cut)
}

pub fn Panel.is_finished(self) -> Bool {
  claim result == (@stage is :finished | :installed)

  @has_reached(:finished)
}
