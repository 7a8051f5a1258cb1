// A flitch is the stack of leaves that was sliced from one log.
import json { Json }
import ./panel { Leaf }

pub table Species | label: Str {
  walnut          | "Walnut"
  oak             | "White oak"
  cherry          | "Cherry"
  maple           | "Maple"
  sapele          | "Sapele"
}

pub table Slicing | label: Str {
  plain           | "Plain sliced"
  quarter         | "Quarter sliced"
}

// What an approval says of the wood. Any log of the same veneer will do.
pub data Veneer is Json { species: Species, slicing: Slicing }

pub type LeafCount = Int where 1 <= it <= 300, "Enter from 1 to 300 leaves."
pub type Skip = Int where 0 <= it <= 9, "Enter from 0 to 9 leaves."

// The figure drifts a little from each leaf to the next. `max_skip` is how many leaves may be
// missing between two neighboring panels before that shows.
pub data Flitch is Json {
  name: Text,
  species: Species = :walnut,
  slicing: Slicing = :plain,
  leaf_count: LeafCount,
  max_skip: Skip,
}

pub fn Flitch.veneer(self) -> Veneer { Veneer { species: @species, slicing: @slicing } }

// A flitch doesn't know its own id, which is its key in the job.
pub fn Flitch.leaves(self, id: Int) -> List<Leaf> {
  claim result.size == @leaf_count
  claim every number in 1..=@leaf_count {
    result[number - 1].flitch == id and result[number - 1].number == number
  }

  List.filled_by(@leaf_count, index => Leaf { flitch: id, number: index + 1 })
}
