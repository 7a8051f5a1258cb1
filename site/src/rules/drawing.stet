// What a wall's shop drawing says.
import json { Json }
import ./panel { Length }

// This is as many as an elevation can show and still be read.
pub const max_panels = 40

pub type Gap = Int where 0 <= it <= 100, "Enter whole millimeters, from 0 to 100."

// In a book match every other leaf is turned over, so that neighbors mirror each other.
pub table Matching | label: Str {
  book             | "Book match"
  slip             | "Slip match"
}

// The reveal is the gap between two panels. The tolerance is how far the drawn width of the wall
// may be from its measured width, either way.
pub data Layout is Json {
  height: Length = 2400,
  reveal: Gap = 6,
  tolerance: Gap = 3,
  matching: Matching = :book,
}

pub data Drawing { layout: Layout = Layout {}, widths: List<Length> }
  where 1 <= widths.size <= max_panels

// How much wall these panels take up, with the reveals between them.
pub fn Layout.span(self, widths: [Length]) -> Int {
  widths.sum(width => Int(width)) + @reveal * (widths.size - 1)
}
