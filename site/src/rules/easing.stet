// Redraws a wall to the width that was measured, by sharing out the difference.
import ./drawing { Drawing }
import ./panel { Length }
import ./wall { Wall }

pub type Easing = evenly | at_ends

// Only uncut panels can change. Returns none if there are none to, or if one would vanish.
pub fn eased(wall: Wall, easing: Easing) -> Drawing? {
  var positions = List<Int>()
  for at, panel in wall.panels {
    is_end = at == 0 or at == wall.panels.size - 1
    if not panel.is_cut() and (easing == :evenly or is_end) { positions.push(at) }
  }

  Drawing {
    layout: wall.layout,
    widths: try trimmed(wall.drawing().widths, positions, try wall.excess()),
  }
}

fn trimmed(widths: [Length], positions: [Int], excess: Int) -> List<Length>? {
  // Not a millimeter is lost to rounding.
  claim if result is some(new) { total(new) == total(widths) - excess }

  if positions.is_empty() { return none }
  var new: List<Length> = widths, left = excess
  for done, at in positions {
    invariant total(new) - left == total(widths) - excess
    invariant done < positions.size or left == 0

    share = left / (positions.size - done)
    new[at] = try Length.of(new[at] - share)
    left -= share
  }

  new
}

spec fn total(widths: [Length]) -> Int { widths.sum(width => Int(width)) }
