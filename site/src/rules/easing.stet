// Redraws a wall to the width that was measured, by sharing out the difference.
import ./book_match { keeps_what_faces_go_by }
import ./drawing { Drawing }
import ./job { Job, may_follow }
import ./panel { Length }
import ./refusal { Refusal }
import ./wall { Wall }

pub type Easing = evenly | at_ends

// This is the one redraw that has no form to warn in, so it mustn't turn a panel over.
pub fn ease(edit job: Job, id: Int, easing: Easing) {
  claim may_follow(old job, job) and keeps_what_faces_go_by(old job, job)

  wall = copy (job.walls.get(id) else fail Refusal.gone)
  if eased(wall, easing) is some(drawing) { job.redraw(id, wall.name, drawing) }
}

// Only uncut panels can change. Returns none if they can't take up the difference.
pub fn eased(wall: Wall, easing: Easing) -> Drawing? {
  claim if result is some(new) { new.layout == wall.layout and fills_exactly(new, wall) }
  claim if result is some(new) {
    new.widths.size == wall.panels.size and every at in 0..wall.panels.size {
      may_ease(wall, at, easing) or new.widths[at] == wall.panels[at].width
    }
  }

  var positions = List<Int>()
  for at, panel in wall.panels {
    invariant every chosen in positions { may_ease(wall, chosen, easing) }

    is_end = at == 0 or at == wall.panels.size - 1
    if not panel.is_cut() and (easing == :evenly or is_end) { positions.push(at) }
  }

  Drawing {
    layout: wall.layout,
    widths: try trimmed(wall.drawing().widths, positions, try wall.excess(), easing),
  }
}

spec fn fills_exactly(drawing: Drawing, wall: Wall) -> Bool {
  reveals = (drawing.widths.size - 1) * drawing.layout.reveal
  wall.measured is some(site) and total(drawing.widths) + reveals == site
}

spec fn may_ease(wall: Wall, at: Int, easing: Easing) -> Bool {
  wall.panels.get(at) is some(panel)
    and not panel.is_cut()
    and not (easing == :at_ends and 0 < at < wall.panels.size - 1)
}

// Easing evenly starts again without any panel that its share would use up.
fn trimmed(widths: [Length], positions: [Int], excess: Int, easing: Easing) -> List<Length>? {
  // Not a millimeter is lost to rounding.
  claim if result is some(new) { total(new) == total(widths) - excess }
  claim if result is some(new) { differ_only_at(positions, widths, new) }

  if positions.is_empty() { return none }

  // allow(repeated-copy): A wall has at most max_panels.
  var new: List<Length> = widths, left = excess
  for done, at in positions {
    invariant total(new) - left == total(widths) - excess
    invariant done < positions.size or left == 0

    share = left / (positions.size - done)
    new[at] = Length.of(new[at] - share) else {
      if easing == :at_ends { return none }
      return trimmed(widths, positions.filter(other => other != at), excess, easing)
    }

    left -= share
  }

  new
}

spec fn total(widths: [Length]) -> Int { widths.sum(width => Int(width)) }

spec fn differ_only_at(positions: [Int], a: [Length], b: [Length]) -> Bool {
  a.size == b.size and every at in 0..a.size { positions.has(at) or a[at] == b[at] }
}
