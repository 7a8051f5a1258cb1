// Walls as they're seen from the lobby, drawn to scale, with their corners opened out flat.
import ../rules/book_match
import ../rules/flitch { Flitch }
import ../rules/job { Job }
import ../rules/panel { Place }
import ../rules/wall { Wall }
import ../words { mm }
import ./veneer { Veneer }

// The tallest that a wall is drawn, as a percentage of the sheet's width.
const max_height = 31.0

// A stretch of the sheet's width, in percent.
pub data Span { left: F64, width: F64 }

// Where each wall of a row goes. They share one scale, and a corner takes half a panel's room.
pub fn wall_spans(job: Job, ids: [Int]) -> Map<Int, Span> {
  walls = ids.map(id => job.walls[id])
  tallest = walls.map(wall => wall.layout.height).max() else return Map()
  drawn = F64(walls.sum(wall => wall.drawn_width()))
  corner = drawn / F64(walls.sum(wall => Int(wall.panels.size))) / 2.0
  length = drawn + corner * F64(ids.size - 1)
  whole = min(100.0, max_height * length / F64(tallest))
  var spans = Map<Int, Span>(), left = (100.0 - whole) / 2.0
  for index, wall in walls {
    width = whole * F64(wall.drawn_width()) / length
    spans[ids[index]] = Span { left, width }
    left += width + whole * corner / length
  }

  spans
}

// `whole` is the span of the panel's wall.
pub fn panel_span(wall: Wall, whole: Span, at: Int) -> Span {
  scale = whole.width / F64(wall.drawn_width())
  offset = wall.panels[..at].sum(panel => Int(panel.width) + wall.layout.reveal)
  Span { left: whole.left + F64(offset) * scale, width: F64(wall.panels[at].width) * scale }
}

// `over` is drawn on top of each panel.
pub view Elevations(job: Job, ids: List<Int>, over: view(Place)) {
  live spans = wall_spans(job, ids)

  <div class="elevations" class.joined={ids.size > 1}>
    for index, id in ids key id {
      (wall, span) = (job.walls[id], @spans[id])
      if index > 0 {
        before = @spans[ids[index - 1]]
        <div class="corner" style.width="{span.left - before.left - before.width}%">
          <span>"Corner"</span>
        </div>
      }
      <div class="elevation" style.width="{span.width}%">
        if ids.size > 1 { <p class="wall-name">{words.wall_title(job, id)}</p> }
        <div class="dimension"><span>"{mm(wall.drawn_width())} drawn"</span></div>
        <div class="widths">
          for at, panel in wall.panels key at {
            <span style.flex-grow={panel.width}>"{panel.width}"</span>
          }
        </div>
        <Faces
          wall={wall}
          flitch={job.flitch_of(wall)}
          starts_turned={book_match.starts_turned(job, id)}
          is_large
        >
          view over(at) {
            place = Place { wall: id, at }
            <span class="mark">{words.mark(place)}</span>
            over(place)
          }
        </Faces>
      </div>
    }
  </div>
}

// Just the panels, as wide as their parent.
pub view Faces(
  wall: Wall,
  flitch: Flitch?,
  starts_turned: Bool,
  is_large: Bool = false,
  over: view(Int),
) {
  live width = F64(wall.drawn_width())

  <div class="faces" style.aspect-ratio={@width / F64(wall.layout.height)}>
    for at, panel in wall.panels key at {
      <div class="face" data-stage={panel.stage} style.width="{100.0 * F64(panel.width) / @width}%">
        if panel.leaf is some(leaf) and flitch is some(source) {
          <div class="wood">
            <Veneer
              leaf={leaf}
              flitch={source}
              detail={if is_large { :full } else { :thumbnail }}
              is_turned={wall.is_turned(at, starts_turned)}
            />
          </div>
        }
        over(at)
      </div>
    }
  </div>
}
