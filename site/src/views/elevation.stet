// A wall as it's seen from the lobby, drawn to scale.
import ../rules/flitch { Flitch }
import ../rules/wall { Wall }
import ../words { mm, panel_mark }
import ./veneer { Veneer }

// The tallest that a wall is drawn, as a percentage of the sheet's width.
const max_height = 31.0

// A stretch of the sheet's width, in percent.
pub data Span { left: F64, width: F64 }

fn wall_span(wall: Wall) -> Span {
  width = min(100.0, max_height * F64(wall.drawn_width()) / F64(wall.layout.height))
  Span { left: (100.0 - width) / 2.0, width }
}

pub fn panel_span(wall: Wall, at: Int) -> Span {
  whole = wall_span(wall)
  scale = whole.width / F64(wall.drawn_width())
  offset = wall.panels[..at].sum(panel => Int(panel.width) + wall.layout.reveal)
  Span { left: whole.left + F64(offset) * scale, width: F64(wall.panels[at].width) * scale }
}

// `over` is drawn on top of each panel, and is given the panel's position.
pub view Elevation(id: Int, wall: Wall, flitch: Flitch?, over: view(Int)) {
  <div class="elevation" style.width="{wall_span(wall).width}%">
    <div class="dimension"><span>"{mm(wall.drawn_width())} drawn"</span></div>
    <div class="widths">
      for at, panel in wall.panels key at {
        <span style.flex-grow={panel.width}>"{panel.width}"</span>
      }
    </div>
    <Faces wall={wall} flitch={flitch} is_large>
      view over(at) {
        <span class="mark">{panel_mark(id, at)}</span>
        over(at)
      }
    </Faces>
  </div>
}

// Just the panels, as wide as their parent.
pub view Faces(wall: Wall, flitch: Flitch?, is_large: Bool = false, over: view(Int)) {
  live width = F64(wall.drawn_width())

  <div class="faces" style.aspect-ratio={@width / F64(wall.layout.height)}>
    for at, panel in wall.panels key at {
      <div class="face" data-stage={panel.stage} style.width="{100.0 * F64(panel.width) / @width}%">
        if panel.leaf is some(leaf) and flitch is some(source) {
          <div class="wood">
            <Veneer
              leaf={leaf}
              flitch={source}
              detail={if is_large { :full } else { :thumbnail }}
              is_flipped={wall.is_flipped(at)}
            />
          </div>
        }
        over(at)
      </div>
    }
  </div>
}
