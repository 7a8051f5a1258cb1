// A flitch's leaves, fanned out in the order that they were sliced.
import ../rules/flitch { Flitch }
import ../rules/job { Job }
import ../rules/stock { Fate, Stocked }
import ../words
import ./elevation { Span, panel_span, wall_spans }
import ./veneer { Veneer }

// This many fit under an elevation with their numbers still legible.
const leaves_shown = 32

// The stack that some walls of a set draw on, with a ribbon from each panel above down to its leaf.
pub view RunStack(job: Job, ids: List<Int>) {
  flitch_id = ids.filter_map(id => job.walls[id].flitch_id()).first() else return
  flitch = job.flitches.get(flitch_id) else return
  shown = stock.around(stock.of(job, flitch_id), ids, leaves_shown)
  spans = wall_spans(job, ids)
  pitch = min(5.0, 100.0 / F64(shown.size))
  width = pitch * F64(shown.size)

  <svg class="ribbons" viewBox="0 0 100 10" preserveAspectRatio="none" aria-hidden="true">
    for index, stocked in shown {
      if stocked.place is some(place) and spans.get(place.wall) is some(whole) {
        foot = Span { left: 50.0 - width / 2.0 + F64(index) * pitch, width: pitch }
        <path d={ribbon(panel_span(job.walls[place.wall], whole, place.at), foot)}/>
      }
    }
  </svg>
  <ol class="run-stack" style.width="{width}%" aria-label="Leaves of {flitch.name}">
    for stocked in shown {
      <li class.elsewhere={stocked.place is some(place) and not ids.has(place.wall)}>
        <LeafTile stocked={stocked} flitch={flitch}/>
      </li>
    }
  </ol>
}

fn ribbon(head: Span, foot: Span) -> Text {
  (a, b) = inset_edges(head)
  (c, d) = inset_edges(foot)
  "M{a} 0C{a} 6 {c} 4 {c} 10H{d}C{d} 4 {b} 6 {b} 0Z"
}

fn inset_edges(span: Span) -> (Text, Text) {
  ((span.left + span.width * 0.1).to_fixed(2), (span.left + span.width * 0.9).to_fixed(2))
}

pub view LeafTile(stocked: Stocked, flitch: Flitch) {
  <span class="leaf-tile" data-fate={stocked.fate}>
    <span class="slice"><Veneer leaf={stocked.leaf} flitch={flitch}/></span>
    <span class="ordinal">"{stocked.leaf.number}"</span>
    <span class="sr-only">" {stocked.fate.name} "</span>
    <b class="owner">
      if stocked.place is some(place) { {words.mark(place)} }
    </b>
  </span>
}

// How many leaves have met each fate, which doubles as the key to the tiles' colors.
pub view Tally(stack: List<Stocked>) {
  <ul class="tally">
    for fate in Fate.all {
      <li data-fate={fate}>"{stack.count(it => it.fate == fate)} {fate.name}"</li>
    }
  </ul>
}
