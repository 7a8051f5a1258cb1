import ../rules/job { Job }
import ../rules/panel { Place }
import ./elevation { Elevations, panel_span, wall_spans }
import ./scroller { Scroller }
import ./stack { RunStack }

// Walls above the leaves that they draw on. A long row is wider than its parent, so that its panels
// stay wide enough to press.
view Row(job: Job, ids: List<Int>, over: view(Place)) {
  panel_count = ids.sum(id => Int(job.walls[id].panels.size))

  <div style.min-width="{panel_count * 36 + (ids.size - 1) * 18}px">
    <Elevations job={job} ids={ids}>
      view over(place) { over(place) }
    </Elevations>
    <RunStack job={job} ids={ids}/>
  </div>
}

// One wall, as it is.
pub view Spread(job: Job, id: Int, over: view(Place)) {
  if not job.walls.has(id) { return }

  <div class="spread">
    <Row job={job} ids={[id]}>
      view over(place) { over(place) }
    </Row>
  </div>
}

// The whole set of the panel in `focus`, as a run or a repair would leave it. It opens on that
// panel.
pub view Preview(job: Job, focus: Place, over: view(Place)) {
  ids = job.set_of(focus.wall)
  whole = wall_spans(job, ids).get(focus.wall) else return
  span = panel_span(job.walls[focus.wall], whole, focus.at)

  <Scroller middle={span.left + span.width / 2.0}>
    <div class="preview">
      <Row job={job} ids={ids}>
        view over(place) { over(place) }
      </Row>
    </div>
  </Scroller>
}
