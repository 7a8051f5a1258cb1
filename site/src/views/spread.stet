import ../rules/job { Job }
import ../rules/panel { Place }
import ./elevation { Elevations }
import ./stack { RunStack }

// Walls above the leaves that they draw on. A long row is wider than its parent, so that its panels
// stay wide enough to press.
view Row(job: Job, ids: List<Int>, over: view(Place)) {
  panel_count = ids.sum(id => Int(job.walls[id].panels.size))

  <div style.min-width="{panel_count * 36 + (ids.size - 1) * 18}px">
    <Elevations job={job} ids={ids}>
      view over(place) { over(place) }
    </Elevations>
    <RunStack job={job} ids={ids}/>
  </div>
}

// One wall, as it is.
pub view Spread(job: Job, id: Int, over: view(Place)) {
  if not job.walls.has(id) { return }

  <div class="spread">
    <Row job={job} ids={[id]}>
      view over(place) { over(place) }
    </Row>
  </div>
}

// A wall's whole set, as a run or a repair would leave it.
pub view Preview(job: Job, id: Int, over: view(Place)) {
  <div class="spread preview">
    <Row job={job} ids={job.set_of(id)}>
      view over(place) { over(place) }
    </Row>
  </div>
}
