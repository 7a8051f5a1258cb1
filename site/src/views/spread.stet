import ../rules/job { Job }
import ./elevation { Elevation }
import ./stack { RunStack }

// A wall above the leaves that it draws on. A long one scrolls sideways, so that its panels stay
// wide enough to press.
pub view Spread(job: Job, id: Int, is_preview: Bool = false, over: view(Int)) {
  wall = job.walls.get(id) else return

  <div class="spread" class.preview={is_preview}>
    <div style.min-width="{wall.panels.size * 36}px">
      <Elevation id={id} wall={wall} flitch={job.flitch_of(wall)}>
        view over(at) { over(at) }
      </Elevation>
      <RunStack job={job} id={id}/>
    </div>
  </div>
}
