import ./sample
import ./views/elevation { Elevation }

const job = sample.lobby()

view Page() {
  <main class="flow">
    <h1>{job.name}</h1>
    for id, wall in job.walls key id {
      <h2>{wall.name}</h2>
      <Elevation id={id} wall={wall} flitch={job.flitch_of(wall)}/>
    }
  </main>
}
