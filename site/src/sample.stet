// The job that a first visit opens. Each of its walls is held up by something different.
import ./rules/drawing { Drawing, Layout }
import ./rules/flitch { Flitch }
import ./rules/job { Job }
import ./rules/panel { Leaf, Length, Stage }
import ./rules/run { Run }

pub fn lobby() -> Job {
  build_lobby() catch _ { panic("the sample breaks a rule") }
}

fn build_lobby() -> Job {
  var job = Job("Harbor Tower lobby")
  walnut = job.add_flitch(Flitch { name: "W-214", leaf_count: 30, max_skip: 3 })
  oak = job.add_flitch(Flitch {
    name: "O-88",
    species: :oak,
    slicing: :quarter,
    leaf_count: 16,
    max_skip: 4,
  })

  _ = job.add_flitch(Flitch { name: "C-31", species: :cherry, leaf_count: 12, max_skip: 2 })

  reception = job.add_wall("Reception", even(8, 800, Layout {}))
  job.measure(reception, 6443)
  Run { first: Leaf { flitch: walnut, number: 3 }, spare_every: 4 }.assign(edit job, reception)
  bring(edit job, reception, 8, :finished)
  bring(edit job, reception, 4, :installed)

  elevators = job.add_wall("Elevator hall", even(5, 750, Layout {}))
  job.measure(elevators, 3756)
  Run { first: Leaf { flitch: walnut, number: 16 } }.assign(edit job, elevators)
  bring(edit job, elevators, 5, :approved)

  lounge = job.add_wall("Lounge", even(7, 600, Layout { height: 2100, matching: :slip }))
  job.measure(lounge, 4234)
  Run { first: Leaf { flitch: oak, number: 2 } }.assign(edit job, lounge)
  bring(edit job, lounge, 7, :measured)
  bring(edit job, lounge, 4, :cut)

  _ = job.add_wall("Mail alcove", even(4, 650, Layout { height: 2100 }))
  job
}

fn even(count: Size, width: Length, layout: Layout) -> Drawing {
  Drawing { layout, widths: List.filled(count, width) }
}

// Takes the first `count` panels of a wall through every stage up to `goal`.
fn bring(edit job: Job, id: Int, count: Int, goal: Stage) {
  for stage in Stage.all[..Int(goal) + 1] {
    for at in 0..count {
      if not job.walls[id].panels[at].has_reached(stage) { job.move(id, at, stage) }
    }
  }
}
