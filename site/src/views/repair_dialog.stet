// Shows what a damaged panel or a gap in a run will cost, before anything is changed.
import widgets/dialog
import ../rules/job { Job }
import ../rules/panel { Panel, Place }
import ../rules/repair { Inroad, Repair }
import ../rules/wall { Wall }
import ../screen
import ../shop
import ../words { panel_mark, panel_marks }
import ./spread { Spread }

pub view RepairDialog(id: Int, damaged: Int?) {
  live plan = if damaged is some(at) {
    repair.for_damage(shop.job, id, at)
  } else {
    repair.for_gaps(shop.job, id)
  }

  live title = if damaged is some(at) {
    "Damage to {panel_mark(id, at)}"
  } else {
    "Complete the run"
  }

  live panel = panel_at(shop.job, id, damaged)
  var reported_leaf = @panel?.leaf

  // If another tab deals with this damage first, going ahead here would scrap the replacement.
  task close_if_overtaken {
    run while @panel?.leaf != @reported_leaf

    screen.close()
  }

  <dialog.Dialog class="roomy" aria-label={@title} on.close={screen.close()}>
    <h2>{@title}</h2>
    if @plan is some(found) and shop.job.walls.get(id) is some(wall) {
      <Outcome id={id} wall={wall} plan={found}/>
    } else {
      <div class="outcome" data-weight="impossible">
        <h3>"There isn't the veneer for it"</h3>
        <p>
          "No matching run is left. Add a flitch of the same species and slicing, or release another wall's leaves."
        </p>
      </div>
    }
    if @panel is some(it) and it.is_finished() {
      <p class="recall muted">
        "The rest of the set returns to Cut, even from the wall, so that it's all finished together."
      </p>
    }
    <footer>
      <button class="ghost" autofocus on.click={screen.close()}>"Cancel"</button>
      if damaged is some(at) {
        <button on.click={if shop.scrap(Place { wall: id, at }) { screen.close() }}>
          "Scrap it and decide later"
        </button>
      }
      if @plan is some(found) {
        <button class="primary" on.click={if shop.make_repair(id, found) { screen.close() }}>
          "Go ahead"
        </button>
      }
    </footer>
  </dialog.Dialog>
}

view Outcome(id: Int, wall: Wall, plan: Repair) {
  job = tried(shop.job, id, plan) else return
  repaired = job.walls.get(id) else return

  <div class="outcome" data-weight={if plan.remade.is_empty() { "light" } else { "heavy" }}>
    <h3>{headline(id, plan)}</h3>
    <p>{reasons(job, wall, repaired).join(" ")}</p>
  </div>
  for inroad in repair.inroads(shop.job, job, id) {
    <p class="alert warning">{inroad_warning(job, inroad)}</p>
  }
  <Spread job={job} id={id} is_preview>
    view over(at) {
      if wall.panels.get(at)?.leaf == plan.leaves.get(at) { return }
      <div class="flag" class.damaged={plan.damaged == at}><span>{role(plan, at)}</span></div>
    }
  </Spread>
  <ul class="changes">
    for at, panel in wall.panels key at {
      leaf = plan.leaves.get(at) else continue
      if panel.leaf == leaf { continue }
      was = panel.leaf.map(it => "leaf {it.number}") else "no leaf"
      <li><strong>{panel_mark(id, at)}</strong>" {was} → {leaf.number}"</li>
    }
  </ul>
}

fn panel_at(job: Job, id: Int, at: Int?) -> Panel? { (try job.walls.get(id)).panels.get(try at) }

fn tried(take job: Job, id: Int, plan: Repair) -> Job? {
  plan.apply(edit job, id) catch _ { return none }
  job
}

fn role(plan: Repair, at: Int) -> Text {
  if plan.damaged == at { "Damaged" } else if plan.remade.has(at) { "Remake" } else { "New leaf" }
}

fn headline(id: Int, plan: Repair) -> Text {
  if not plan.remade.is_empty() {
    return "{panel_marks(id, plan.remade)} must go back and be remade too"
  }

  if plan.moved.is_empty() { return "A spare leaf will do" }
  "No neighbor is lost, since {panel_marks(id, plan.moved)} can still change leaves"
}

fn reasons(job: Job, wall: Wall, repaired: Wall) -> List<Text> {
  flitch = job.flitch_of(repaired) else return []
  var sentences: List<Text> = ["Leaves keep their order along the wall.", words.skip_rule(flitch)]
  if repaired.flitch_id() != wall.flitch_id() {
    sentences.push("The whole wall moves to {flitch.name}.")
  }

  sentences
}

fn inroad_warning(job: Job, inroad: Inroad) -> Text {
  numbers = words.series(inroad.leaves.map(leaf => "{leaf.number}"))
  spares = if inroad.leaves.size == 1 {
    "Leaf {numbers} is a spare"
  } else {
    "Leaves {numbers} are spares"
  }

  taken = "{spares} in {job.walls[inroad.wall].name}'s run."
  if inroad.uncovered.is_empty() { return taken }
  "{taken} {panel_marks(inroad.wall, inroad.uncovered)} will no longer have a spare near enough."
}
