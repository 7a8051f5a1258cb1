// Shows what a damaged panel or a gap in a run will cost, before anything is changed.
import widgets/dialog
import ../other_tab { check_stake_or_warn, whole_set }
import ../rules/job { Job }
import ../rules/panel { Place }
import ../rules/repair { Repair }
import ../rules/trial
import ../screen
import ../shop
import ../words { marks_in_brief }
import ./face_warning { FaceWarning }
import ./spare_warning { SpareWarning }
import ./spread { Preview }
import ./veneer_warning { VeneerWarning }

// `id` is a wall of the set. Without a `damaged` panel, this completes the set's run.
pub view RepairDialog(id: Int, damaged: Place?) {
  live plan = if damaged is some(place) {
    repair.for_damage(shop.job, place.wall, place.at)
  } else {
    repair.for_gaps(shop.job, id)
  }

  live title = if damaged is some(place) {
    "Damage to {words.mark(place)}"
  } else {
    "Complete the run"
  }

  live panel = if damaged is some(place) { shop.job.panel(place) } else { none }
  var opened_on = shop.current

  fn check_set_or_warn() -> Bool { check_stake_or_warn(@opened_on, job => whole_set(job, id)) }

  // If another tab deals with this damage first, the plan here would be for its replacement.
  task close_if_overtaken {
    run while damaged is some(place) and @panel?.leaf != @opened_on.job.panel(place)?.leaf

    if not check_set_or_warn() { screen.close() }
  }

  <dialog.Dialog class="roomy" aria-label={@title} on.close={screen.close()}>
    <h2>{@title}</h2>
    if @plan is some(found) {
      <Outcome id={id} plan={found}/>
    } else {
      <div class="outcome" data-weight="impossible">
        <h3>"There isn't the veneer for it"</h3>
        <p>
          "No matching run is left. Add a flitch of the same species and slicing, or release another set's leaves."
        </p>
      </div>
      if damaged is some(place) {
        <FaceWarning warning={if_scrapped(scrap_warning(shop.job, place))}/>
      }
    }
    if @panel is some(it) and it.is_finished() {
      <p class="recall muted">
        "The rest of the set returns to Cut, even from the wall, so that it's all finished together."
      </p>
    }
    if @plan is some(found) { <Changes plan={found}/> }
    <footer>
      <button class="ghost" autofocus on.click={screen.close()}>"Cancel"</button>
      if damaged is some(place) {
        <button on.click={if check_set_or_warn() and shop.scrap(place) { screen.close() }}>
          "Scrap it and decide later"
        </button>
      }
      if @plan is some(found) {
        <button
          class="primary"
          on.click={if check_set_or_warn() and shop.make_repair(id, found) { screen.close() }}
        >
          "Go ahead"
        </button>
      }
    </footer>
  </dialog.Dialog>
}

view Outcome(id: Int, plan: Repair) {
  // On a small phone, what's said above the preview can push it under the buttons.
  task show_damage {
    _ = await Window.next_frame()
    Window.scroll_into_view("damaged-panel")
  }

  job = trial.of(shop.job, it => plan.apply(edit it, id)).job() else return

  <div class="outcome" data-weight={if plan.remade.is_empty() { "light" } else { "heavy" }}>
    <h3>{headline(plan)}</h3>
    <p>{reasons(shop.job, job, id).join(" ")}</p>
  </div>
  <VeneerWarning before={shop.job} after={job} id={id}/>
  <FaceWarnings repaired={job} damaged={plan.damaged}/>
  <SpareWarning before={shop.job} after={job} id={id}/>
  <Preview job={job} focus={focus(shop.job, id, plan)}>
    view over(place) {
      if shop.job.panel(place)?.leaf == plan.leaves.get(place) { return }
      is_damaged = plan.damaged == place
      <div
        class="flag"
        class.damaged={is_damaged}
        id={if is_damaged { "damaged-panel" } else { none }}
      >
        <span>{role(plan, place)}</span>
      </div>
    }
  </Preview>
}

// A repair may remake more than the damaged panel, so the two buttons can turn different ones.
view FaceWarnings(repaired: Job, damaged: Place?) {
  of_repair = face_warning.of_change(shop.job, repaired)
  of_scrap = if damaged is some(place) { scrap_warning(shop.job, place) } else { of_repair }

  if of_repair == of_scrap {
    <FaceWarning warning={of_repair}/>
  } else {
    <FaceWarning warning={of_repair.map(text => "If you go ahead: {text}")}/>
    <FaceWarning warning={if_scrapped(of_scrap)}/>
  }
}

fn scrap_warning(job: Job, damaged: Place) -> Text? {
  face_warning.of_trying(job, it => it.scrap(damaged.wall, damaged.at))
}

fn if_scrapped(warning: Text?) -> Text? {
  warning.map(text => "If you scrap it and decide later: {text}")
}

view Changes(plan: Repair) {
  <ul class="changes">
    for place, leaf in plan.leaves key place {
      had = shop.job.panel(place)?.leaf
      if had == leaf { continue }
      was = had.map(it => "leaf {it.number}") else "no leaf"
      <li><strong>{words.mark(place)}</strong>" {was} → {leaf.number}"</li>
    }
  </ul>
}

// The damaged panel, or else the first that's waiting for a leaf.
fn focus(job: Job, id: Int, plan: Repair) -> Place {
  plan.damaged
    else plan.leaves.keys().first_where(place => job.panel(place)?.leaf is none)
    else Place { wall: id, at: 0 }
}

fn role(plan: Repair, place: Place) -> Text {
  if plan.damaged == place { return "Damaged" }
  if plan.remade.has(place) { "Remake" } else { "New leaf" }
}

fn headline(plan: Repair) -> Text {
  if not plan.remade.is_empty() {
    return "{marks_in_brief(plan.remade)} must go back and be remade too"
  }

  if plan.moved.is_empty() { return "A spare leaf will do" }
  "No neighbor is lost, since {marks_in_brief(plan.moved)} can still change leaves"
}

fn reasons(before: Job, after: Job, id: Int) -> List<Text> {
  flitch = after.flitches.get(after.flitch_id_of_set(id) else return []) else return []
  whole = if after.set_of(id).size > 1 { "set" } else { "wall" }
  var sentences: List<Text> = [
    "Leaves keep their order along the {whole}.",
    words.skip_rule(flitch),
  ]
  if after.flitch_id_of_set(id) != before.flitch_id_of_set(id) {
    sentences.push("The whole {whole} moves to {flitch.name}.")
  }

  sentences
}
