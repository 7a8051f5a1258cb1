import unicode
import widgets/dialog
import ../other_tab { check_stake_or_warn }
import ../rules/flitch { Flitch, LeafCount, Skip, Slicing, Species }
import ../rules/job { Job }
import ../rules/stock
import ../screen
import ../shop

const blank = Flitch { name: "", leaf_count: 24, max_skip: 2 }

// `id` is none for a new flitch.
pub view FlitchDialog(id: Int?) {
  live start = details_in(shop.job, id)
  live title = if id is none { "New flitch" } else { "Edit flitch" }
  var opened_on = shop.current
  var name = @start.name
  var species = @start.species
  var slicing = @start.slicing
  var leaf_count: LeafCount? = @start.leaf_count
  var max_skip: Skip? = @start.max_skip

  fn save() {
    details = Flitch {
      name: unicode.trim(@name),
      species: @species,
      slicing: @slicing,
      leaf_count: @leaf_count else return,
      max_skip: @max_skip else return,
    }

    if not check_stake_or_warn(@opened_on, job => details_in(job, id)) { return }
    if shop.save_flitch(id, details) { screen.close() }
  }

  // The record of its flawed leaves goes with it.
  fn remove(key: Int) {
    is_safe = check_stake_or_warn(@opened_on, job => (details_in(job, id), stock.of(job, key)))
    if is_safe and shop.remove_flitch(key) { screen.close() }
  }

  <dialog.AlertDialog aria-label={@title} on.close={screen.close()}>
    <h2>{@title}</h2>
    <form on.submit={save()}>
      <label>"Name or log number" <input required pattern=`.*\S.*` value={edit @name}/></label>
      <div class="fields">
        <label>
          "Species"
          <select value={edit @species}>
            for choice in Species.all { <option value={choice.name}>{choice.label}</option> }
          </select>
        </label>
        <label>
          "Slicing"
          <select value={edit @slicing}>
            for choice in Slicing.all { <option value={choice.name}>{choice.label}</option> }
          </select>
        </label>
        <label>"Leaves" <input inputmode="numeric" required value={edit @leaf_count}/></label>
        <label>"Longest skip" <input inputmode="numeric" required value={edit @max_skip}/></label>
      </div>
      <p class="muted">
        "The longest skip is how many leaves can be missing between two neighbors before the jump in the figure shows. Straight grain forgives more."
      </p>
      <footer>
        if id is some(key) {
          <button type="button" class="ghost danger" on.click={remove(key)}>"Remove flitch"</button>
        }
        <button type="button" class="ghost" on.click={screen.close()}>"Cancel"</button>
        <button class="primary">"Save"</button>
      </footer>
    </form>
  </dialog.AlertDialog>
}

fn details_in(job: Job, id: Int?) -> Flitch { job.flitches.get(id else return blank) else blank }
