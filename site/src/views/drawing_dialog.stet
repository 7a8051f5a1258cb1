// Draws a new wall, or revises one.
import unicode
import widgets/dialog
import ../dimensions
import ../other_tab { check_stake_or_warn, whole_set }
import ../rules/drawing { Drawing, Gap, Layout, Matching, max_panels }
import ../rules/job { Job }
import ../rules/panel { Length, Panel, Place }
import ../rules/trial { Trial }
import ../screen
import ../shop
import ../words { mm }
import ./face_warning { FaceWarning }

// `id` is none for a new wall.
pub view DrawingDialog(id: Int?) {
  live original = if id is some(key) { shop.job.walls.get(key) } else { none }
  live start = @original?.drawing() else Drawing { widths: [600, 600, 600, 600] }
  var opened_on = shop.current
  var name: Text = @original?.name else ""
  var widths = dimensions.write(@start.widths)
  var height: Length? = @start.layout.height
  var reveal_width: Gap? = @start.layout.reveal
  var tolerance: Gap? = @start.layout.tolerance
  var matching = @start.layout.matching
  live draft = read_drawing(@widths, @height, @reveal_width, @tolerance, @matching)
  live outcome = try_redraw(shop.job, id, unicode.trim(@name), @draft)
  live title = if id is some(key) { "Drawing of wall {words.wall_mark(key)}" } else { "New wall" }

  fn save() {
    wanted = @draft else return
    losing = set_back(shop.job, @outcome, id)
    if not check_stake_or_warn(@opened_on, job => at_stake(job, id, losing)) { return }
    if not shop.draw(id, unicode.trim(@name), wanted) { return }
    screen.choose_wall(id else shop.job.walls.keys().max() else 0)
    screen.close()
  }

  fn remove(key: Int) {
    if not check_stake_or_warn(@opened_on, job => whole_set(job, key)) { return }
    if shop.remove_wall(key) { screen.close() }
  }

  <dialog.AlertDialog aria-label={@title} on.close={screen.close()}>
    <h2>{@title}</h2>
    <form on.submit={save()}>
      <label>"Name" <input required pattern=`.*\S.*` value={edit @name}/></label>
      <label>
        "Panel widths (mm)"
        <input id="widths" required value={edit @widths}/>
        <small>"From left to right, as in 400 + 6 x 750 + 400"</small>
      </label>
      <div class="fields">
        <label>"Height (mm)" <input inputmode="numeric" required value={edit @height}/></label>
        <label>
          "Match"
          <select value={edit @matching}>
            for choice in Matching.all { <option value={choice.name}>{choice.label}</option> }
          </select>
        </label>
        <label>
          "Reveal (mm)" <input inputmode="numeric" required value={edit @reveal_width}/>
        </label>
        <label>
          "Tolerance (± mm)" <input inputmode="numeric" required value={edit @tolerance}/>
        </label>
      </div>
      <p class="alert" role="status">{forecast(shop.job, id, @draft, @outcome)}</p>
      if @outcome is some(:accepted(job)) {
        <FaceWarning warning={face_warning.of_change(shop.job, job)}/>
      }
      <footer>
        if id is some(key) and @original is some(wall) and not wall.has_cut_panel() {
          <button type="button" class="ghost danger" on.click={remove(key)}>"Remove wall"</button>
        }
        <button type="button" class="ghost" on.click={screen.close()}>"Cancel"</button>
        <button class="primary" disabled={@draft is none}>"Save"</button>
      </footer>
    </form>
  </dialog.AlertDialog>
}

fn read_drawing(
  widths: Str,
  height: Length?,
  gap: Gap?,
  tolerance: Gap?,
  matching: Matching,
) -> Drawing? {
  layout = Layout { height: try height, reveal: try gap, tolerance: try tolerance, matching }
  Drawing { layout, widths: try dimensions.parse(widths) }
}

// It's none for a wall that's new or has gone, and until the form has a drawing in it.
fn try_redraw(job: Job, id: Int?, name: Str, draft: Drawing?) -> Trial? {
  (key, wanted) = (try id, try draft)
  if not job.walls.has(key) { return none }
  trial.of(job, it => it.redraw(key, name, wanted))
}

// The panels that a redraw removes, or sends back a stage.
fn set_back(before: Job, outcome: Trial?, id: Int?) -> List<Place> {
  before.places(id else return []).filter(place => {
    outcome is some(:accepted(after)) and after.panel(place)?.stage != before.panel(place)?.stage
  })
}

// What saving would replace. Other cards may have moved since the form was opened, and will stay.
fn at_stake(job: Job, id: Int?, losing: [Place]) -> (Text, Drawing, List<Panel?>)? {
  wall = try job.walls.get(try id)
  (wall.name, wall.drawing(), losing.map(place => job.panel(place)))
}

// What saving would do to the wall itself.
fn forecast(job: Job, id: Int?, draft: Drawing?, outcome: Trial?) -> Text {
  wanted = draft
    else return "Give every size in whole millimeters, for up to {max_panels} panels. A reveal or a tolerance is at most 100."
  total = "With its reveals, that's {mm(wanted.layout.span(wanted.widths))}."
  if outcome is some(:refused(refusal)) { return words.explain(refusal) }
  (some(key), some(:accepted(changed))) = (id, outcome) else return total
  (before, after) = (job.walls[key], changed.walls[key])

  var sentences: List<Text> = [total]
  if after.excess() is some(excess) {
    sentences.push(
      if after.fits() { "It fits the site." } else { "It's {words.misfit(excess)} for the site." }
    )
  }

  var lapsed = List<Place>()
  for at, panel in before.panels {
    if panel.stage != :drawn and after.panels.get(at)?.stage == :drawn {
      lapsed.push(Place { wall: key, at })
    }
  }

  if not lapsed.is_empty() {
    sentences.push("{words.marks(lapsed)} will need approving again.")
  }

  if after.layout != before.layout and after.has_cut_panel() {
    sentences.push("If a cut panel is remade, it will need approving again.")
  }

  sentences.join(" ")
}
