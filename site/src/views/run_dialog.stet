// Picks a run of leaves for a wall's set, from among those that the rules allow.
import widgets/dialog
import ../other_tab { check_stake_or_warn, whole_set }
import ../rules/job { Job }
import ../rules/matched_set
import ../rules/panel { Place }
import ../rules/run
import ../rules/trial
import ../screen
import ../shop
import ../words
import ./spare_warning { SpareWarning }
import ./spread { Preview }
import ./veneer_warning { VeneerWarning }

pub view RunDialog(id: Int) {
  var opened_on = shop.current
  live set = matched_set.of(shop.job, id)
  live own_first = @set.taken().first()
  var flitch_id = @own_first?.flitch else first_with_room(shop.job, id)
  var first = @own_first?.number else 1
  var spare_every: Int? = none
  live offers = run.offers(shop.job, id, @flitch_id, @spare_every)

  // Another flitch or spacing may rule out the run that was picked, and then the nearest stands in.
  live chosen = @offers.min_by(offer => (offer.run.first.number - @first).abs())?.run

  fn check_set_or_warn() -> Bool { check_stake_or_warn(@opened_on, job => whole_set(job, id)) }

  <dialog.Dialog class="roomy" aria-label="Choose a run" on.close={screen.close()}>
    <h2>
      "Choose a run for {if @set.walls.size > 1 { "walls" } else { "wall" }} "
      {words.series(@set.walls.map(words.wall_mark))}
    </h2>
    <div class="fields">
      <label>
        "Flitch"
        <select value={edit @flitch_id}>
          for each, flitch in shop.job.flitches key each {
            <option value={each}>"{flitch.name}, {flitch.species.label}"</option>
          }
        </select>
      </label>
      <label>
        "Hold back a spare"
        <select value={edit @spare_every}>
          <option value="">"Never"</option>
          for period in 1..=6 {
            <option value={period}>"After every {words.panels(period)}"</option>
          }
        </select>
      </label>
      <label>
        "Leaves"
        <select value={@chosen?.first.number else 0} on.change={@first = value}>
          for offer in @offers key offer.run.first {
            <option value={offer.run.first.number}>
              "{offer.run.first.number} to {offer.last.number}"
            </option>
          }
        </select>
      </label>
    </div>
    if @chosen is some(picked)
        and trial.of(shop.job, it => picked.assign(edit it, id)) is :accepted(job) {
      <VeneerWarning before={shop.job} after={job} id={id}/>
      <SpareWarning before={shop.job} after={job} id={id}/>
      <Preview job={job} focus={Place { wall: id, at: 0 }}/>
    } else {
      <p class="alert warning">
        "There's no run long enough here. Hold back fewer spares, pick another flitch, or add one under Veneer."
      </p>
    }
    <footer>
      <button class="ghost" on.click={screen.close()}>"Cancel"</button>
      if @own_first is not none {
        <button on.click={if check_set_or_warn() and shop.release(id) { screen.close() }}>
          "Release its leaves"
        </button>
      }
      <button
        class="primary"
        disabled={@chosen is none}
        on.click={
          if check_set_or_warn() and shop.assign(id, @chosen else return) { screen.close() }
        }
      >
        "Assign"
      </button>
    </footer>
  </dialog.Dialog>
}

fn first_with_room(job: Job, id: Int) -> Int {
  ids = job.flitches.keys()
  ids.first_where(flitch_id => not run.offers(job, id, flitch_id, none).is_empty())
    else ids.first()
    else 0
}
