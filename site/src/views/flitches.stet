// Every flitch on the job, leaf by leaf.
import icons { Icon }
import widgets/dialog
import ../other_tab { check_stake_or_warn }
import ../rules/flitch { Flitch }
import ../rules/stock { Stocked }
import ../screen
import ../shop
import ../words
import ./stack { LeafTile, Tally }

pub view Flitches() {
  <header class="heading">
    <h2>"Veneer"</h2>
    <p class="muted">
      "A flitch is the leaves of one log, in order. Pick a spare to mark it flawed, or a taken leaf to see its wall."
    </p>
    <button class="primary" on.click={screen.open(:flitch(none))}>
      <Icon name={icons.plus}/>"Add a flitch"
    </button>
  </header>
  if shop.job.flitches.is_empty() {
    <p class="empty paper">"There's no veneer on this job yet."</p>
  }
  for id, flitch in shop.job.flitches key id { <FlitchCard id={id} flitch={flitch}/> }
}

view FlitchCard(id: Int, flitch: Flitch) {
  live leaves = stock.of(shop.job, id)

  action pick(stocked: Stocked) {
    skip if running

    if stocked.place is some(place) { return screen.choose_wall(place.wall) }
    opened_on = copy shop.current
    is_sure = await dialog.confirm(
      "Is leaf {stocked.leaf.number} flawed?",
      detail: "It will never be used, and runs will step over it.",
      accept: "Discard it",
      is_destructive: true,
    )
    if is_sure and check_stake_or_warn(opened_on, job => job.flitches.get(id)) {
      shop.discard(stocked.leaf)
    }
  }

  <section class="flitch paper" id="flitch-{id}">
    <header>
      <hgroup>
        <h3>"{flitch.name} · {words.timber(flitch)}"</h3>
        <p>{words.skip_rule(flitch)}</p>
      </hgroup>
      <Tally stack={@leaves}/>
      <button class="ghost" aria-label="Edit {flitch.name}" on.click={screen.open(:flitch(id))}>
        <Icon name={icons.pencil}/>"Edit"
      </button>
    </header>
    <div class="leaves">
      for stocked in @leaves {
        <button
          class="plain"
          aria-label="{flitch.name} leaf {stocked.leaf.number}, {stocked.fate.name}"
          disabled={stocked.fate == :spent}
          on.click={pick(stocked)}
        >
          <LeafTile stocked={stocked} flitch={flitch}/>
        </button>
      }
    </div>
  </section>
}
