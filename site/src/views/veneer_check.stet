// Where a wall's leaves come from, and how well it's insured against damage.
import ../rules/repair
import ../rules/stock
import ../rules/wall { Wall }
import ../screen
import ../shop
import ../words
import ./stack { Tally }

pub view VeneerCheck(id: Int, wall: Wall) {
  <section class="check" id="veneer-check">
    <h3>"Veneer"</h3>
    if wall.flitch_id() is some(flitch_id) and shop.job.flitch_of(wall) is some(flitch) {
      <p><strong>{flitch.name}</strong>" {words.timber(flitch)}"</p>
      <Tally stack={stock.of(shop.job, flitch_id)}/>
      <Cover id={id} wall={wall}/>
    } else {
      <p class="wary">"No leaves are assigned yet."</p>
    }
    if not wall.panels.any(panel => panel.is_cut()) {
      <button on.click={screen.open(:run(id))}>
        if wall.flitch_id() is none { "Assign leaves…" } else { "Change leaves…" }
      </button>
    }
  </section>
}

view Cover(id: Int, wall: Wall) {
  live bare_count = wall.panels.count(panel => panel.leaf is none)
  live covered = repair.covered(shop.job, wall)

  if @bare_count > 0 {
    <p class="cover wary">"The run is short of {words.leaves(@bare_count)}."</p>
    <button on.click={screen.open(:gaps(id))}>"Complete the run…"</button>
  } else {
    <p class="cover">
      if @covered.is_empty() {
        "No spare is near enough to replace a panel by itself."
      } else {
        "There's a spare near enough for {words.panel_marks(id, @covered, conjunction: "or")}."
      }
    </p>
    <p class="muted">"Pick a panel on the wall to see what damage to it would cost."</p>
  }
}
