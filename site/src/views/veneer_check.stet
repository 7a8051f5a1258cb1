// Where a set's leaves come from, and how well it's insured against damage.
import ../rules/matched_set { MatchedSet }
import ../rules/spares
import ../rules/stock
import ../screen
import ../shop
import ../words
import ./stack { Tally }

pub view VeneerCheck(id: Int) {
  live set = matched_set.of(shop.job, id)
  live flitch_id = shop.job.flitch_id_of_set(id)

  <section class="check" id="veneer-check">
    <h3>
      if @set.walls.size > 1 { "Veneer of the set" } else { "Veneer" }
    </h3>
    if @flitch_id is some(key) and shop.job.flitches.get(key) is some(flitch) {
      <p><strong>{flitch.name}</strong>" {words.timber(flitch)}"</p>
      <Tally stack={stock.of(shop.job, key)}/>
      <Cover id={id} set={@set}/>
    } else {
      <p class="wary">"No leaves are assigned yet."</p>
    }
    if not @set.panels.any(panel => panel.is_cut()) {
      <button on.click={screen.open(:run(id))}>
        if @flitch_id is none { "Assign leaves…" } else { "Change leaves…" }
      </button>
    }
  </section>
}

view Cover(id: Int, set: MatchedSet) {
  live bare_count = set.panels.count(panel => panel.leaf is none)
  live covered = spares.covered(shop.job, set)

  if @bare_count > 0 {
    <p class="cover wary">"The run is short of {words.leaves(@bare_count)}."</p>
    <button on.click={screen.open(:gaps(id))}>"Complete the run…"</button>
  } else {
    <p class="cover">
      if @covered.is_empty() {
        "No spare is near enough to replace a panel by itself."
      } else {
        "There's a spare near enough for {words.marks_in_brief(@covered, conjunction: "or")}."
      }
    </p>
    <p class="muted">"Pick a panel on the wall to see what damage to it would cost."</p>
  }
}
