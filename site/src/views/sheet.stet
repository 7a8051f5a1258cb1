// One wall: its elevation, the veneer that it draws on, and what it needs next.
import icons { Icon }
import ../rules/book_match
import ../rules/progress
import ../rules/wall { Wall }
import ../screen
import ../shop
import ../words { mm }
import ./corners { Corners }
import ./panel_menu { PanelMenu }
import ./site_check { SiteCheck }
import ./spread { Spread }
import ./veneer_check { VeneerCheck }

pub view Sheet(id: Int, wall: Wall) {
  start = if book_match.starts_turned(shop.job, id) { ", starts turned over" } else { "" }

  <section class="wall-sheet paper">
    <div class="drawing">
      <header>
        <hgroup>
          <h2>{wall.name}</h2>
          <p>
            "{words.panels(wall.panels.size)} · {wall.layout.matching.label}{start} · {mm(wall.layout.height)} high"
          </p>
        </hgroup>
        <button class="ghost" on.click={screen.open(:drawing(id))}>
          <Icon name={icons.pencil_ruler}/>"Edit drawing"
        </button>
        <NextStepButton id={id}/>
      </header>
      <Corners id={id}/>
      <Spread job={shop.job} id={id}>
        view over(place) {
          panel = shop.job.panel(place) else return
          <PanelMenu class="plain face-button" purpose="Panel" place={place}>
            <span class="stage-tag" data-stage={panel.stage}>{panel.stage.label}</span>
          </PanelMenu>
        }
      </Spread>
    </div>
    <aside>
      <SiteCheck id={id} wall={wall}/>
      <VeneerCheck id={id}/>
    </aside>
  </section>
}

view NextStepButton(id: Int) {
  step = progress.next_step(shop.job, id)
  label = words.next_step(step)

  match step {
    :advance(to, ready) => {
      // The button turns into the step after, which a double click mustn't take as well.
      <button
        class="primary next"
        on.click={if event.click_count < 2 { shop.move_all(id, ready, to) }}
      >
        {label}<Icon name={icons.arrow_right}/>
      </button>
    }
    :held(:set_not_cut) => <span class="next wary"><Icon name={icons.lock}/>{label}</span>
    :held(_) => <span class="next wary"><Icon name={icons.lock}/>"Cutting is held"</span>
    :done => <span class="next good"><Icon name={icons.check}/>{label}</span>
  }
}
