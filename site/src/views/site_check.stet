// The wall's measured width, set against its drawing.
import ../rules/easing { Easing }
import ../rules/panel { Length }
import ../rules/wall { Wall }
import ../shop
import ../words

pub view SiteCheck(id: Int, wall: Wall) {
  <section class="check" id="site-check">
    <h3>"Site check"</h3>
    // A new key starts the form afresh, so that it shows a width that was recorded elsewhere, and
    // one that was typed for this job can't be recorded in the next.
    <MeasureForm
      key={(shop.current.opening, wall.measured else 0)}
      id={id}
      measured={wall.measured}
    />
    if wall.excess() is some(excess) {
      <Gauge excess={excess} tolerance={wall.layout.tolerance}/>
      <p class="verdict" class.good={wall.fits()} class.bad={not wall.fits()}>
        {verdict(wall, excess)}
      </p>
      if not wall.fits() { <Remedies id={id} wall={wall}/> }
    } else {
      <p class="verdict wary">"Nothing is cut until this wall is measured."</p>
    }
  </section>
}

fn verdict(wall: Wall, excess: Int) -> Text {
  if excess == 0 { return "The drawing and the site agree exactly." }
  side = if wall.fits() { "within" } else { "beyond" }
  "The drawing is {words.misfit(excess)}, which is {side} tolerance."
}

view MeasureForm(id: Int, measured: Length?) {
  var width: Length? = measured

  <form class="measure" on.submit={shop.measure(id, @width else return)}>
    <label>"Measured width (mm)" <input inputmode="numeric" required value={edit @width}/></label>
    <button>"Record"</button>
  </form>
}

// A scale whose middle third is the tolerance. The needle stops at either end.
view Gauge(excess: Int, tolerance: Int) {
  // With half a millimeter added, the needle is always plainly inside the band or outside it.
  offset = F64(excess) / (F64(tolerance) + 0.5) * 100.0 / 6.0

  <div class="gauge" aria-hidden="true">
    <span>"narrow"</span><span>"±{tolerance}"</span><span>"wide"</span>
    <i class="needle" style.left="{(50.0 + offset).round().clamp(2.0, 98.0)}%"></i>
  </div>
}

view Remedies(id: Int, wall: Wall) {
  live choices = Easing.all.filter(way => easing.eased(wall, way) is not none)

  if @choices.is_empty() {
    <p class="muted">
      if wall.panels.all(panel => panel.is_cut()) {
        "No uncut panel can take that up. Measure again, change the reveal, or remake a panel."
      } else {
        "That's too much to share among the uncut panels. Edit the drawing, or measure again."
      }
    </p>
  } else {
    <div class="remedies" role="group" aria-label="Redraw to fit">
      for way in @choices {
        <button class="small" on.click={shop.ease(id, way)}>
          if way == :evenly { "Redraw evenly" } else { "Redraw the ends" }
        </button>
      }
    </div>
  }
}
