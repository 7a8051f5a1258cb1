import ../grain { Detail }
import ../rules/flitch { Flitch }
import ../rules/panel { Leaf }

// A picture of one leaf, stretched to fill its parent.
pub view Veneer(leaf: Leaf, flitch: Flitch, detail: Detail = :thumbnail, is_turned: Bool = false) {
  live figure = grain.of(leaf, flitch.slicing, detail)

  <svg
    class="veneer {flitch.species.name} {detail.name}"
    class.turned={is_turned}
    viewBox="0 0 100 100"
    preserveAspectRatio="none"
    aria-hidden="true"
  >
    <path class="shade" d={@figure.streaks}/>
    <path class="streaks" d={@figure.streaks}/>
    <path class="latewood" d={@figure.bold}/>
    <path class="bold" d={@figure.bold}/>
    <path class="fine" d={@figure.fine}/>
  </svg>
}
