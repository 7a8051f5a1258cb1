import browser
import icons { Icon }

// A box that scrolls sideways, and says when there's more to either side. It opens with `middle`,
// a percentage of its content's width, as near its own middle as it can go.
pub view Scroller(middle: F64, children: view()) {
  var box: HTMLElement? = none
  var has_more_left = false
  var has_more_right = false

  fn measure() {
    element = @box else return

    // Widths are rounded to whole pixels, and the position isn't.
    @has_more_left = element.scroll_left > 1.0
    @has_more_right = element.scroll_left + 1.0 < F64(element.scroll_width - element.client_width)
  }

  // A dialog has no size until it's open, so this waits to be told of one.
  fn resized(element: HTMLElement) {
    if @box is none and element.client_width > 0 {
      @box = element
      element.scroll_left =
        F64(element.scroll_width) * middle / 100.0 - F64(element.client_width) / 2.0
    }

    measure()
  }

  fn turn_page(way: F64) {
    element = @box else return
    element.scroll_by(left: way * F64(element.client_width) * 0.8)
  }

  <div class="scroller" class.more-left={@has_more_left} class.more-right={@has_more_right}>
    if @has_more_left or @has_more_right {
      <div class="pages">
        <button
          type="button"
          class="small"
          disabled={not @has_more_left}
          on.click={turn_page(-1.0)}
        >
          <Icon name={icons.chevron_left}/>"More to the left"
        </button>
        <button
          type="button"
          class="small"
          disabled={not @has_more_right}
          on.click={turn_page(1.0)}
        >
          "More to the right"<Icon name={icons.chevron_right}/>
        </button>
      </div>
    }
    <div
      class="window"
      on.mount={ResizeObserver(_ => resized(element)).observe(element)}
      on.scroll={measure()}
    >
      children()
    </div>
  </div>
}
