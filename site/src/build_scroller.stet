// A box for something that has a column of one width for each build. If they don't all fit, it
// scrolls sideways, and brings the chosen build into view.
import browser
import ./kestrel
import ./logbook
import ./review

pub view BuildScroller(children: view()) {
  var box: HTMLElement? = none

  live may_scroll = logbook.latest > kestrel.latest_build

  task follow_choice {
    run while @may_scroll
    restart on @box, review.build, logbook.latest

    element = @box else return

    // An observer is called once at first, and then whenever the box changes size.
    ResizeObserver(_ => show_chosen(element)).observe(element)
    await until false
  }

  <div class="build-scroller" class.may-scroll={@may_scroll} on.mount={@box = element}>
    children()
  </div>
}

// It scrolls only as far as it takes, since the browser's own way would scroll the page as well.
fn show_chosen(box: HTMLElement) {
  column = F64(box.scroll_width) / F64(logbook.latest)

  // Half of each neighbor shows too, as a hint that there's more.
  (from, to) = ((F64(review.build) - 1.5) * column, (F64(review.build) + 0.5) * column)
  box.scroll_left = min(max(box.scroll_left, to - F64(box.client_width)), from)
}
