// A box for something that has a column of one width for each build. If they don't all fit, it
// scrolls sideways, and brings the chosen build into view. Give each number in it the class
// `figure`, and it's hidden while the box's edge cuts it, so that 12 can't be read as 2.
import browser
import ./kestrel
import ./logbook
import ./review
import ./scrolling

// Rounding can take a hair off a figure that's whole.
const whole = 0.99

pub view BuildScroller(children: view()) {
  var box: HTMLElement? = none

  live may_scroll = logbook.latest > kestrel.latest_build

  task follow_choice {
    run while @may_scroll
    restart on @box, review.build, logbook.latest

    element = @box else return

    // An observer is called once at first, and then whenever the box changes size.
    ResizeObserver(_ => show_chosen(element)).observe(element)
    await until false
  }

  task watch_edges {
    run while @may_scroll
    restart on @box, logbook.latest

    element = @box else return
    scrolling.follow_keyboard(element)
    await next_draw()  // A build that has just been added has no figures until then.
    observer = IntersectionObserver(seen => hide_cut(seen), root: element, threshold: [0.0, whole])
    for figure in element.query_selector_all(".figure") { observer.observe(figure) }
    await until false
  }

  <div class="build-scroller" class.may-scroll={@may_scroll} on.mount={@box = element}>
    children()
  </div>
}

fn hide_cut(figures: [IntersectionObserverEntry]) {
  for it in figures {
    _ = it.target.toggle_attribute("data-cut", it.is_intersecting and it.intersection_ratio < whole)
  }
}

// It scrolls only as far as it takes, since the browser's own way would scroll the page as well.
fn show_chosen(box: HTMLElement) {
  column = F64(box.scroll_width) / F64(logbook.latest)

  // Half of each neighbor shows too, as a hint that there's more.
  (from, to) = ((F64(review.build) - 1.5) * column, (F64(review.build) + 0.5) * column)
  box.scroll_left = min(max(box.scroll_left, to - F64(box.client_width)), from)
}
