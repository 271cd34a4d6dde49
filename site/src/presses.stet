// One press, or one double press, acts once, on the button that was pressed. Stet's own guard
// misses a second half that lands far from the first, on a slow page, or on the same button. So
// this file drops each of these:
//
// 1. A quick click or tap where a button stood, if something else is there now, or if that button
//    acts once. `drop_second_halves` does this for the whole page.
// 2. A click on a button that acts once, if the system counts it as a double, however slow it is.
// 3. A quick repeat of what such a button has just done. Only this one stops a key.
//
// A button acts once if its handler goes through `once`, which does the last two.
import browser

const double_press_ms = 500.0

// This is short of a second, after which a press is a new one.
const longest_ms = 900.0

// A click's position is rounded, so it can be just outside its button's box.
const slack = 2.0

data TimedEvent { event: MouseEvent, time: F64 }

// A click or a tap on a button. `place` is where that stood in the window, and `drawn` is when the
// page first showed what it did.
data Press {
  click: TimedEvent,
  button: Element,
  place: DOMRect,
  drawn: F64? = none,
  acts_once: Bool = false,
}

var last_press: Press? = none
var last_landing: TimedEvent? = none

pub fn drop_second_halves() {
  window.on_pointerdown(event => @last_landing = timed(event), capture: true)
  window.on_mousedown(event => if is_second_half(event) { drop(event) }, capture: true)
  window.on_click(event => {
    if event.detail == 0 { return }  // It came from a key.
    if is_second_half(event) { drop(event) } else { remember(timed(event)) }
  }, capture: true)
}

action remember(click: TimedEvent) {
  restart if running

  @last_press = button_of(click.event).map(button => {
    Press { click, button, place: button.get_bounding_client_rect() }
  })

  _ = await Window.next_frame()
  await sleep(1ms)  // A frame is painted after its callbacks have run.
  if edit @last_press is some(press) { press.drawn = window.performance.now() }
}

fn is_second_half(event: MouseEvent) -> Bool {
  first = @last_press else return false

  // A press starts when the pointer lands. But a busy page can hear a later finger land before it
  // hears this one's click.
  start = match @last_landing {
    some(it) if first.click.event.time_stamp <= it.event.time_stamp <= event.time_stamp => it
    else => timed(event)
  }

  // The browser moves a tap that just misses a button onto it, so both points count.
  first.can_be_doubled_at(start.time)
    and (first.stood_at(start.event) or first.stood_at(event))
    and (button_of(event) != first.button or first.acts_once)
}

// For a group of buttons that may stay put, and must still act once for a double press.
pub helper once<T: Equal + Copy + Owned>() {
  var last_done: (T, F64)? = none

  // `deed` says what the press asks for. `act` returns false if that's refused, and then a key can
  // try again at once.
  pub fn press(event: PointerEvent, deed: T, act: fn() -> Bool) {
    click = browser.event_of(event.handle) else panic("a handler calls this before it waits")

    // The page has just remembered this click, and will now drop its second half even here.
    if edit @last_press is some(it) and button_of(click) == it.button { it.acts_once = true }

    if event.click_count > 1 { return }

    time = time_of(click)
    if @last_done is some((done, then)) and done == deed and time - then < double_press_ms {
      return
    }

    if act() { @last_done = (deed, time) }
  }
}

// For a field whose change moves buttons. Left alone, it would lose the focus and change as the
// pointer went down, and the button would be gone when that came up. So it keeps the focus until
// the click, and changes just before the button acts.
pub fn keep_focus_until_click(field: Element) {
  document.on_mousedown(event => {
    if document.active_element == field and button_of(event) is not none { event.prevent_default() }
  }, capture: true)

  document.on_click(event => {
    if document.active_element == field and button_of(event) is some(button) {
      button.focus(prevent_scroll: true, focus_visible: false)
    }
  }, capture: true)
}

fn drop(event: Event) {
  event.prevent_default()
  event.stop_propagation()
}

fn button_of(event: Event) -> Element? { (try event.target?.as<Element>()).closest("button") }

// On a slow device, an event happens well before it's heard. This goes by its age, since a page
// test moves the page's clock, and not the one that stamps the browser's own events.
fn time_of(event: Event) -> F64 {
  age = Event("now").time_stamp - event.time_stamp
  window.performance.now() - age
}

fn timed(event: MouseEvent) -> TimedEvent { TimedEvent { event, time: time_of(event) } }

fn Press.stood_at(self, event: MouseEvent) -> Bool {
  @place.left - slack <= event.client_x <= @place.right + slack
    and @place.top - slack <= event.client_y <= @place.bottom + slack
}

fn Press.can_be_doubled_at(self, time: F64) -> Bool {
  time <= end_of_double(@click.time, @drawn else return true)
}

// A busy device may report the second half late, so the half second runs from the redraw. It's cut
// short before a second has passed, but never before the redraw, since until then a finger is still
// aiming at the old button.
fn end_of_double(lifted: F64, drawn: F64) -> F64 {
  (lifted + longest_ms).clamp(drawn, drawn + double_press_ms)
}

expect [20.0, 300.0, 700.0, 1500.0].map(drawn => end_of_double(0.0, drawn))
  == [520.0, 800.0, 900.0, 1500.0]
