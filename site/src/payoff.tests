import random
import test_tabs { BrowserTab, css, wait }
import ./pages { forecast_line, hours, hours_field, hours_slider, open_phone, saved_in, type_hours }
import ./rig { Rig }

with test_tabs

// Scrolls the control to the middle of the screen, and slides a finger from this far along it.
// Returns how far the page moved, and leaves the finger down.
fn slide_from(
  tab: BrowserTab,
  control: Str,
  along: F64,
  right: F64,
  down: F64,
  legs: Int = 1,
) -> F64 {
  pages.scroll_to(tab, control, 400.0)
  box = tab.bounding_box(control)
  (x, y) = (along * box.width, box.height / 2.0)
  tab.finger_down(control, x, y)
  for leg in 1..=legs {
    (done, scrolled) = (F64(leg) / F64(legs), tab.bounding_box(control).y - box.y)
    tab.finger_move(control, x + done * right, y + done * down - scrolled)
  }

  tab.bounding_box(control).y - box.y
}

// On a busy machine, Chromium's scroll can end a whole move or so away from the finger. So a swipe
// whose distance is checked goes in short moves.
fn swipe(tab: BrowserTab, along: F64, right: F64, down: F64) -> F64 {
  scrolled = slide_from(tab, hours_slider, along, right, down, legs: 4)
  tab.finger_up()
  wait(1s)
  scrolled
}

test "a swipe up from the slider's track scrolls the page, and leaves the hours and the plan" {
  tab = open_phone()
  expect swipe(tab, 0.75, 0.0, -250.0) < -200.0
  for _ in 0..2 {
    expect hours(tab) == "24" and tab.value(hours_slider) == "24"
    expect pages.planned(tab) == "T-01 T-03 T-11 T-15 T-17 T-27"
    tab.reload()
  }
}

test "a swipe down leaves more hours than the slider has, and dragging its knob lowers them" {
  tab = open_phone()
  type_hours(tab, "200")
  expect swipe(tab, 0.02, 0.0, 250.0) > 200.0 and hours(tab) == "200"
  expect swipe(tab, 0.97, -0.47 * tab.bounding_box(hours_slider).width, 0.0) == 0.0
  expect saved_in(tab).hours_left == 60 and tab.value(hours_slider) == "60"
}

test "wherever a swipe starts and however it slants, nothing is saved, even while it lasts" {
  set_time_limit(3m)
  saved = Rig { hours_left: each(0, 24, 200), set_aside: [12], marked: ["GNC-05"] }
  var dice = random.new(saved.hours_left)
  tab = open_phone(saved)
  knob = 0.03 + 0.94 * F64(min(saved.hours_left, 120)) / 120.0
  others = [hours_field, "Remove the mark from GNC-05", "Bring back T-12", "Start over"]
  starts = [knob, 0.01, 0.99, dice.float(), dice.float()].map(along => (Text(hours_slider), along))
    + others.map(control => (Text(control), 0.5))
  for (control, along) in starts {
    // The others can be too near the foot of the screen for a swipe down.
    is_down = control == hours_slider and dice.below(2) == 0
    down = (40.0 + 200.0 * dice.float()) * if is_down { 1.0 } else { -1.0 }
    box = tab.bounding_box(control)
    inward = if box.x + along * box.width < 195.0 { 1.0 } else { -1.0 }
    _ = slide_from(tab, control, along, inward * 0.9 * dice.float() * down.abs(), down)
    expect saved_in(tab) == saved and tab.value(hours_slider) == "{min(saved.hours_left, 120)}"
    if dice.below(3) == 0 { tab.cancel_touch() } else { tab.finger_up() }
    wait(1s)
    expect saved_in(tab) == saved and tab.value(hours_slider) == "{min(saved.hours_left, 120)}"
  }
}

test "a tap on the track does nothing, and the keys and the mouse work after a tap or a swipe" {
  tab = open_phone()
  if each(true, false) { tab.tap(hours_slider) } else { _ = swipe(tab, 0.75, 0.0, -100.0) }
  expect saved_in(tab) == Rig {} and tab.value(hours_slider) == "24"
  tab.press_in(hours_slider, "right")
  expect hours(tab) == "25"
  tab.click(hours_slider)
  expect hours(tab) == "60"
}

test "the plan follows a finger that's still dragging the knob" {
  tab = open_phone()
  _ = slide_from(tab, hours_slider, 0.21, 0.29 * tab.bounding_box(hours_slider).width, 5.0)
  expect saved_in(tab).hours_left == 60 and forecast_line(tab).contains("of the 60 h left")
}
