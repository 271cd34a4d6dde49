import test_tabs { BrowserTab, css, wait }
import ./pages { hours, open_phone, saved_in }
import ./rig { Rig }

with test_tabs

const slider = "Slide the hours left"

// Scrolls the slider to the middle of the screen, and puts a finger on it, this far along.
fn touch_slider(tab: BrowserTab, along: F64) -> (F64, F64) {
  pages.scroll_to(tab, slider, 400.0)
  box = tab.bounding_box(slider)
  (x, y) = (along * box.width, box.height / 2.0)
  tab.finger_down(slider, x, y)
  (x, y)
}

// Returns how far the page moved.
fn swipe(tab: BrowserTab, along: F64, right: F64, down: F64) -> F64 {
  (x, y) = touch_slider(tab, along)
  before = tab.bounding_box(slider).y
  tab.finger_move(slider, x + right, y + down)
  tab.finger_up()
  wait(1s)
  tab.bounding_box(slider).y - before
}

test "a swipe up from the slider's track scrolls the page, and leaves the hours and the plan" {
  tab = open_phone()
  expect swipe(tab, 0.75, 0.0, -250.0) < -200.0
  for _ in 0..2 {
    expect hours(tab) == "24" and tab.value(slider) == "24"
    expect pages.planned(tab) == "T-01 T-03 T-11 T-15 T-17 T-27"
    tab.reload()
  }
}

test "a swipe down leaves more hours than the slider has, and dragging its knob lowers them" {
  tab = open_phone()
  tab.type("Hours left on the rig", "200")
  tab.press("enter")
  expect swipe(tab, 0.02, 0.0, 250.0) > 200.0 and hours(tab) == "200"
  expect swipe(tab, 0.97, -0.47 * tab.bounding_box(slider).width, 0.0) == 0.0
  expect saved_in(tab).hours_left == 60 and tab.value(slider) == "60"
}
