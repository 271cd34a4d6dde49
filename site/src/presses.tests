import test_tabs { BoundingBox, BrowserTab, css, wait }
import ./pages { hours, open_phone, standing }
import ./rig { Rig }

with test_tabs

// Scrolls the button clear of the top bar and the toasts, and gives its place in the window.
fn place_of(tab: BrowserTab, label: Str) -> BoundingBox {
  tab.hover(label)
  tab.scroll_by(label, 0.0, tab.bounding_box(label).y - 600.0)
  wait(1s)
  tab.bounding_box(label)
}

// Taps a point of the window, whatever is there.
fn tap_at(tab: BrowserTab, x: F64, y: F64) {
  whole = tab.bounding_box(css("html"))
  tab.finger_down(css("html"), x - whole.x, y - whole.y)
  tab.finger_up()
}

fn tap_twice(tab: BrowserTab, label: Str, apart: F64) {
  place = place_of(tab, label)
  (x, y) = (place.x + place.width / 2.0, place.y + place.height / 2.0)
  tap_at(tab, x - apart / 2.0, y)
  wait(250ms)
  tap_at(tab, x + apart / 2.0, y)
}

test "two quick taps on Passed record one test, and a tap a second later records the next" {
  tab = open_phone()
  tap_twice(tab, "T-01 passed", 30.0)
  expect hours(tab) == "16" and standing(tab) == "12: 21 21 3 3"
  wait(1s)
  tab.tap("T-03 passed")
  expect hours(tab) == "13" and standing(tab) == "12: 24 18 3 3"
}

test "two quick taps remove one mark" {
  tab = open_phone(Rig { marked: ["GNC-05", "GNC-06"] })
  tap_twice(tab, "Remove the mark from GNC-05", 40.0)
  expect pages.saved_in(tab).marked == ["GNC-06"]
}
