import random
import test_tabs { BoundingBox, BrowserTab, css, open_tab, role, wait }
import ./builds { BuildId }
import ./kestrel
import ./mission { Run, Test }
import ./pages {
  entries, hours, hours_field, marked, open_phone, open_tests, planned, press, show, standing,
}
import ./rig { Command, Result, Rig }

with test_tabs

fn has_dialog(tab: BrowserTab) -> Bool { tab.count(css("dialog")) > 0 }

// Scrolls the button clear of the top bar and the toasts, and gives its place in the window.
fn place_of(tab: BrowserTab, label: Str) -> BoundingBox {
  if not has_dialog(tab) { pages.scroll_to(tab, label, 600.0) }
  tab.bounding_box(label)
}

type Device = phone | laptop

fn Device.open(self, saved: Rig) -> BrowserTab {
  if self == :phone { open_phone(saved) } else { pages.open_with(saved) }
}

// Taps or clicks a point of the window, whatever is there.
fn Device.press_at(self, tab: BrowserTab, x: F64, y: F64) {
  top = css(if has_dialog(tab) { "dialog" } else { "html" })
  box = tab.bounding_box(top)
  if self == :phone {
    tab.finger_down(top, x - box.x, y - box.y)
    tab.finger_up()
  } else {
    tab.point_at(top, x - box.x, y - box.y)
    tab.pointer_down()
    tab.pointer_up()
  }
}

fn tap_twice(tab: BrowserTab, label: Str, apart: F64) {
  place = place_of(tab, label)
  (x, y) = (place.x + place.width / 2.0, place.y + place.height / 2.0)
  Device.phone.press_at(tab, x - apart / 2.0, y)
  wait(250ms)
  Device.phone.press_at(tab, x + apart / 2.0, y)
}

test "two quick taps on Passed record one test, and a tap a second later records the next" {
  tab = open_phone()
  tap_twice(tab, "T-01 passed", 30.0)
  expect hours(tab) == "16" and standing(tab) == "12: 21 21 3 3"
  wait(1s)
  tab.tap("T-03 passed")
  expect hours(tab) == "13" and standing(tab) == "12: 24 18 3 3"
}

test "two quick taps remove one mark" {
  tab = open_phone(Rig { marked: ["GNC-05", "GNC-06"] })
  tap_twice(tab, "Remove the mark from GNC-05", 40.0)
  expect pages.saved_in(tab).marked == ["GNC-06"]
}

// Each of the panel's lists has several rows, so that one can move into another's place.
const busy = Rig {
  set_aside: [12, 13, 14],
  marked: ["GNC-05", "GNC-06", "GNC-07", "PWR-01"],
  results: [4, 5, 6].map(test => Result {
    run: Run { test, build: 12, outcome: :passed },
    hours: 2,
  }),
}

// What's saved, and what a press may have chosen or opened.
data Effect { saved: Rig, standing: Text, open: List<Text> }

fn effect_on(tab: BrowserTab) -> Effect {
  open = tab.texts(css("dialog h2, [aria-selected=true]"))
  Effect { saved: pages.saved_in(tab), standing: standing(tab), open }
}

// Follows the labels on a busy page, and presses the last one's place at each of the points, which
// are shares of its width and height.
fn Device.try_presses(self, tab: BrowserTab, labels: [Text], points: [(F64, F64)]) -> Effect {
  pages.store(tab, busy)
  tab.reload()
  for label in labels[..labels.size - 1] { press(tab, label) }
  (place, before) = (place_of(tab, labels[labels.size - 1]), effect_on(tab))
  for (across, down) in points {
    @press_at(tab, place.x + across * place.width, place.y + down * place.height)
    wait(490ms)
  }

  wait(1s)
  expect effect_on(tab) != before
  effect_on(tab)
}

test "two presses anywhere on a button's place, within half a second, do just what one does" {
  set_time_limit(5m)
  device = each(Device.phone, Device.laptop)
  labels: List<Text> = each(
    ["T-03 passed"],
    ["T-11 failed"],
    ["Plan without T-03"],
    ["Bring back T-12"],
    ["Take back T-04 passed on build 12"],
    ["Remove the mark from GNC-05"],
    [role(:tab, "Tests"), "T-02 passed"],
    ["Start over"],
    ["GNC-01, stale"],
    ["GNC-01, stale", "Close"],
  )
  var dice = random.new(labels[0].size)
  tab = device.open(busy)
  once = device.try_presses(tab, labels, [(0.5, 0.5)])
  for points in [[(0.1, 0.2), (0.95, 0.9)], [(0.9, 0.8), (dice.float() / 2.0, dice.float())]] {
    expect device.try_presses(tab, labels, points) == once
  }
}

test "a quick press on another button, or on a filter that's still there, acts as usual" {
  tab = open_phone()
  for label in ["T-01 passed", "Plan without T-11"] { tab.tap(label) }
  expect hours(tab) == "16" and pages.saved_in(tab).set_aside == [11]
  wait(1s)
  tap_twice(tab, "Guidance", 30.0)
  expect standing(tab) == "12: 21 21 3 3"
}

test "two quick clicks on Earlier build both count" {
  tab = open_tab("/")
  tab.click("Earlier build")
  wait(250ms)
  tab.click("Earlier build")
  expect standing(tab) == "10: 34 10 1 3"
}

test "a test's Passed and then its Failed are both recorded, however quick" {
  tab = open_tests()
  tab.click("T-04 passed")
  wait(200ms)
  press(tab, "T-04 failed")
  expect entries(tab) == ["T-04 passed on build 12", "T-04 failed on build 12"]
  expect hours(tab) == "20" and standing(tab) == "12: 18 22 5 3"
}

test "a double click doesn't record the row that slides under the pointer" {
  tab = open_tab("/")
  tab.double_click("T-01 passed")
  expect tab.texts(css(".entry")) == ["T-01 passed on build 12"]
}

test "a double click on one result doesn't take back the next as well" {
  tab = open_tab("/")
  for label in ["T-01 passed", "T-11 passed"] { press(tab, label) }
  tab.double_click("Take back T-01 passed on build 12")
  expect tab.texts(css(".entry")) == ["T-11 passed on build 12"]
}

test "pressing Enter twice on one result doesn't take back the next as well" {
  tab = open_tab("/")
  for label in ["T-01 passed", "T-03 failed"] { press(tab, label) }
  tab.press_in("Take back T-01 passed on build 12", "enter")
  tab.press("enter")
  expect tab.texts(css(".entry")) == ["T-03 failed on build 12"]
  expect tab.is_focused(css(".recorded"))
}

test "a double click or a second Enter doesn't remove the next mark as well" {
  tab = pages.open_with(Rig { marked: ["GNC-01", "GNC-03", "PWR-01"] })
  if each(true, false) {
    tab.double_click("Remove the mark from GNC-01")
  } else {
    tab.press_in("Remove the mark from GNC-01", "enter")
    tab.press("enter")
  }

  expect marked(tab) == "GNC-03 PWR-01"
}

test "a double click adds one build" {
  tab = open_tab("/")
  press(tab, "Add a build")
  pages.enter_change(tab, 1, "Fix", ["drill"])
  tab.double_click("Add the build")
  expect pages.build_count(tab) == 13 and pages.saved_in(tab).builds.size == 1
}

test "under Tests, where the button stays put, a double click records once" {
  tab = open_tests()
  tab.double_click("T-04 failed")
  expect entries(tab) == ["T-04 failed on build 12"]
}

test "under Tests, a double tap records once" {
  tab = open_phone(width: 360, height: 740)
  show(tab, "Tests")
  for _ in 0..2 { tab.tap("T-02 failed") }
  wait(5s)  // The toast goes.
  expect entries(tab) == ["T-02 failed on build 12"]
}

test "Enter twice records once, even if that moves the row, and a later press records again" {
  tab = open_tests()
  if each(false, true) { tab.click("Status") }
  tab.press_in("T-04 failed", "enter")
  tab.press("enter")
  wait(1s)
  expect tab.is_focused("T-04 failed")
  tab.press("enter")
  expect entries(tab) == ["T-04 failed on build 12", "T-04 failed on build 12"]
}

test "a click and a key record once, in either order" {
  tab = open_tests()
  for is_key in each([true, false], [false, true]) {
    if is_key { tab.press_in("T-04 failed", "enter") } else { tab.click("T-04 failed") }
    wait(200ms)
  }

  expect entries(tab) == ["T-04 failed on build 12"]
}

test "a quick key is dropped only if it repeats the last result that its row recorded" {
  tab = open_tests()
  for label in ["T-04 failed", "T-04 passed", "T-04 failed", "T-05 failed", "T-04 failed"] {
    tab.press_in(label, "enter")
  }

  for label in ["Earlier build", "T-04 failed"] { tab.press_in(label, "enter") }
  expect entries(tab) == [
    "T-04 failed on build 12", "T-04 passed on build 12", "T-04 failed on build 12",
    "T-05 failed on build 12", "T-04 failed on build 11",
  ]
}

test "after a refusal, a quick key tries again, but a quick click is still half of a double" {
  is_key = each(true, false)
  tab = open_tests()
  for hours_left in [1, 2] {
    pages.store(tab, Rig { hours_left })
    if is_key { tab.press_in("T-04 failed", "enter") } else { tab.click("T-04 failed") }
    wait(200ms)
  }

  expect entries(tab).size == if is_key { 1 } else { 0 }
}

// Presses the button where it stands once the hours are typed, with no Enter.
fn Device.type_and_press(self, tab: BrowserTab, typed: Str, label: Str) {
  tab.type(hours_field, typed)
  place = place_of(tab, label)
  @press_at(tab, place.x + place.width / 2.0, place.y + place.height / 2.0)
}

fn laptop_after(typed: Str, label: Str) -> BrowserTab {
  tab = Device.laptop.open(Rig {})
  tab.resize(1366, 768)
  Device.laptop.type_and_press(tab, typed, label)
  tab
}

test "a result that's clicked just after typing the hours is recorded" {
  tab = laptop_after("20", "T-15 failed")
  expect hours(tab) == "17" and standing(tab) == "12: 20 20 5 3"
}

test "a test is set aside just after typing hours that take it out of the plan" {
  tab = laptop_after("20", "Plan without T-15")
  expect tab.is_visible("Bring back T-15") and planned(tab) == "T-01 T-03 T-11 T-12 T-27"
}

test "a result that no longer fits the typed hours gets the usual message" {
  tab = laptop_after("2", "T-15 failed")
  expect tab.is_visible("T-15 needs 3 h, but the rig has 2 h left.")
  expect hours(tab) == "2" and pages.saved_in(tab) == Rig { hours_left: 2 }
}

test "a result that's tapped just after typing the hours is recorded" {
  tab = open_phone()
  Device.phone.type_and_press(tab, "30", "T-01 failed")
  expect hours(tab) == "22" and standing(tab) == "12: 20 19 6 3"
}

fn numbered(number: Int) -> Test { kestrel.records.tests[number - 1] }

// Few hours empty the plan, and many lengthen it. After 27, a result brings them back to the 24
// that were last drawn, and a word leaves them there.
test "whatever hours are typed, they count first, and then the button that was pressed acts" {
  set_time_limit(5m)
  device = each(Device.phone, Device.laptop)
  (label, command, opened): (Text, Command?, Text) = each(
    ("T-03 passed", :record(numbered(3), BuildId { number: 12 }, :passed), "Reruns"),
    ("T-27 failed", :record(numbered(27), BuildId { number: 12 }, :failed), "Reruns"),
    ("Plan without T-15", :put_aside(numbered(15)), "Reruns"),
    ("Bring back T-12", :bring_back(numbered(12)), "Reruns"),
    ("Take back T-05 passed on build 12", :take_back(busy.results[1], 1), "Reruns"),
    ("Remove the mark from GNC-05", :unmark("GNC-05"), "Reruns"),
    (css(".reruns .requirement-link", text: "GNC-04"), none, "dialog"),
    ("Start over", none, "dialog"),
    (role(:tab, "Tests"), none, "Tests"),
  )
  var dice = random.new(label.size)
  tab = device.open(busy)
  for typed in ["{dice.below(3)}", "27", "{40 + dice.below(960)}", "soon"] {
    var expected = busy
    if typed.to_int() is some(count) { expect expected.apply(:set_hours(count)) }
    is_refused = command is some(it) and not expected.apply(it)

    pages.store(tab, busy)
    tab.reload()
    device.type_and_press(tab, typed, label)
    expect pages.saved_in(tab) == expected
    expect if opened == "dialog" { has_dialog(tab) } else { effect_on(tab).open == [opened] }
    expect tab.has_text(css("body"), " h, but the rig has ") == is_refused
    expect tab.has_text(css("body"), "Enter whole hours") == (typed == "soon")
    if opened != "Tests" { expect hours(tab) == "{expected.hours_left}" }
  }
}
