import test_tabs { BrowserTab, css, open_blank_tab, open_tab, role, wait }
import ./pages {
  add_build, build_count, enter_change, hours, open_with, press, rig_with, saved_in, standing,
}
import ./rig { Rig }

with test_tabs

fn open_form() -> BrowserTab {
  tab = open_tab("/")
  press(tab, "Add a build")
  tab
}

fn cost_on(tab: BrowserTab) -> Text { tab.texts(css(".cost :is(p, li)")).join(" ") }

fn faults(tab: BrowserTab) -> List<Text> { tab.texts(css("dialog [role=alert]")) }

const no_fix = "It brings no fix that a failed test awaits."

test "a fix costs nothing, and the page chooses its build" {
  tab = open_form()
  expect cost_on(tab) == "Choose a module to see."
  enter_change(tab, 1, "  Hold the array on a low Sun ", ["solar_array"])
  expect cost_on(tab) == "Nothing would turn stale. T-16 would no longer await a fix."
  press(tab, "Add the build")
  expect standing(tab) == "13: 20 22 3 3" and hours(tab) == "24" and tab.count(css("dialog")) == 0
  expect tab.is_visible("CHG-121 Hold the array on a low Sun")
  expect saved_in(tab).builds[0].changes
    == [NewChange { title: "Hold the array on a low Sun", touches: ["solar_array"] }]
}

test "the cost is against the latest build, whatever is chosen or set aside" {
  tab = open_with(Rig { set_aside: [4, 16] })
  for label in ["Build 5", "Power", "Add a build", "Add another change"] { press(tab, label) }
  enter_change(tab, 1, "First", ["gyros", "valves"])
  enter_change(tab, 2, "Second", ["math"])
  expect cost_on(tab)
    == "8 proven requirements would turn stale, and take 13 h of reruns to prove again: "
      + "GNC-05 GNC-06 GNC-10 PRP-01 PRP-02 PRP-03 PWR-05 PLD-07 T-16 would no longer await a fix."
  for label in ["Add the build", "Remove the filter Power", "Bring back T-04", "Bring back T-16"] {
    press(tab, label)
  }

  expect standing(tab) == "13: 12 30 3 3" and tab.texts(css(".confidence b")) == ["24%", "57%"]
  expect tab.is_visible("CHG-121 First") and tab.is_visible("CHG-122 Second")
  tab.click(role(:tab, "Modules"))
  expect tab.texts(css(".module")).filter(it => it.ends_with("13")).sorted()
    == ["gyros 13", "math 13", "valves 13"]
}

test "a bad entry adds nothing, says what's wrong and keeps what was typed" {
  (title, module_count, fault, field) = each(
    ("   ", 1, "Give the change a title.", "Title"),
    ("x".repeat(81), 1, "A title can have 80 characters, and this has 81.", "Title"),
    ("Second", 0, "Choose at least one module.", "Modules"),
  )
  tab = open_form()
  press(tab, "Add another change")
  enter_change(tab, 1, "First", ["drill"])
  enter_change(tab, 2, title, ["math"][..module_count])
  expect faults(tab).is_empty()
  press(tab, "Add the build")
  expect faults(tab) == [fault] and tab.is_focused("{field} of change 2")
  expect tab.value("Title of change 1") == "First" and tab.value("Title of change 2") == title
  expect tab.count(css(".chip")) == 1 + module_count and not pages.has_saved(tab)
}

test "a module is found by its words, whatever their case and spaces" {
  tab = open_form()
  tab.type("Modules of change 1", " Solar Array")
  expect tab.texts(css("dialog [role=option]")) == ["solar_array"]
  tab.press("enter")
  expect cost_on(tab) == "Nothing would turn stale. T-16 would no longer await a fix."
}

test "a module that's typed but not picked isn't quietly left out" {
  tab = open_form()
  enter_change(tab, 1, "Fix", ["clock"])
  tab.type("Modules of change 1", "radio")
  tab.press_in("Title of change 1", "enter")
  expect faults(tab) == ["Pick “radio” from the list, or delete it."] and build_count(tab) == 12
}

test "a change's title shows as it was typed" {
  title = `<b>Fix "é"</b>`
  tab = open_form()
  enter_change(tab, 1, title, ["drill"])
  tab.click("Add the build")
  for _ in 0..2 {
    expect build_count(tab) == 13 and tab.texts(css(".change > b"))[0] == title
    tab.reload()
  }
}

test "cancelling saves nothing, and the next form is empty" {
  tab = open_form()
  enter_change(tab, 1, "Fix", ["drill"])
  if each(false, true) { tab.click("Cancel") } else { tab.press("escape") }
  expect not pages.has_saved(tab) and tab.is_focused("Add a build")
  wait(1s)
  press(tab, "Add a build")
  expect tab.value("Title of change 1") == "" and tab.count(css(".chip")) == 0
}

test "the form has one to ten changes, and one that's removed takes only its own entry" {
  set_time_limit(2m)
  tab = open_form()
  expect tab.count(css(".remove")) == 0
  for place in 1..=10 {
    enter_change(tab, place, "Number {place}", [if place == 2 { "drill" } else { "hazards" }])
    if place < 10 { press(tab, "Add another change") }
  }

  expect not tab.is_visible("Add another change") and cost_on(tab).contains("PLD-01")
  press(tab, "Remove change 2")
  expect cost_on(tab) == "Nothing would turn stale. {no_fix}"
  press(tab, "Add the build")
  expect saved_in(tab).builds[0].changes.map(it => it.title)
    == [1, 3, 4, 5, 6, 7, 8, 9, 10].map(it => "Number {it}")
}

test "the cost follows another tab's build, and both builds are kept" {
  (tab, other) = (open_form(), open_tab("/"))
  enter_change(tab, 1, "Mine", ["commands", "files"])
  expect cost_on(tab)
    .ends_with("10 h of reruns to prove again: COM-02 COM-05 COM-06 PLD-03 PLD-05 {no_fix}")
  add_build(other, ["radio"])
  expect cost_on(tab).ends_with(" 4 h of reruns to prove again: PLD-03 PLD-05 {no_fix}")
  press(tab, "Add the build")
  expect standing(tab) == "14: 14 28 3 3" and tab.is_visible("CHG-122 Mine")
  expect build_count(tab) == 14 and build_count(other) == 14 and other.value("Build") == "13"
}

test "a build isn't added at a cost that the form didn't show" {
  (theirs, changes_cost) = each(("radio", true), ("drill", false))
  tab = open_form()
  enter_change(tab, 1, "Mine", ["commands", "files"])
  pages.store(tab, rig_with([[theirs]]), is_heard: false)
  press(tab, "Add the build")
  if changes_cost {
    expect faults(tab)
      == ["Nothing was added, since another tab has changed the cost. Check it, and try again."]
    expect tab.texts(css(".cost li")) == ["PLD-03", "PLD-05"] and build_count(tab) == 13
    press(tab, "Add the build")
  }

  expect tab.value("Build") == "14" and tab.is_visible("CHG-122 Mine")
}

test "a form that's open when another tab adds build 40 says that there's no room" {
  tab = open_form()
  enter_change(tab, 1, "Mine", ["radio"])
  full = rig_with(List.filled(28, List<Text>() + ["drill"]))
  pages.store(tab, full, is_heard: each(false, true))
  press(tab, "Add the build")
  expect faults(tab) == [no_room] and tab.value("Title of change 1") == "Mine"
  expect saved_in(tab) == full
}

// The page's clock starts at 09:00 UTC on March 1.
test "a build takes the local date, and keeps it" {
  tab = open_blank_tab()
  tab.set_time_zone("Pacific/Honolulu")
  tab.visit("/")
  add_build(tab, ["radio"])
  wait(24h)
  add_build(tab, ["radio"])
  tab.reload()
  expect tab.texts(css(".build-picker option"))[12..] == ["Build 13 · Feb 28", "Build 14 · Mar 1"]
}

test "the keyboard alone can add a build" {
  tab = open_tab("/")
  tab.press_in("Add a build", "enter")
  expect tab.is_focused("Title of change 1")
  for key in ["a", "tab", "r", "a", "d", "down", "enter", "tab", "enter"] { tab.press(key) }
  expect tab.is_focused("Title of change 2")
  for key in ["b", "tab", "down", "enter", "tab", "tab", "tab", "tab"] { tab.press(key) }
  expect tab.is_focused("Add the build")
  tab.press("enter")
  expect saved_in(tab).builds[0].changes == [
    NewChange { title: "a", touches: ["radio"] },
    NewChange { title: "b", touches: ["battery"] },
  ]
}

test "on a phone, the cost and the buttons stay in sight however many changes there are" {
  set_time_limit(2m)
  tab = pages.open_phone(width: 360, height: 740)
  tab.tap("Add a build")
  for place in 1..=10 {
    wait(1s)
    if place > 1 { tab.tap("Add another change") }
    enter_change(tab, place, if place == 1 { "W".repeat(80) } else { "W" }, [
      module_names[place * 2],
    ])
  }

  for target in [css("dialog"), css(".cost"), Text("Add the build")] {
    box = tab.bounding_box(target)
    expect box.x >= 0.0
      and box.x + box.width <= 360.0
      and box.y >= 0.0
      and box.y + box.height <= 740.0
  }

  expect not tab.overflows_horizontally(css(".entries"))
  tab.tap("Add the build")
  expect build_count(tab) == 13 and not tab.overflows_horizontally(css("html"))
}
