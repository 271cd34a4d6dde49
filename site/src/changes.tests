import random
import test_tabs { BrowserTab, css, open_blank_tab, open_tab, wait }
import ./builds { NewChange }
import ./pages { open_phone, totals }
import ./rig { Rig }
import ./samples

with test_tabs

const clock_fix = "CHG-117 One-line fix for clock rollover"

test "a change filters every chart, and a second click undoes that" {
  tab = open_tab("/")
  tab.click(clock_fix)
  expect totals(tab) == "3 13 0 0"
  expect tab.count(css(".tile:not(.faded)")) == 16
  expect tab.texts(css(".score")) == ["2 of 7", "0 of 1", "0 of 1", "0 of 1", "1 of 4", "0 of 2"]
  expect tab.texts(css(".proven-count")).last() == "3"

  tab.click(clock_fix)
  expect totals(tab) == "20 22 3 3" and tab.count(css(".faded")) == 0
}

test "a subsystem and a change combine, and each can be removed alone" {
  tab = open_tab("/")
  tab.click("Power")
  expect totals(tab) == "2 4 2 0"
  tab.click(clock_fix)
  expect tab.texts(css(".summary h2"))
    == ["On paper, 1 of 1 requirement passed. Build 12 has proof for 0."]
  expect tab.texts(css(".scope")) == ["Requirements of Power that CHG-117 reaches"]
  pages.press(tab, "Remove the filter Power")
  expect totals(tab) == "3 13 0 0"
  tab.click("Remove the filter CHG-117")
  expect tab.texts(css(".scope")) == ["All requirements"]
}

test "filters that leave nothing say so, and offer a way back" {
  tab = open_tab("/")
  tab.click("Thermal")
  tab.click("CHG-118 Follow a lower Sun")
  expect tab.texts(css(".summary h2")) == ["No requirement matches these filters."]
  expect totals(tab) == "0 0 0 0"
  expect tab.texts(css(".score")) == ["none", "none", "0 of 2", "none", "none", "none"]
  tab.click("Show everything")
  expect totals(tab) == "20 22 3 3"
}

test "a change is blamed only for requirements whose tests haven't seen it" {
  tab = open_tab("/")
  expect tab.texts(css(".impact"))[..6] == [
    "Reaches 11 · leaves 9 stale",
    "Reaches 2 · leaves 2 stale",
    "Reaches 16 · leaves 12 stale",
    "Reaches 2",
    "Reaches 8 · leaves 4 stale",
    "Reaches 4 · leaves 2 stale",
  ]
  expect tab.texts(css("[aria-label^=CHG-107] .impact")) == ["Reaches 34"]
  expect tab.attribute(css("[aria-label^=CHG-117] .fill"), "style") == "width: 75%;"
  expect tab.attribute(css("[aria-label^=CHG-114] .reach"), "style") == "width: 25%;"
  tab.click("Guidance")
  expect tab.texts(css("[aria-label^=CHG-117] .impact")) == ["Reaches 7 · leaves 5 stale"]
}

test "stepping back past the chosen change keeps the filter, and says so" {
  tab = open_tab("/")
  tab.click(clock_fix)
  tab.click("Build 8")
  expect totals(tab) == "16 0 0 0"
  expect tab.texts(css(".scope")) == ["Requirements that CHG-117 will reach in build 11"]
  expect tab.is_visible("Not in this build: 8 later changes") and not tab.is_visible(clock_fix)
}

// Whether the whole of a change shows, in the list that scrolls.
fn is_in_view(tab: BrowserTab, change: Str) -> Bool {
  (box, list) = (tab.bounding_box(change), tab.bounding_box(css(".builds")))
  list.x - 1.0 <= box.x
    and box.x + box.width <= list.x + list.width + 1.0
    and list.y - 1.0 <= box.y
    and box.y + box.height <= list.y + list.height + 1.0
}

test "on a phone, a build of ten changes leaves the panel short, and the keyboard reaches its last" {
  var saved = pages.rig_with([["radio"]])
  saved.builds[0].changes = List.filled(10, samples.touching(["radio"]))
  tab = pages.open_with(saved)
  tab.resize(390, 800)
  pages.add_build(tab, ["math"])
  expect tab.bounding_box(css(".changes")).height <= 450.0

  tab.focus("CHG-131 Fix")
  for _ in 0..10 { tab.press("tab") }
  wait(1s)
  expect tab.is_focused("CHG-130 Fix") and is_in_view(tab, "CHG-130 Fix")
  tab.press("enter")
  expect tab.texts(css(".scope")) == ["Requirements that CHG-130 reaches"]
}

// The builds have drawn titles and numbers of changes. The latest has the most that it can.
fn drawn_builds(seed: Int, count: Int, choices: [Text]) -> Rig {
  var dice = random.new(seed)
  var saved = pages.rig_with(List.filled_by(count, _ => ["radio"]))
  for edit build in saved.builds {
    size = if build.number == 12 + count { 10 } else { 1 + dice.below(10) }
    build.changes = List.filled_by(size, _ => {
      NewChange { title: choices[dice.below(choices.size)], touches: ["radio"] }
    })
  }

  saved
}

// The last is the tallest that a saved title can be.
const titles: List<Text> = [
  "Fix",
  "Retry dropped frames, and count them for telemetry",
  "W".repeat(80),
  "W{"\n".repeat(78)}W",
]

test "on a phone, the panel is at most 450 px tall, whatever the builds hold" {
  set_time_limit(2m)
  (count, kinds) = each((1, 1), (2, 2), (5, 3), (3, 4), (28, 4))
  tab = open_phone(drawn_builds(count, count, titles[..kinds]))
  expect tab.bounding_box(css(".changes")).height <= 450.0
  expect not tab.overflows_horizontally(css("html"))
}

test "on a phone, the keyboard brings each change wholly into view, in both directions" {
  set_time_limit(2m)
  saved = drawn_builds(1, 2, titles[..each(1, 3)])
  tab = open_phone(saved)
  changes = rig.all_records(saved.builds, []).changes.sorted_by(change => -change.build)
  labels = changes.map(change => "{change.id} {change.title}")
  tab.focus("Withdraw build 14")
  for (key, due) in [("tab", labels), ("shift+tab", labels.reversed()[1..].list())] {
    for label in due {
      tab.press(key)
      expect tab.is_focused(label) and is_in_view(tab, label)
    }
  }
}

test "on a phone, a finger swipes to the last change of a long build, and chooses it" {
  set_time_limit(2m)
  tab = open_phone(drawn_builds(1, 1, [titles[each(0, 2, 3)]]))
  (list, change) = (css(".builds"), css(".change[aria-label^=CHG-130]"))
  for _ in 0..60 {
    (box, frame) = (tab.bounding_box(change), tab.bounding_box(list))
    (x, y) = (box.x - frame.x + 20.0, box.y - frame.y + 20.0)
    (is_beyond, is_below) = (x > frame.width - 20.0, y > frame.height - 20.0)
    if not is_beyond and not is_below { break }
    tab.finger_down(list, 200.0, 130.0)
    if is_beyond { tab.finger_move(list, 80.0, 130.0) } else { tab.finger_move(list, 200.0, 10.0) }
    wait(1s)
    tab.finger_up()
    wait(1s)
  }

  (box, frame) = (tab.bounding_box(change), tab.bounding_box(list))
  tab.finger_down(list, box.x - frame.x + 20.0, box.y - frame.y + 20.0)
  tab.finger_up()
  expect tab.texts(css(".scope")) == ["Requirements that CHG-130 reaches"]
}
