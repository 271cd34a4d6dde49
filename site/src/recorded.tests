import json
import test_tabs { BrowserTab, css, open_tab, role }
import ./pages { build_count, hours, press, standing, totals, totals_on }
import ./rig { Rig, Unread }

with test_tabs

test "passing the whole plan gives just what it promised" {
  tab = open_tab("/")
  for id in ["T-01", "T-03", "T-11", "T-15", "T-17", "T-27"] { press(tab, "{id} passed") }
  expect totals(tab) == "30 12 3 3" and tab.texts(css(".confidence b")) == ["68%"]
  expect hours(tab) == "0"
  expect tab.is_visible("Your results, from 24 h on the rig")
  expect tab.texts(css(".proven-count"))[10..] == ["26", "30"]
}

test "a requirement with two stale tests waits for both" {
  tab = open_tab("/")
  press(tab, "T-01 passed")
  expect tab.is_visible("GNC-02, proven") and tab.is_visible("GNC-01, stale")
  expect tab.is_visible("T-01 passed. Build 12 has proof for 21 of 48.")
  tab.click("T-03 passed")
  expect tab.is_visible("GNC-01, proven")
}

test "a failure spends its hours, and isn't proposed again" {
  tab = open_tab("/")
  tab.click("T-03 failed")
  expect totals(tab) == "20 19 6 3" and hours(tab) == "21"
  expect not tab.is_visible(role(:button, "T-03 failed"))
    and tab.is_visible("T-03 failed, and has no fix yet")
  tab.click("Take back T-03 failed on build 12")
  expect totals(tab) == "20 22 3 3" and hours(tab) == "24"
  expect tab.is_visible(role(:button, "T-03 failed"))
}

test "taking back one of several results removes just that one, and returns just its hours" {
  tab = open_tab("/")
  for label in ["T-01 passed", "T-11 passed", "T-27 failed"] { press(tab, label) }
  tab.click("Take back T-11 passed on build 12")
  expect tab.texts(css(".entry")) == ["T-01 passed on build 12", "T-27 failed on build 12"]
  expect hours(tab) == "13" and tab.is_visible("PRP-04, stale")
}

test "of two equal results, the one that was clicked goes" {
  tab = open_tab("/")
  results = ["failed", "passed", "failed"].map(outcome => {
    json.fill(`{"run":{"test":3,"build":12,"outcome":?},"hours":3}`, outcome)
  })

  pages.store_text(tab, "\{\"results\":[{results.join(",")}]}")
  tab.click(css(".recorded li:first-child button"))
  expect tab.texts(css(".entry")) == ["T-03 passed on build 12", "T-03 failed on build 12"]
  expect tab.is_visible("GNC-04, failed")
}

test "a result on an old build goes stale at the next change" {
  tab = open_tab("/")
  tab.click("Build 9")
  tab.click("T-01 passed")
  expect tab.is_visible("GNC-02, stale")  // Its other test, T-10, hasn't seen the valves' change.
  expect tab.is_visible("GNC-01, proven")
  tab.click("Build 10")
  expect tab.is_visible("GNC-01, stale")
}

// Build 12 changed nothing that T-03 depends on.
test "a failure on an old build overrules an earlier pass of the same code on a later build" {
  tab = open_tab("/")
  tab.click("T-03 passed")
  tab.click("Build 11")
  tab.click("T-03 failed")
  expect tab.is_visible("GNC-04, failed")
  if each(false, true) { tab.reload() }
  expect totals_on(tab, 10) == "34 10 1 3" and totals_on(tab, 12) == "20 19 6 3"
  for id in ["GNC-01", "GNC-04", "GNC-09"] { expect tab.is_visible("{id}, failed") }
  expect tab.attribute("Build 12", "data-tip")
    == "Build 12, Jan 4: 20 proven, 19 stale, 6 failed, 3 untested"
  expect hours(tab) == "18"
  expect not tab.is_visible(role(:button, "T-03 passed"))
    and tab.is_visible("T-03 failed, and has no fix yet")

  tab.click("GNC-04, failed")
  expect tab.texts(css(".history")) == ["Failed on build 11, with no change since"]
  for (build, run) in [(11, "Failed"), (12, "Proven")] {
    moment = "dialog .lifeline > :nth-child({build})[data-status=failed]"
    expect tab.name_of(css("{moment} .swatch")) == run
  }

  tab.click("Close")
  tab.click("Take back T-03 failed on build 11")
  expect totals(tab) == "22 20 3 3" and hours(tab) == "21"
}

test "a pass on an earlier build answers nothing" {
  tab = open_tab("/")
  tab.click("T-03 failed")
  tab.click("Build 11")
  tab.click("T-03 passed")
  expect totals(tab) == "28 14 3 3" and totals_on(tab, 12) == "20 19 6 3"
}

test "results that were saved before there were notices are judged in the order that they were entered" {
  results = [(12, "passed"), (11, "failed"), (10, "failed")].map(((build, outcome)) => {
    json.fill(`{"run":{"test":3,"build":?,"outcome":?},"hours":3}`, build, outcome)
  })

  tab = pages.open_on("\{\"hours_left\":15,\"set_aside\":[],\"results\":[{results.join(",")}]}")
  expect totals(tab) == "20 19 6 3" and tab.count(css(".damage")) == 0

  // Both failures stand on build 11, and the page goes by the higher, though it was made first.
  tab.click("Build 11")
  tab.click("GNC-04, failed")
  expect tab.texts(css(".history")) == ["Failed on build 11, with no change since"]
  expect tab.is_visible("T-03 failed, and has no fix yet")
}

test "two tabs spend the same hours, and a reload keeps the results" {
  (first, second) = (open_tab("/"), open_tab("/"))
  first.click("T-01 passed")
  second.click("T-03 passed")
  first.reload()
  for tab in [first, second] { expect hours(tab) == "13" and totals(tab) == "24 18 3 3" }
}

test "starting over asks first" {
  tab = open_tab("/")
  tab.click("T-01 passed")
  tab.click("Start over")
  tab.click("Cancel")
  expect totals(tab) == "21 21 3 3"
  tab.click("Start over")
  tab.click("Forget them")
  expect totals(tab) == "20 22 3 3" and hours(tab) == "24"
}

test "starting over is offered whenever there's anything to forget, and only then" {
  saved = each(
    Rig { hours_left: 23 },
    Rig { set_aside: [1] },
    Rig { marked: ["GNC-03"] },
    Rig { unread: [Unread { part: :hours, text: "-5" }] },
    pages.rig_with([["radio"]]),
  )
  tab = pages.open_with(saved)
  press(tab, "Start over")
  expect tab.has_text(css("dialog"), "This forgets the builds that you added")
  press(tab, "Forget them")
  expect pages.saved_in(tab) == Rig {} and not tab.is_visible("Start over")
}

test "builds can be added up to 40, and starting over forgets them all" {
  set_time_limit(5m)
  deep: List<Str> = ["math", "data_bus", "clock", "radio", "flash"]
  tab = open_tab("/")
  press(tab, "Add a build")
  pages.enter_change(tab, 1, "Fix", deep)
  expect tab.count(css(".cost li")) == 20 and tab.has_text(css(".cost"), "take 40 h of reruns")
  press(tab, "Add the build")
  expect standing(tab) == "13: 0 42 3 3" and tab.texts(css(".confidence b")) == ["0%", "37%"]

  for _ in 0..27 { pages.add_build(tab, deep) }
  expect standing(tab) == "40: 0 42 3 3" and tab.texts(css(".confidence b")) == ["0%", "37%"]
  expect tab.is_visible("No more builds can be added, since 40 is the last.")
  expect not tab.is_visible("Add a build")

  for label in ["CHG-148 Fix", "Start over", "Forget them"] { press(tab, label) }
  expect standing(tab) == "12: 20 22 3 3" and build_count(tab) == 12
}

test "saved text that is damaged or strange doesn't break the page" {
  unknown_test = `{"results":[{"run":{"test":99,"build":-4,"outcome":"passed"},"hours":2}]}`
  tab = pages.open_on(each("\{", `{"hours_left":-5}`, unknown_test))
  expect totals(tab) == "20 22 3 3" and hours(tab) == "24"
}

test "Enter takes back the result that was chosen, or none, after another tab has moved it" {
  (tab, other) = (open_tab("/"), open_tab("/"))
  for label in ["T-01 passed", "T-11 passed", "T-03 failed"] { press(tab, label) }
  tab.focus("Take back T-11 passed on build 12")
  other.click("Take back T-01 passed on build 12")
  tab.press("enter")
  expect tab.texts(css(".entry")).has("T-03 failed on build 12")
}
