import test_tabs { css, role }
import ./pages { build_count, forecast_line, hours, open_with, press, rig_with, saved_in, standing }

with test_tabs

test "an added build is in the picker, the chart, the evidence, the plan and the map" {
  tab = open_with(rig_with([["solar_array"]]))
  expect standing(tab) == "13: 20 22 3 3" and tab.is_disabled("Later build")
  expect tab.texts(css(".build-picker option")).last() == "Build 13 · Jan 9"
  expect tab.attribute("Build 13", "data-tip")
    == "Build 13, Jan 9: 20 proven, 22 stale, 3 failed, 3 untested"

  press(tab, "PWR-03, failed")
  expect tab.texts(css(".history")) == ["Failed on build 11, before CHG-121"]
  expect tab.count(css("dialog .lifeline > :nth-child(13).changed.chosen[data-status=failed]")) == 1
  press(tab, "Close")

  press(tab, "CHG-121 Fix")
  expect tab.texts(css(".rerun b")) == ["T-14 Battery charge cycle", "T-16 Sun tracking"]
  expect forecast_line(tab).contains("in 7 of the 24 h left")
  tab.click(role(:tab, "Modules"))
  expect tab.texts(css(".touched small")) == ["13"]

  press(tab, "Earlier build")
  expect tab.is_visible("Not in this build: 1 later change")
  expect tab.texts(css(".touched small")) == ["11"]
}

test "a pass on an added build outlasts a reload, and says nothing about earlier builds" {
  tab = open_with(rig_with([["solar_array"]]))
  press(tab, "CHG-121 Fix")
  press(tab, "T-16 passed")
  tab.reload()
  expect standing(tab) == "13: 21 23 1 3" and hours(tab) == "22"
  press(tab, "Build 12")
  expect standing(tab) == "12: 20 22 3 3" and tab.is_visible("T-16 failed, and has no fix yet")
}

test "a pass on an added build answers a later failure only if it saw a change" {
  tab = open_with(rig_with([["gyros"]]))
  expect standing(tab) == "13: 18 24 3 3"
  tab.click(role(:tab, "Tests"))
  for label in ["T-04 passed", "T-05 passed"] { press(tab, label) }
  expect standing(tab) == "13: 20 22 3 3"
  for label in ["Build 12", "T-04 failed", "T-05 failed"] { press(tab, label) }
  expect standing(tab) == "12: 17 22 6 3"
  press(tab, "Build 13")
  expect standing(tab) == "13: 18 22 5 3"
  expect tab.is_visible("GNC-05, proven") and tab.is_visible("GNC-06, failed")
}

test "a tab moves to the latest build when its own goes, but not when another is added" {
  tab = open_with(rig_with([["solar_array"], ["radio"]]))
  for label in ["Communications", "CHG-122 Fix"] { press(tab, label) }
  pages.store(tab, rig_with([["solar_array"]]))
  expect tab.value("Build") == "13" and tab.texts(css(".chips button")) == ["Communications"]

  var again = rig_with([["solar_array"], ["radio"]])
  again.builds[1].stamp = "second"
  pages.store(tab, again)
  expect tab.value("Build") == "13" and build_count(tab) == 14
  expect tab.texts(css(".chips button")) == ["Communications"]
}

test "a result or a filter that was meant for a withdrawn build doesn't pass to its twin" {
  tab = open_with(rig_with([["radio"]]))
  press(tab, "CHG-121 Fix")
  twin = rig_with([["radio"]], stamp: "second")
  pages.store(tab, twin, is_heard: false)
  tab.click("T-24 passed")
  expect tab.is_visible("T-24 wasn't recorded, since the build 13 that it was for has gone.")
  expect saved_in(tab) == twin and tab.count(css(".chips button")) == 0
}
