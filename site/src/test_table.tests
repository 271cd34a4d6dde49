import test_tabs { BrowserTab, css, open_blank_tab, open_tab, role, wait }
import ./kestrel
import ./mission { Outcome, Run }
import ./pages { entries, hours, open_tests, show, slide_hours, totals, totals_on }
import ./rig { Result, Rig }

with test_tabs

fn record_on(tab: BrowserTab, build: Int, label: Str) {
  tab.click("Build {build}")
  tab.click(label)
}

test "a test that has left the plan can still be recorded, and so can a proven or a failed one" {
  tab = open_tab("/")
  tab.click("T-03 failed")
  expect not tab.is_visible(role(:button, "T-01 passed"))
  show(tab, "Tests")
  tab.click("T-01 passed")
  expect totals(tab) == "21 18 6 3"
  expect tab.texts(css(".note"))
    == ["A result is for build 12, and can be taken back under Reruns. The rig has 13 h left."]

  tab.click("T-04 failed")
  tab.click("T-16 passed")
  expect entries(tab)
    == ["T-03 failed", "T-01 passed", "T-04 failed", "T-16 passed"].map(it => "{it} on build 12")
  expect totals(tab) == "20 19 6 3" and hours(tab) == "9"
  for tile in ["GNC-05, failed", "PWR-03, proven", "PWR-07, stale"] { expect tab.is_visible(tile) }
  tab.click("Take back T-04 failed on build 12")
  expect totals(tab) == "22 19 4 3" and hours(tab) == "11"
}

test "a retest answers a failure from its own build on" {
  (retested_on, build_11) = each((11, "28 14 3 3"), (12, "26 13 6 3"))
  tab = open_tests()
  record_on(tab, 12, "T-03 passed")
  record_on(tab, 11, "T-03 failed")
  record_on(tab, retested_on, "T-03 passed")
  expect totals_on(tab, 11) == build_11 and totals_on(tab, 12) == "22 20 3 3"
}

test "an earlier pass answers a failure if it saw a change that the failure didn't" {
  tab = open_tests()
  record_on(tab, 11, "T-18 failed")
  expect totals(tab) == "24 16 5 3"
  expect totals_on(tab, 12) == "20 22 3 3" and tab.is_visible("PWR-05, proven")
}

test "a failure overrules Kestrel's own pass of the same code, and outlasts a later change" {
  tab = open_tests()
  record_on(tab, 5, "T-12 failed")
  expect totals_on(tab, 12) == "20 20 5 3"
  tab.click("PRP-06, failed")
  expect tab.texts(css(".history")) == ["Failed on build 5, before CHG-114"]
  expect tab.texts(css(".finding p")) == ["Passing T-12 would prove it, in 2 h on the rig."]
  for build in 4..=12 {
    expect tab.attribute(css("dialog .lifeline > .moment:nth-child({build})"), "data-status")
      == if build == 4 { "proven" } else { "failed" }
  }

  tab.click("Close")
  tab.click("Propulsion")
  show(tab, "Reruns")
  expect tab.texts(css(".rerun b")).has("T-12 Propellant gauging")
}

test "a test that's set aside is recorded once its hours fit, and stays set aside" {
  tab = open_tab("/")
  tab.click("Plan without T-01")
  slide_hours(tab, 7)
  show(tab, "Tests")
  tab.click("T-01 passed")
  expect tab.is_visible("T-01 needs 8 h, but the rig has 7 h left.")
  expect entries(tab).is_empty() and hours(tab) == "7"

  slide_hours(tab, 8)
  show(tab, "Tests")
  tab.click("T-01 passed")
  expect entries(tab) == ["T-01 passed on build 12"] and hours(tab) == "0"
  expect tab.is_visible("GNC-02, proven") and tab.is_visible("Bring back T-01")
}

test "a refusal gives the hours that are really left, when another tab has spent them unheard" {
  tab = open_tests()
  pages.store(tab, Rig { hours_left: 1 }, is_heard: false)
  tab.click("T-01 passed")
  expect tab.is_visible("T-01 needs 8 h, but the rig has 1 h left.") and entries(tab).is_empty()
}

test "a phone shows a test's name, history and buttons together, and a tap records" {
  tab = pages.open_phone(width: 360, height: 740)
  show(tab, "Tests")
  expect not tab.overflows_horizontally(css(".tests"))
  tab.tap("T-02 failed")
  wait(5s)  // The toast goes.
  tab.tap("T-36 passed")
  expect entries(tab) == ["T-02 failed on build 12", "T-36 passed on build 12"]
}

// Both builds have tests of all four statuses.
test "the keyboard reaches every test, and records it exactly when its hours fit" {
  set_time_limit(2m)
  (build, tried) = each((12, Outcome.passed), (5, Outcome.failed))
  set_aside = kestrel.records.tests.map(test => test.number).filter(number => number % 3 == 0)
  tab = open_tab("/")
  tab.click("Build {build}")
  show(tab, "Tests")
  tab.focus("T-01 passed")
  for test in kestrel.records.tests {
    for outcome in Outcome.all {
      expect tab.is_focused("{test.id()} {outcome.name}")
      if outcome == tried {
        result = Result { run: Run { test: test.number, build, outcome }, hours: test.hours }
        short = Rig { hours_left: test.hours - 1, set_aside }
        spare = test.number % 2
        expect after_enter(tab, short) == short
        expect after_enter(tab, Rig { hours_left: test.hours + spare, set_aside })
          == Rig { hours_left: spare, set_aside, results: [result] }
      }

      tab.press("tab")
    }
  }
}

fn after_enter(tab: BrowserTab, before: Rig) -> Rig {
  pages.store(tab, before)
  tab.press("enter")
  pages.saved_in(tab)
}
