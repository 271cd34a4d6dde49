import json
import test_tabs { BrowserTab, css, open_tab, role }
import ./kestrel
import ./mission { Outcome, Run }
import ./rig { Result, Rig }

with test_tabs

fn totals(tab: BrowserTab) -> Text { tab.texts(css(".total")).join(" ") }

fn show(tab: BrowserTab, name: Str) { tab.click(role(:tab, name)) }

test "a test that has left the plan can still be recorded" {
  tab = open_tab("/")
  tab.click("T-03 failed")
  expect not tab.is_visible(role(:button, "T-01 passed"))
  show(tab, "Tests")
  tab.click("T-01 passed")
  expect totals(tab) == "21 18 6 3"
  show(tab, "Reruns")
  expect tab.value("Hours left on the rig") == "13"
}

// Both builds have tests of all four statuses.
test "the keyboard reaches every test, and records it exactly when its hours fit" {
  set_time_limit(2m)
  (build, tried) = each((12, Outcome.passed), (5, Outcome.failed))
  set_aside = kestrel.records.tests.map(test => test.number).filter(number => number % 3 == 0)
  tab = open_tab("/")
  tab.click("Build {build}")
  show(tab, "Tests")
  tab.focus("T-01 passed")
  for test in kestrel.records.tests {
    for outcome in Outcome.all {
      expect tab.is_focused("{test.id()} {outcome.name}")
      if outcome == tried {
        result = Result { run: Run { test: test.number, build, outcome }, hours: test.hours }
        short = Rig { hours_left: test.hours - 1, set_aside }
        spare = test.number % 2
        expect after_enter(tab, short) == short
        expect after_enter(tab, Rig { hours_left: test.hours + spare, set_aside })
          == Rig { hours_left: spare, set_aside, results: [result] }
      }

      tab.press("tab")
    }
  }
}

fn after_enter(tab: BrowserTab, before: Rig) -> Rig {
  tab.store(:local, "rig", json.encode(before))
  tab.press("enter")
  json.decode<Rig>(tab.stored(:local, "rig") else panic("it was stored above"))
}
