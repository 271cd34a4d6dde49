// The figures in the page tests were worked out apart from this program, from Kestrel's records.
import test_tabs { css, open_tab, role }
import ./pages { press, totals }

with test_tabs

test "the first screen sets the passes on paper against the proof" {
  tab = open_tab("/")
  expect tab.texts(css(".summary h2"))
    == ["On paper, 42 of 48 requirements passed. Build 12 has proof for 20."]
  expect tab.texts(css(".totals dt")) == ["Proven", "Stale", "Failed", "Untested"]
  expect totals(tab) == "20 22 3 3"
  expect tab.attribute(css(".summary .fill[style][data-status=failed]"), "style") == "width: 6.25%;"
}

test "README.md's example runs as shown" {
  tab = open_tab("/")
  expect tab.is_visible("On paper, 42 of 48 requirements passed. Build 12 has proof for 20.")
  expect totals(tab) == "20 22 3 3"

  press(tab, "GNC-04, stale")
  expect tab.texts(css(".history")) == ["Passed on build 10, before CHG-117"]
  press(tab, "Close")

  pages.type_hours(tab, "20")
  expect pages.planned(tab) == "T-01 T-03 T-11 T-12 T-27"
  expect tab.texts(css(".confidence b")) == ["41%", "65%"]

  press(tab, "T-03 passed")
  expect pages.hours(tab) == "17"
    and totals(tab) == "22 20 3 3"
    and tab.is_visible("GNC-04, proven")
  expect tab.texts(css(".confidence b"))[0] == "45%" and pages.planned(tab) == "T-01 T-11 T-12 T-27"
  expect pages.entries(tab) == ["T-03 passed on build 12"]
}

test "the wall has one tile for each requirement, in its status's color" {
  tab = open_tab("/")
  expect tab.count(css(".tile")) == 48
  expect tab.count(css(".tile.critical")) == 12
  expect tab.count(css(".tile[data-status=stale]")) == 22
  for (id, status) in [
    ("GNC-04", "stale"), ("PRP-01", "proven"), ("PWR-03", "failed"), ("THM-06", "untested"),
  ] {
    expect tab.attribute("{id}, {status}", "data-status") == status
  }

  expect tab.texts(css(".score")) == ["4 of 10", "3 of 8", "2 of 8", "3 of 6", "4 of 8", "4 of 8"]
}

test "every tab fits a phone" {
  set_time_limit(2m)
  tab = open_tab("/")
  tab.resize(360, 740)
  tab.click("Communications")
  tab.click("CHG-117 One-line fix for clock rollover")
  for name in ["Reruns", "Requirements", "Tests", "Modules"] {
    tab.click(role(:tab, name))
    expect not tab.overflows_horizontally(css("html"))
  }
}

test "clicking at random never breaks the page" {
  set_time_limit(2m)
  open_tab("/").run_random_steps(80)
}
