import test_tabs { css, open_tab }
import ./pages { totals }

with test_tabs

test "each column shows its own build's statuses" {
  tab = open_tab("/")
  expect tab.texts(css(".proven-count")).join(" ") == "12 18 29 38 18 30 40 45 35 34 26 20"
  expect tab.attribute("Build 5", "data-tip")
    == "Build 5, Nov 16: 18 proven, 20 stale, 3 failed, 7 untested"
  for (status, height) in [("proven", "37.5"), ("failed", "6.25")] {
    expect tab.attribute(css("[aria-label='Build 5'] [data-status={status}]"), "style")
      == "height: {height}%;"
  }
}

test "a column, the arrows and the list all choose the same build" {
  tab = open_tab("/")
  expect tab.is_disabled("Later build")
  tab.click("Build 8")
  expect totals(tab) == "45 0 0 3" and tab.value("Build") == "8"
  expect tab.is_visible("GNC-04, proven")

  tab.click("Later build")
  expect totals(tab) == "35 9 1 3"
  expect tab.texts(css("[aria-pressed=true] .build-number")) == ["9"]

  tab.type("Build", "Build 2 · Oct 26")
  tab.click("Earlier build")
  expect totals(tab) == "12 0 2 34" and tab.is_disabled("Earlier build")
}
