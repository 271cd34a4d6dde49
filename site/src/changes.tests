import test_tabs { css, open_tab }

with test_tabs

const clock_fix = "CHG-117 One-line fix for clock rollover"

test "a change filters every chart, and a second click undoes that" {
  tab = open_tab("/")
  tab.click(clock_fix)
  expect tab.texts(css(".total")) == ["3", "13", "0", "0"]
  expect tab.count(css(".tile:not(.faded)")) == 16
  expect tab.texts(css(".score")) == ["2 of 7", "0 of 1", "0 of 1", "0 of 1", "1 of 4", "0 of 2"]
  expect tab.texts(css(".proven-count")).last() == "3"

  tab.click(clock_fix)
  expect tab.texts(css(".total")) == ["20", "22", "3", "3"] and tab.count(css(".faded")) == 0
}

test "a subsystem and a change combine, and each can be removed alone" {
  tab = open_tab("/")
  tab.click("Power")
  expect tab.texts(css(".total")) == ["2", "4", "2", "0"]
  tab.click(clock_fix)
  expect tab.texts(css(".summary h2"))
    == ["On paper, 1 of 1 requirement passed. Build 12 has proof for 0."]
  expect tab.texts(css(".scope")) == ["Requirements of Power that CHG-117 reaches"]
  tab.click("Remove the filter Power")
  expect tab.texts(css(".total")) == ["3", "13", "0", "0"]
  tab.click("Remove the filter CHG-117")
  expect tab.texts(css(".scope")) == ["All requirements"]
}

test "filters that leave nothing say so, and offer a way back" {
  tab = open_tab("/")
  tab.click("Thermal")
  tab.click("CHG-118 Follow a lower Sun")
  expect tab.texts(css(".summary h2")) == ["No requirement matches these filters."]
  expect tab.texts(css(".total")) == ["0", "0", "0", "0"]
  expect tab.texts(css(".score")) == ["none", "none", "0 of 2", "none", "none", "none"]
  tab.click("Show everything")
  expect tab.texts(css(".total")) == ["20", "22", "3", "3"]
}

test "a change is blamed only for requirements whose tests haven't seen it" {
  tab = open_tab("/")
  expect tab.texts(css(".impact"))[..6] == [
    "Reaches 11 · leaves 9 stale",
    "Reaches 2 · leaves 2 stale",
    "Reaches 16 · leaves 12 stale",
    "Reaches 2",
    "Reaches 8 · leaves 4 stale",
    "Reaches 4 · leaves 2 stale",
  ]
  expect tab.texts(css("[aria-label^=CHG-107] .impact")) == ["Reaches 34"]
  expect tab.attribute(css("[aria-label^=CHG-117] .fill"), "style") == "width: 75%;"
  expect tab.attribute(css("[aria-label^=CHG-114] .reach"), "style") == "width: 25%;"
  tab.click("Guidance")
  expect tab.texts(css("[aria-label^=CHG-117] .impact")) == ["Reaches 7 · leaves 5 stale"]
}

test "stepping back past the chosen change keeps the filter, and says so" {
  tab = open_tab("/")
  tab.click(clock_fix)
  tab.click("Build 8")
  expect tab.texts(css(".total")) == ["16", "0", "0", "0"]
  expect tab.texts(css(".scope")) == ["Requirements that CHG-117 will reach in build 11"]
  expect tab.is_visible("Not in this build: 8 later changes") and not tab.is_visible(clock_fix)
}
