import test_tabs { css, open_tab, role }

with test_tabs

test "the table of requirements follows the filter, and opens their evidence" {
  tab = open_tab("/")
  tab.click(role(:tab, "Requirements"))
  tab.click("Thermal")
  expect tab.texts(css("tbody .status-badge"))
    == ["Proven", "Proven", "Proven", "Stale", "Stale", "Untested"]
  expect tab.texts(css("tbody td:nth-child(3)"))
    == ["Critical", "Major", "Major", "Major", "Major", "Minor"]
  expect tab.is_visible("T-22, T-23") and tab.is_visible("None written")
  tab.click("Withstand the engine's plume")
  expect tab.texts(css(".history"))
    == ["Passed on build 9, with no change since", "Passed on build 6, before CHG-113, CHG-114"]
}

test "a search finds the requirements that share a test" {
  tab = open_tab("/")
  tab.click(role(:tab, "Requirements"))
  tab.type(css("input[type=search]"), "T-19")
  test_tabs.wait(1s)
  expect tab.texts(css("tbody button"))
    == ["Wake after a lunar night", "Keep the battery warm overnight"]
}

test "the table of tests has those behind the requirements in view, as of the chosen build" {
  tab = open_tab("/")
  tab.click(role(:tab, "Tests"))
  tab.click("Thermal")
  expect tab.texts(css(".test-name")).map(name => Text(name[..4]))
    == ["T-19", "T-20", "T-21", "T-22", "T-23"]
  expect tab.texts(css("tbody .status-badge")) == ["Stale", "Proven", "Proven", "Proven", "Stale"]
  expect tab.texts(css("tbody td:nth-child(3)")) == ["12", "2", "1", "3", "4"]
  tab.click("Build 2")
  expect tab.texts(css("tbody .status-badge"))
    == ["Untested", "Proven", "Failed", "Proven", "Untested"]
}
