import test_tabs { BrowserTab, css, open_tab, role }

with test_tabs

fn totals(tab: BrowserTab) -> Text { tab.texts(css(".total")).join(" ") }

fn show(tab: BrowserTab, name: Str) { tab.click(role(:tab, name)) }

test "a test that has left the plan can still be recorded" {
  tab = open_tab("/")
  tab.click("T-03 failed")
  expect not tab.is_visible(role(:button, "T-01 passed"))
  show(tab, "Tests")
  tab.click("T-01 passed")
  expect totals(tab) == "21 18 6 3"
  show(tab, "Reruns")
  expect tab.value("Hours left on the rig") == "13"
}
