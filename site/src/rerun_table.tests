import test_tabs { BrowserTab, css, open_tab }
import ./pages { add_build, press, standing }

with test_tabs

fn listed(tab: BrowserTab) -> List<Int> {
  tab.texts(css(".rerun b")).map(name => name[2..4].to_int() else panic("it starts with its id"))
}

fn listed_hours(tab: BrowserTab) -> Int {
  tab.texts(css(".rerun-hours")).sum(hours => hours.to_int() else panic("it's a number"))
}

fn forecast(tab: BrowserTab) -> Text { tab.texts(css(".forecast")).join("") }

fn plan_after_adding(modules: [Str]) -> BrowserTab {
  tab = open_tab("/")
  add_build(tab, modules)
  tab.type("Slide the hours left", "120")
  tab
}

test "all 27 reruns of a plan are listed, by number or by hours" {
  tab = plan_after_adding(["data_bus"])
  expect standing(tab) == "13: 8 34 3 3" and tab.texts(css(".confidence b")) == ["12%", "96%"]
  expect forecast(tab).starts_with("27 reruns would prove 37 requirements, in 101 of the 120 h")
  due = List.filled_by(15, at => at + 1) + [17, 19, 20, 21, 22, 23, 26, 27, 30, 31, 33, 36]
  expect listed(tab) == due and listed_hours(tab) == 101
  tab.click("Hours")
  expect listed(tab).sorted() == due and listed(tab)[24..] == [33, 1, 19]
}

test "the last reruns of a long plan can be recorded and set aside" {
  tab = plan_after_adding(["data_bus"])
  press(tab, "T-36 passed")
  expect standing(tab) == "13: 9 34 3 2" and pages.hours(tab) == "117"
  expect listed(tab).size == 26 and listed_hours(tab) == 98
  press(tab, "Plan without T-33")
  expect listed(tab).size == 25 and listed_hours(tab) == 91
}

test "a plan of every test is listed whole, on a laptop and a phone" {
  tab = plan_after_adding(["math", "data_bus", "clock", "radio", "flash"])
  for (width, height) in [(1366, 768), (390, 800)] {
    tab.resize(width, height)
    expect forecast(tab).starts_with("36 reruns would prove 47 requirements, in 118 of the 120 h")
    expect listed(tab) == List.filled_by(36, at => at + 1) and listed_hours(tab) == 118
  }
}
