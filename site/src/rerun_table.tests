import random
import test_tabs { BrowserTab, css, open_tab }
import ./focus { Focus }
import ./forecast { Forecaster, Question }
import ./kestrel
import ./pages { add_build, forecast_line, press, slide_hours, standing }
import ./reruns { Proposal }
import ./rig

with test_tabs

fn listed(tab: BrowserTab) -> List<Int> {
  tab.texts(css(".rerun b")).map(name => name[2..4].to_int() else panic("it starts with its id"))
}

fn hours_of_rows(tab: BrowserTab) -> List<Int> {
  tab.texts(css(".rerun-hours")).map(hours => hours.to_int() else panic("it's a number"))
}

fn listed_hours(tab: BrowserTab) -> Int { hours_of_rows(tab).sum() }

fn plan_after_adding(modules: [Str]) -> BrowserTab {
  tab = open_tab("/")
  add_build(tab, modules)
  slide_hours(tab, 120)
  tab
}

test "all 27 reruns of a plan are listed, by number or by hours" {
  tab = plan_after_adding(["data_bus"])
  expect standing(tab) == "13: 8 34 3 3" and tab.texts(css(".confidence b")) == ["12%", "96%"]
  expect forecast_line(tab)
    .starts_with("27 reruns would prove 37 requirements, in 101 of the 120 h")
  due = List.filled_by(15, at => at + 1) + [17, 19, 20, 21, 22, 23, 26, 27, 30, 31, 33, 36]
  expect listed(tab) == due and listed_hours(tab) == 101
  tab.click("Hours")
  expect listed(tab).sorted() == due and listed(tab)[24..] == [33, 1, 19]
}

test "the last reruns of a long plan can be recorded and set aside" {
  tab = plan_after_adding(["data_bus"])
  press(tab, "T-36 passed")
  expect standing(tab) == "13: 9 34 3 2" and pages.hours(tab) == "117"
  expect listed(tab).size == 26 and listed_hours(tab) == 98
  press(tab, "Plan without T-33")
  expect listed(tab).size == 25 and listed_hours(tab) == 91
}

test "a plan of every test is listed whole, on a laptop and a phone" {
  tab = plan_after_adding(["math", "data_bus", "clock", "radio", "flash"])
  for (width, height) in [(1366, 768), (390, 800)] {
    tab.resize(width, height)
    expect forecast_line(tab)
      .starts_with("36 reruns would prove 47 requirements, in 118 of the 120 h")
    expect listed(tab) == List.filled_by(36, at => at + 1) and listed_hours(tab) == 118
  }
}

// The list has the plan's reruns and no others, and each row has all its parts.
fn expect_listed(tab: BrowserTab, plan: Proposal) {
  numbers = listed(tab)
  expect numbers.sorted() == plan.tests.map(test => test.number).sorted()
  expect forecast_line(tab).starts_with("{numbers.size} rerun")
  expect forecast_line(tab).contains(" in {listed_hours(tab)} of the ")

  rows = numbers.flat_map(number => plan.tests.filter(test => test.number == number))
  expect tab.texts(css(".rerun-hours")) == rows.map(test => "{test.hours}")
  expect tab.texts(css(".rerun small")).count(reason => not reason.is_blank()) == rows.size
  expect tab.texts(css(".reruns .requirement-link"))
    == rows.flat_map(test => plan.restored_through(test).map(it => it.requirement.id))
  labels = rows.flat_map(test => {
    ["{test.id()} passed", "{test.id()} failed", "Plan without {test.id()}"]
  })

  expect tab.count(css(labels.map(it => "[aria-label='{it}']").join(", "))) == labels.size
}

fn expect_in_order(tab: BrowserTab, by_hours: Bool, is_descending: Bool) {
  keys = if by_hours { hours_of_rows(tab) } else { listed(tab) }
  expect keys == if is_descending { keys.sorted().reversed() } else { keys.sorted() }
}

// The seeds touch from a quarter of the modules to all, so the plans run up to every test.
test "a plan of any length is listed whole, in every order, on a laptop and a phone" {
  set_time_limit(3m)
  (seed, is_phone) = each((1, false), (2, true), (3, true), (4, false))
  var dice = random.new(seed)
  saved = pages.rig_with([kestrel.records.uses.keys().filter(_ => dice.below(4) < seed)])
  mission = rig.all_records(saved.builds, [])
  forecaster = Forecaster(Question { mission, build: 13, focus: Focus {}, set_aside: [] })
  tab = pages.open_with(saved)
  tab.resize(if is_phone { 390 } else { 1366 }, 800)
  for (column, direction) in [
    ("Hours", "ascending"), ("Hours", "descending"), ("Rerun", "ascending"),
    ("Rerun", "descending"),
  ] {
    if is_phone { tab.type("Sort by", "{column}, {direction}") } else { press(tab, column) }

    // The plan grows and shrinks while it's in each order.
    for hours in [Size(120), Size(10 + dice.below(110))] {
      slide_hours(tab, hours)
      expect_listed(tab, forecaster.forecast(hours).proposal)
      expect_in_order(tab, column == "Hours", direction == "descending")
    }
  }
}
