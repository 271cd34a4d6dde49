import test_tabs { BrowserTab, css, open_tab, wait }
import ./kestrel
import ./pages { forecast_line, hours, hours_slider, planned, slide_hours, type_hours }

with test_tabs

test "a day on the rig gets the best six reruns" {
  tab = open_tab("/")
  expect planned(tab) == "T-01 T-03 T-11 T-15 T-17 T-27"
  expect tab.texts(css(".rerun-hours")) == ["8", "3", "4", "3", "3", "3"]
  expect tab.texts(css(".confidence b")) == ["41%", "68%"]
  expect forecast_line(tab)
    == "6 reruns would prove 10 requirements, in 24 of the 24 h left. Running shared tests once saves 27 h."
  expect tab.texts(css(".rerun small"))[0] == "Passed on build 7, before CHG-114, CHG-115, CHG-117"
  expect tab.texts(css(".reruns .requirement-link"))[..5]
    == ["GNC-01", "GNC-02", "GNC-01", "GNC-04", "GNC-09"]
}

test "the field and the slider both set the hours, which outlast a reload" {
  tab = open_tab("/")
  type_hours(tab, "8")
  expect planned(tab) == "T-11 T-13 T-27" and tab.value(hours_slider) == "8"
  expect tab.attribute(css(".bookings > :first-child"), "style") == "width: 50%;"
  slide_hours(tab, 20)
  tab.reload()
  expect planned(tab) == "T-01 T-03 T-11 T-12 T-27" and hours(tab) == "20"
}

test "hours may be typed with spaces and a leading zero" {
  tab = open_tab("/")
  type_hours(tab, " 030 ")
  expect hours(tab) == "30" and planned(tab) == "T-01 T-03 T-11 T-12 T-13 T-15 T-17 T-27 T-36"
  expect tab.texts(css(".confidence b")) == ["41%", "74%"]
}

test "hours that make no sense leave the plan as it was" {
  tab = open_tab("/")
  type_hours(tab, each("-3", "soon", "7.5", "1000", ""))
  expect tab.is_visible("Enter whole hours, from 0 to 999.")
  expect hours(tab) == "24"
  expect planned(tab) == "T-01 T-03 T-11 T-15 T-17 T-27"
}

test "spare hours aren't filled, and what they can't buy is explained" {
  tab = open_tab("/")
  type_hours(tab, "999")
  expect forecast_line(tab)
    .starts_with("17 reruns would prove 25 requirements, in 76 of the 999 h left.")
  expect tab.texts(css(".confidence b")) == ["41%", "96%"]
  expect tab.attribute(css(".marker"), "style") == "left: 100%; height: 96%;"
  expect tab.texts(css(".left-over h3")) == ["Still unproven with this plan: 3"]
  expect tab.texts(css(".left-over dt"))
    == ["T-16 failed, and has no fix yet", "No test has been written"]
  expect tab.texts(css(".left-over .requirement-link")) == ["PWR-03", "PWR-07", "THM-06"]
}

test "an empty plan says why it's empty" {
  tab = open_tab("/")
  type_hours(tab, "0")
  expect forecast_line(tab) == "No requirement can be proven in 0 h. The quickest takes 1 h."
  tab.click("CHG-118 Follow a lower Sun")
  expect forecast_line(tab) == "Reruns can't prove anything more. The reasons are below."
  tab.click("Guidance")
  expect forecast_line(tab) == "There are no requirements to plan for."
  tab.click("Remove the filter CHG-118")
  tab.click("Build 8")
  expect forecast_line(tab) == "Everything here is proven, so nothing needs a rerun."
}

test "the plan follows a filter, and warns that it does" {
  tab = open_tab("/")
  tab.click("Guidance")
  expect planned(tab) == "T-01 T-02 T-03 T-07"
  expect tab.texts(css(".confidence b")) == ["35%", "100%"]  // It holds 12 of 34 points.
  expect tab.is_visible("This plan is only for the filtered requirements, and ignores the rest.")
}

test "the curve steps up where another requirement can be afforded" {
  tab = open_tab("/")
  tab.click("Thermal")

  // Thermal holds 11 of 18 points. T-23 wins 3 in 4 hours, and T-19 wins 3 more in 12.
  expect tab.attribute(css("polyline"), "points") == "0,39 4,39 4,23 16,23 16,6 120,6"
  expect tab.is_visible("More hours wouldn't help.")
  type_hours(tab, "12")
  expect tab.attribute(css(".marker"), "style") == "left: 10%; height: 77%;"
  expect tab.is_visible("4 more hours would reach 94%.")
}

test "an hour that would prove a requirement is offered, even if the percentage wouldn't move" {
  tab = open_tab("/")
  tab.click("Plan without T-11")
  type_hours(tab, "71")
  expect tab.is_visible("More hours are needed")

  // T-13 would prove PRP-07, which takes 126 of the 140 points to 127. Both round down to 90%.
  expect tab.texts(css(".next-step")) == ["1 more hour would add less than 1%."]
  type_hours(tab, "72")
  expect tab.texts(css(".confidence b")) == ["41%", "90%"]
  expect tab.texts(css(".next-step")) == ["More hours wouldn't help."]
  expect not tab.is_visible("More hours are needed")
}

test "the chart has room for every test" {
  expect kestrel.records.tests.sum(test => test.hours) <= planning.charted_hours
}

test "each rerun gives its reason as of the chosen build" {
  tab = open_tab("/")
  tab.click("Payload")
  tab.click("Build 10")
  expect planned(tab) == "T-31 T-33 T-36"
  expect tab.texts(css(".rerun small"))
    == ["Failed on build 9, before CHG-116", "Passed on build 8, before CHG-116", "Hasn't been run"]
  for status in ["failed", "stale", "untested"] {
    expect tab.count(css(".rerun [data-status={status}]")) == 1
  }

  // The plan takes 13 of the 24 hours, and the bar leaves the rest empty.
  expect tab.attribute(css(".bookings > :first-child"), "style") == "width: 12.5%;"
}

test "a test can be set aside, and brought back" {
  tab = open_tab("/")
  tab.click("Plan without T-03")
  expect planned(tab) == "T-11 T-14 T-15 T-17 T-27 T-31 T-36"
  expect tab.is_visible("T-03 is set aside")
  tab.click("Bring back T-03")
  expect planned(tab) == "T-01 T-03 T-11 T-15 T-17 T-27"
}

fn focused_command(tab: BrowserTab) -> Text? {
  target = css(".plan button[aria-label]:focus")
  if tab.count(target) == 0 { none } else { tab.name_of(target) }
}

// Finds the panel's commands as a keyboard would, so one that's added later is tried too.
fn commands_on(tab: BrowserTab) -> List<Text> {
  var found = List<Text>()
  tab.focus(hours_slider)
  while found.size < tab.count(css(".plan button[aria-label]")) {
    tab.press("tab")
    if focused_command(tab) is some(name) { found.push(name) }
  }

  expect Set.of(found).size == found.size
  found
}

test "when a row goes, in this tab or another, the focus never passes to a different command" {
  set_time_limit(2m)
  (tab, other) = (open_tab("/"), open_tab("/"))

  // This gives each list several rows, so that one can move up into another's place.
  for label in ["T-03 passed", "T-11 failed", "Plan without T-17", "Plan without T-27"] {
    pages.press(tab, label)
  }

  for id in ["GNC-04", "PLD-02"] { pages.mark(tab, id) }
  saved = pages.saved_text(tab)
  commands = commands_on(tab)
  for at, chosen in commands {
    for (presser, pressed) in [(tab, chosen), (other, commands[max(at - 1, 0)])] {
      tab.focus(chosen)
      presser.press_in(pressed, "enter")
      expect (focused_command(tab) else chosen) == chosen
      pages.store_text(tab, saved)
      wait(1s)
    }
  }
}
