import test_tabs { BrowserTab, css, open_tab, role, wait }
import ./kestrel
import ./pages { forecast_line, hours, mark, marked, planned, press, slide_hours, standing }
import ./rig { Rig }

with test_tabs

const usual = "T-01 T-03 T-11 T-15 T-17 T-27, 41% to 68%"
const for_the_drill = "T-01 T-03 T-11 T-12 T-13 T-27 T-31, 41% to 67%"

fn plan(tab: BrowserTab) -> Text {
  "{planned(tab)}, {tab.texts(css(".confidence b")).join(" to ")}"
}

// Why the requirement is listed as still unproven.
fn reason_for(tab: BrowserTab, id: Str) -> Text? {
  at = try tab.texts(css(".left-over dd")).find_where(ids => ids.contains(id))
  tab.texts(css(".left-over dt"))[at]
}

test "a mark puts its reruns in the plan, and removing it brings back the usual one" {
  tab = open_tab("/")
  mark(tab, "PLD-02")
  expect standing(tab) == "12: 20 22 3 3" and plan(tab) == for_the_drill
  expect forecast_line(tab).contains("would prove 11 requirements, in 24 of the 24 h left.")
  expect tab.texts(css(".next-step")) == ["2 more hours would reach 69%."]
  expect tab.texts(css(".marked button")) == ["PLD-02 Free a jammed drill"]
  expect tab.has_text(css(".plan > .note"), "put the marked requirements first")
  press(tab, "Remove the mark from PLD-02")
  expect plan(tab) == usual and tab.count(css(".marked")) == 0
  expect tab.has_text(css(".plan > .note"), "These reruns restore the most confidence")
}

test "marks outlast a reload, reach a second tab, and go when the board starts over" {
  tab = open_tab("/")
  for id in ["PWR-01", "GNC-03"] { mark(tab, id) }
  both = "T-02 T-03 T-07 T-14 T-15 T-17, 41% to 60%"
  expect plan(tab) == both
    and forecast_line(tab).contains("would prove 8 requirements, in 24 of the 24 h left.")
  tab.reload()
  other = open_tab("/")
  for it in [tab, other] { expect plan(it) == both and marked(it) == "GNC-03 PWR-01" }

  slide_hours(tab, 40)
  expect plan(tab) == "T-01 T-02 T-03 T-07 T-11 T-13 T-14 T-15 T-17 T-27, 41% to 77%"
  expect forecast_line(tab).contains("would prove 14 requirements")
  for label in ["Start over", "Forget them"] { press(tab, label) }
  for it in [tab, other] { expect plan(it) == usual and marked(it) == "" }
}

test "the plan keeps to the marks as results come in, and a failure leaves its mark" {
  tab = open_tab("/")
  for id in ["GNC-03", "PWR-01"] { mark(tab, id) }
  press(tab, "T-02 passed")
  expect hours(tab) == "18" and plan(tab) == "T-03 T-07 T-14 T-15 T-17, 41% to 60%"
  press(tab, "T-07 failed")
  expect hours(tab) == "14" and plan(tab) == "T-03 T-14 T-15 T-17, 41% to 55%"
  expect marked(tab) == "GNC-03 PWR-01"
  expect reason_for(tab, "GNC-03") == "T-07 failed, and has no fix yet"
}

test "a mark that asks for nothing stays, and counts once its requirement goes stale" {
  tab = open_tab("/")
  for id in ["PLD-01", "PWR-03", "THM-06"] { mark(tab, id) }
  expect plan(tab) == usual and marked(tab) == "PWR-03 THM-06 PLD-01"
  expect reason_for(tab, "PWR-03") == "T-16 failed, and has no fix yet"
  expect reason_for(tab, "THM-06") == "No test has been written"

  pages.add_build(tab, ["drill"])
  expect standing(tab) == "13: 19 23 3 3"
  expect plan(tab) == "T-03 T-11 T-13 T-15 T-17 T-27 T-30, 39% to 62%"
  expect forecast_line(tab).contains("in 23 of the 24 h left.")
  press(tab, "Build 12")
  expect plan(tab) == usual
}

test "a mark has no effect while it's filtered out, or its test is set aside" {
  tab = open_tab("/")
  mark(tab, "PLD-02")
  press(tab, "Guidance")
  expect plan(tab) == "T-01 T-02 T-03 T-07, 35% to 100%" and marked(tab) == "PLD-02"
  expect forecast_line(tab).contains("in 21 of the 24 h left.")
  for label in ["Guidance", "Plan without T-31"] { press(tab, label) }
  expect plan(tab) == usual and marked(tab) == "PLD-02"
  expect reason_for(tab, "PLD-02") == "T-31 is set aside"
}

test "a sheet's switch shows its own requirement's mark, follows another tab, and turns it off" {
  (tab, other) = (open_tab("/"), open_tab("/"))
  press(tab, "GNC-03, stale")
  mark(other, "PLD-02")
  expect not tab.is_checked(role(:switch, "Must prove"))
  mark(other, "GNC-03")
  expect tab.is_checked("Must prove")
  press(tab, "Must prove")
  expect not tab.is_checked("Must prove") and marked(other) == "PLD-02"
}

test "a tab that hasn't heard of another's marks keeps them when it saves its own" {
  tab = pages.open_with(Rig { marked: ["PLD-02"] })
  pages.store(tab, Rig { marked: ["GNC-03", "PLD-02"] }, is_heard: false)
  press(tab, "Remove the mark from PLD-02")
  expect pages.saved_in(tab) == Rig { marked: ["GNC-03"] }
  pages.store(tab, Rig { marked: ["GNC-03", "PWR-01"] }, is_heard: false)
  mark(tab, "THM-06")
  expect pages.saved_in(tab) == Rig { marked: ["GNC-03", "PWR-01", "THM-06"] }
}

test "text that was saved before there were marks opens with none, and with no notice" {
  tab = pages.open_on(`{"hours_left":24,"set_aside":[36],"results":[],"unread":[],"builds":[]}`)
  expect plan(tab) == usual and marked(tab) == "" and tab.is_visible("Bring back T-36")
  expect tab.count(css(".damage")) == 0
}

test "the cost of a new build takes no account of marks" {
  tab = pages.open_with(Rig { marked: each([], ["PLD-01", "PLD-02", "GNC-03"]) })
  press(tab, "Add a build")
  pages.enter_change(tab, 1, "Fix", ["drill"])
  expect tab.texts(css(".cost li")) == ["PLD-01"] and tab.has_text(css(".cost"), "take 6 h of")
}

fn shortfall(tab: BrowserTab) -> Text { tab.texts(css(".shortfall")).join("") }

// GNC-03 needs T-02 and T-07, and GNC-08 needs T-07 too. PWR-01 needs T-14, and THM-06 has no test.
test "marks that don't all fit never overbook the rig, and a warning names those left out" {
  tab = pages.open_with(Rig { hours_left: 15, marked: ["PWR-01", "GNC-08", "GNC-03", "THM-06"] })
  expect plan(tab) == "T-02 T-07 T-14, 41% to 49%" and shortfall(tab) == ""
  for (count, reruns, left_out) in [
    (14, "T-03 T-07 T-13 T-14, 41% to 50%", "GNC-03"),
    (5, "T-14, 41% to 45%", "GNC-03 and GNC-08"),
    (3, "T-03, 41% to 45%", "GNC-03, GNC-08 and PWR-01"),
    (0, ", 41%", "GNC-03, GNC-08 and PWR-01"),
  ] {
    slide_hours(tab, count)
    expect plan(tab) == reruns and reason_for(tab, "GNC-03") == "More hours are needed"
    expect shortfall(tab)
      == "The other marked requirements need 15 h of reruns, but the rig has "
        + "{count} h left. This plan leaves out {left_out}."
  }

  press(tab, "Payload")
  expect shortfall(tab) == ""
}

fn blocked(tab: BrowserTab) -> List<Text> { tab.texts(css(".blocked li")) }

test "a marked requirement whose test fails gets a warning, whatever the hours" {
  tab = open_tab("/")
  mark(tab, "GNC-03")
  press(tab, "T-07 failed")
  expect hours(tab) == "20" and planned(tab) == "T-01 T-03 T-11 T-12 T-27"
  for count in [20, 0] {
    slide_hours(tab, count)
    expect blocked(tab) == ["GNC-03: T-07 failed, and has no fix yet"] and shortfall(tab) == ""
    expect tab.is_visible("No number of hours would prove this marked requirement.")
  }

  press(tab, "Take back T-07 failed on build 12")
  expect hours(tab) == "4" and tab.count(css(".blocked")) == 0
  expect shortfall(tab).starts_with("The marked requirements need 10 h")
}

test "beside a mark that reruns can't prove, the hours are said to be for the others" {
  tab = pages.open_with(Rig { hours_left: 9, marked: ["GNC-03", "PWR-03"] })
  warning: List<Text> = ["PWR-03: T-16 failed, and has no fix yet"]
  expect planned(tab) == "T-03 T-15 T-17" and blocked(tab) == warning
  expect shortfall(tab)
    == "The other marked requirements need 10 h of reruns, but the rig has 9 h left. "
      + "This plan leaves out GNC-03."
  slide_hours(tab, 10)
  expect planned(tab) == "T-02 T-07" and blocked(tab) == warning and shortfall(tab) == ""
}

test "the warning gives each mark's reason, and leaves out those that are proven or out of view" {
  tab = pages.open_with(Rig { marked: ["PLD-02", "THM-06", "PLD-01"] })
  press(tab, "Plan without T-31")
  expect plan(tab) == usual and shortfall(tab) == ""
  expect blocked(tab) == ["THM-06: No test has been written", "PLD-02: T-31 is set aside"]
  expect tab.is_visible("No number of hours would prove these marked requirements.")
  press(tab, "Guidance")
  expect tab.count(css(".blocked, .shortfall")) == 0
}

test "the warning gives a failure as the reason, in place of a test that's set aside" {
  tab = open_tab("/")
  mark(tab, "GNC-01")
  press(tab, "Plan without T-01")
  expect blocked(tab) == ["GNC-01: T-01 is set aside"]
  for label in [role(:tab, "Tests"), "T-03 failed", role(:tab, "Reruns")] { press(tab, label) }
  expect blocked(tab) == ["GNC-01: T-03 failed, and has no fix yet"] and shortfall(tab) == ""
  expect hours(tab) == "21" and standing(tab) == "12: 20 19 6 3"
}

test "the warning follows the chosen build" {
  tab = open_tab("/")
  mark(tab, "GNC-04")
  expect pages.totals_on(tab, 5) == "18 20 3 7"
  expect blocked(tab) == ["GNC-04: T-03 failed, and has no fix yet"]
  expect pages.totals_on(tab, 6) == "30 11 0 7" and tab.count(css(".blocked, .shortfall")) == 0
}

// Payload holds 8 of 18 points. PLD-02 and PLD-06 each win 3 in 3 hours, PLD-04 wins 3 in 7, and
// PLD-08 then wins 1 in 5.
test "the curve steps down where a mark first fits, and the offer looks past that" {
  tab = pages.open_with(Rig { hours_left: 6, marked: ["PLD-04"] })
  press(tab, "Payload")
  expect tab.attribute(css("polyline"), "points")
    == "0,56 3,56 3,39 6,39 6,23 7,23 7,39 10,39 10,23 13,23 13,6 18,6 18,0 120,0"
  expect plan(tab) == "T-31 T-36, 44% to 77%"
  expect tab.texts(css(".next-step")) == ["7 more hours would reach 94%."]
}

fn tab_to(tab: BrowserTab, name: Str) {
  for _ in 0..200 {
    tab.press("tab")
    if tab.is_focused(name) { return }
  }

  panic("Tab never reaches {name}")
}

// Whether it's all on a phone's screen, and below the top bar if that's over it.
fn is_whole(tab: BrowserTab, name: Str) -> Bool {
  box = tab.bounding_box(name)
  bar = tab.bounding_box(css(".top-bar"))
  top = if tab.count(css("dialog")) > 0 { 0.0 } else { max(0.0, bar.y + bar.height) }
  box.x >= 0.0 and box.x + box.width <= 390.0 and box.y >= top and box.y + box.height <= 800.0
}

// The second opener goes from the list of the unproven while its sheet is open.
test "on a phone, the keyboard alone marks a requirement and removes the mark" {
  set_time_limit(2m)
  opener = each("PLD-02, failed", "PLD-02")
  tab = open_tab("/")
  tab.resize(390, 800)
  tab_to(tab, opener)
  tab.press("enter")
  wait(1s)
  tab_to(tab, "Must prove")
  expect is_whole(tab, "Must prove")
  for key in ["space", "escape"] { tab.press(key) }
  wait(1s)
  expect plan(tab) == for_the_drill and tab.count(css("main :focus")) == 1

  tab_to(tab, "Remove the mark from PLD-02")
  expect is_whole(tab, "Remove the mark from PLD-02")
  tab.press("enter")
  expect plan(tab) == usual and tab.is_focused(css(".plan"))
}

test "with every requirement marked, a phone shows each mark's button whole" {
  set_time_limit(2m)
  ids = kestrel.records.requirements.map(it => it.id)
  tab = pages.open_with(Rig { marked: ids })
  tab.resize(390, 800)
  expect plan(tab) == usual and not tab.overflows_horizontally(css("html"))
  tab.focus("Plan without T-27")
  for id in ids {
    tab.press("tab")
    expect tab.is_focused("Remove the mark from {id}")
      and is_whole(tab, "Remove the mark from {id}")
  }
}
