import test_tabs { BrowserTab, css, open_tab }
import ./evidence
import ./kestrel
import ./mission { Mission }
import ./pages { slide_hours }
import ./samples

with test_tabs

// Returns the builds on which any of the open requirement's lifelines has a cell that matches.
fn builds_with(tab: BrowserTab, selector: Str) -> List<Int> {
  List
    .filled_by(kestrel.latest_build, at => at + 1)
    .filter(build => tab.count(css("dialog .lifeline > :nth-child({build}){selector}")) > 0)
}

test "a stale requirement is traced to the change that its test missed" {
  tab = open_tab("/")
  tab.click("GNC-04, stale")
  expect tab.texts(css("dialog h2")) == ["Know its position to 30 m"]
  expect tab.texts(css(".finding p")) == ["Passing T-03 would prove it, in 3 h on the rig."]
  expect tab.texts(css(".history")) == ["Passed on build 10, before CHG-117"]
  expect tab.texts(css(".chain"))
    == ["T-03 exercises nav_filter, which uses gyros, which uses clock"]
  tab.press("escape")
  expect tab.count(css("dialog")) == 0
}

test "a lifeline shows each run, each change and the status between them" {
  tab = open_tab("/")
  tab.click("GNC-04, stale")
  expect builds_with(tab, " .swatch") == [1, 5, 6, 10]
  expect builds_with(tab, ".changed") == [2, 5, 6, 10, 11]
  expect builds_with(tab, "[data-status=stale]") == [2, 3, 4, 11, 12]
  expect builds_with(tab, "[data-status=failed]") == [5]
}

test "each kind of requirement gets its own advice" {
  tab = open_tab("/")
  for (tile, words) in [
    ("GNC-01, stale", "Passing T-01 and T-03 would prove it, in 11 h on the rig."),
    ("PLD-02, failed", "Passing T-31 would prove it, in 3 h on the rig."),
    (
      "PWR-03, failed",
      "T-16 failed, and nothing that it depends on has changed since. It needs a fix first.",
    ),
    ("THM-06, untested", "No test has been written for it, so no rerun can prove it."),
    ("PRP-01, proven", "Each of its tests last passed after the latest change that it depends on."),
  ] {
    tab.click(tile)
    expect tab.texts(css(".finding p")) == [words]
    tab.click("Close")
  }
}

test "the advice heeds a test that has been set aside" {
  tab = open_tab("/")
  tab.click("Plan without T-03")
  tab.click("GNC-01, stale")
  expect tab.texts(css(".finding p")) == ["It needs a pass of T-03, which you have set aside."]
}

test "the plan's links open the evidence as it stood on the chosen build" {
  tab = open_tab("/")
  tab.click("Build 5")
  tab.click(css(".left-over .requirement-link", text: "GNC-04"))
  expect tab.texts(css(".history")) == ["Failed on build 5, with no change since"]
  expect builds_with(tab, ".later") == [6, 7, 8, 9, 10, 11, 12]
}

test "a recorded pass shows in the evidence, beside a test that is still stale" {
  tab = open_tab("/")
  tab.click("T-03 passed")
  tab.click("GNC-01, stale")
  expect tab.texts(css(".test-card .status-badge")) == ["Stale", "Proven"]
  expect builds_with(tab, " .swatch").last() == 12
}

test "a history names five missed changes and counts the rest, which are all traced below it" {
  var saved = pages.rig_with(List.filled_by(5, _ => ["star_tracker"]))
  for edit build in saved.builds { build.changes = List.filled(9, copy build.changes[0]) }
  tab = pages.open_with(saved)
  tab.click("GNC-06, stale")
  expect tab.texts(css(".history"))[0]
    == "Passed on build 6, before CHG-121, CHG-122, CHG-123, CHG-124, CHG-125 and 40 more"
  expect tab.count(css(".missed")) == 45
}

test "a sixth missed change is the first to be counted, in the sheet, its strip and the plan" {
  var saved = pages.rig_with([["radio"]])
  saved.builds[0].changes = List.filled(5, samples.touching(["radio"]))
  tab = pages.open_with(saved)
  five = "Passed on build 1, before CHG-121, CHG-122, CHG-123, CHG-124, CHG-125"
  pages.press(tab, "COM-01, stale")
  expect tab.texts(css(".history")) == [five]
  pages.press(tab, "Close")

  pages.add_build(tab, ["radio"])
  six = "{five} and 1 more"
  slide_hours(tab, 120)
  expect tab.texts(css("tr:has([aria-label='T-24 passed']) .rerun small")) == [six]
  tab.click("COM-01, stale")
  expect tab.texts(css(".history")) == [six]
  expect tab.attribute(css("dialog .moment.chosen"), "data-tip") == "Build 14: {six}"
  expect tab.texts(css(".missed small")).map(it => Text(it[..7]))
    == List.filled_by(6, at => "CHG-{121 + at}")
}

// A result on build 1 leaves the most to miss, and any other can only shorten a line.
test "on Kestrel's own builds, a history names every change that the test missed" {
  for test in kestrel.records.tests {
    records = Mission { ..kestrel.records, runs: kestrel.records.runs + [samples.pass(test, 1)] }
    for build in 1..=kestrel.latest_build {
      found = evidence.of_test(records, test, build)
      expect found.missed.all(change => wording.history_of(found).contains(change.id))
    }
  }
}
