import test_tabs { BrowserTab, css, open_tab }
import ./mission { Run }
import ./pages { hours, hours_field, hours_slider }
import ./samples { added, touching }

with test_tabs

test "bringing a test back keeps the notice, and dismissing that keeps everything else" {
  tab = open_tab("/")
  for label in ["T-01 passed", "T-03 failed", "Plan without T-11", "Plan without T-15"] {
    tab.click(label)
    test_tabs.wait(1s)
  }

  pages.store_text(tab, pages.saved_text(tab).replace("failed", "faild"))
  tab.reload()
  tab.click("Bring back T-11")
  expect tab.count(css(".damage")) == 1
  tab.reload()
  expect tab.count(css(".damage")) == 1

  tab.click("Dismiss this notice")
  expect tab.count(css(".damage")) == 0
  expect tab.texts(css(".set-aside button")) == ["T-15 Load shedding ladder"]
  expect tab.texts(css(".entry")) == ["T-01 passed on build 12"]
  expect hours(tab) == "13"
}

fn result_of(test: Int, outcome: Outcome, hours: mission.RigHours) -> Result {
  Result { run: Run { test, build: 12, outcome }, hours }
}

// No part has its first value, so any that's dropped is missed.
const full = Rig {
  hours_left: 90,
  set_aside: [11, 15],
  results: [result_of(1, :passed, 8), result_of(3, :failed, 3)],
  unread: [Unread { part: :results, text: "7" }],
  builds: [added(13, [touching(["hazards"])])],
  marked: ["GNC-05", "THM-06"],
}

test "each command saves a change to just what it's about" {
  (command, expected) = each(
    (hours_slider, Rig { ..full, hours_left: 5 }),
    (hours_field, Rig { ..full, hours_left: 5 }),
    ("Plan without T-14", Rig { ..full, set_aside: [11, 15, 14] }),
    ("Bring back T-11", Rig { ..full, set_aside: [15] }),
    ("Remove the mark from GNC-05", Rig { ..full, marked: ["THM-06"] }),
    (
      "T-14 failed",
      Rig { ..full, hours_left: 85, results: full.results + [result_of(14, :failed, 5)] },
    ),
    (
      "Take back T-01 passed on build 12",
      Rig { ..full, hours_left: 98, results: [full.results[1]] },
    ),
    ("Dismiss this notice", Rig { ..full, unread: [] }),
    ("Withdraw build 13", full),  // It has only asked.
    ("Start over", full),         // It has only asked.
  )
  tab = open_tab("/")
  pages.store(tab, full)
  expect tab.value("Build") == "12"
  if command.contains("left") {
    tab.type(command, "5")
    tab.press("enter")
  } else {
    tab.click(command)
  }

  expect pages.saved_in(tab) == expected
}

test "marking a requirement saves a change to just the marks" {
  tab = pages.open_with(full)
  pages.mark(tab, "PLD-02")
  expect pages.saved_in(tab) == Rig { ..full, marked: full.marked + ["PLD-02"] }
}

test "adding a build and withdrawing one each save a change to just the builds" {
  tab = pages.open_with(full)
  pages.add_build(tab, ["radio"])
  saved = pages.saved_in(tab)
  expect saved == Rig { ..full, builds: full.builds + [saved.builds[1]] }
  for label in ["Withdraw build 14", "Withdraw it"] { pages.press(tab, label) }
  expect pages.saved_in(tab) == full
}

test "dismissing keeps a notice that another tab has added, and this one hasn't shown" {
  unseen = Unread { part: :hours, text: "-5" }
  tab = open_tab("/")
  pages.store(tab, full)
  pages.store(tab, Rig { ..full, unread: full.unread + [unseen] }, is_heard: false)
  tab.click("Dismiss this notice")
  expect pages.saved_in(tab) == Rig { ..full, unread: [unseen] }
}
