import test_tabs { BrowserTab, css, open_tab }
import ./pages { add_build, build_count, hours, open_with, press, rig_with, saved_in, standing }

with test_tabs

fn offers(tab: BrowserTab) -> List<Text> { tab.texts(css(".build-actions button")) }

test "only the latest added build can be withdrawn, once its results are taken back" {
  tab = open_tab("/")
  expect offers(tab) == ["Add a build"]
  for module in ["solar_array", "radio"] { add_build(tab, [module]) }
  expect standing(tab) == "14: 16 26 3 3" and offers(tab) == ["Add a build", "Withdraw build 14"]

  for label in ["CHG-122 Fix", "T-24 passed", "Withdraw build 14"] { press(tab, label) }
  expect tab.is_visible("Build 14 can't be withdrawn. Take back its 1 result first, under Reruns.")
  expect tab.count(css("dialog")) == 0

  for label in ["Take back T-24 passed on build 14", "Withdraw build 14", "Cancel"] {
    press(tab, label)
  }

  expect build_count(tab) == 14 and tab.is_visible("Remove the filter CHG-122")
  for label in ["Withdraw build 14", "Withdraw it"] { press(tab, label) }
  expect standing(tab) == "13: 20 22 3 3" and hours(tab) == "24"
  expect tab.texts(css(".scope")) == ["All requirements"]

  add_build(tab, ["radio"])
  expect standing(tab) == "14: 16 26 3 3" and tab.is_visible("CHG-122 Fix")
}

test "another tab loses only a choice that the withdrawn build took with it" {
  (change, build, filter_after, build_after) =
    each(("CHG-122", 14, "", "13"), ("CHG-122", 5, "", "5"), ("CHG-121", 14, "CHG-121", "13"))
  tab = open_with(rig_with([["solar_array"], ["radio"]]))
  other = open_tab("/")
  for label in ["{change} Fix", "Build {build}"] { press(other, label) }
  for label in ["Withdraw build 14", "Withdraw it"] { press(tab, label) }
  expect other.texts(css(".chips button")).join("") == filter_after
  expect other.value("Build") == build_after
}

type Meanwhile = replaces_it | adds_another | records_twice

test "a yes does nothing if another tab has overtaken the question" {
  (meanwhile, reason) = each(
    (
      Meanwhile.replaces_it,
      "Nothing was withdrawn, since the build 13 that you meant has gone already.",
    ),
    (Meanwhile.adds_another, "Build 13 can't be withdrawn, since it's no longer the latest."),
    (
      Meanwhile.records_twice,
      "Build 13 can't be withdrawn. Take back its 2 results first, under Reruns.",
    ),
  )
  tab = open_with(rig_with([["radio"]]))
  other = open_tab("/")
  press(tab, "Withdraw build 13")
  match meanwhile {
    :replaces_it => {
      for label in ["Withdraw build 13", "Withdraw it"] { press(other, label) }
      add_build(other, ["radio"])
    }
    :adds_another => add_build(other, ["radio"])
    :records_twice => for label in ["CHG-121 Fix", "T-24 passed", "T-25 failed"] {
      press(other, label)
    }
  }

  before = saved_in(other)
  press(tab, "Withdraw it")
  expect saved_in(tab) == before and tab.is_visible(reason)
}

test "a yes does nothing to a build's twin that this tab hasn't heard of" {
  tab = open_with(rig_with([["radio"]]))
  twin = rig_with([["radio"]], stamp: "second")
  pages.store(tab, twin, is_heard: false)
  for label in ["Withdraw build 13", "Withdraw it"] { press(tab, label) }
  expect saved_in(tab) == twin
}

test "the focus stays under Changes when the button that had it goes" {
  tab = open_with(rig_with([["radio"]]))
  tab.press_in("Withdraw build 13", "enter")
  tab.press_in("Withdraw it", "enter")
  expect build_count(tab) == 12 and tab.is_focused(css(".build-actions"))
}
