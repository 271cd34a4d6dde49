import json
import test_tabs { BrowserTab, css, open_tab }
import ./mission { Run }
import ./pages { add_build, hours, open_on, press, saved_text, standing, store_text, totals }
import ./rig { Result, Rig }
import ./samples

with test_tabs

const misspelled = `{"run":{"test":3,"build":12,"outcome":"faild"},"hours":3}`

// The board records three results and sets a test aside, and then the second result is damaged.
fn open_damaged() -> BrowserTab {
  tab = open_tab("/")
  for label in ["T-01 passed", "T-03 failed", "T-11 passed", "Plan without T-15"] {
    press(tab, label)
  }

  expect tab.count(css(".damage")) == 0
  saved = saved_text(tab)
  store_text(tab, saved.replace("failed", "faild"))
  tab.reload()
  tab
}

test "one unreadable result costs no other, nor the hours, and the board is told" {
  tab = open_damaged()
  expect tab.texts(css(".entry")) == ["T-01 passed on build 12", "T-11 passed on build 12"]
  expect hours(tab) == "9" and tab.is_visible("Bring back T-15")
  expect totals(tab) == "22 20 3 3"
  expect tab.texts(css("[role=alert] li span"))
    == ["A result is left out. If it was a failure, the statuses may look too good."]
  expect tab.texts(css("[role=alert] li code")) == [misspelled]
}

test "the notice outlasts a save and a reload, and goes from every tab once it's dismissed" {
  tab = open_damaged()
  tab.click("T-03 passed")
  tab.reload()
  other = open_tab("/")
  expect [tab, other].all(it => it.texts(css(".damage code")) == [misspelled])
  other.click("Dismiss this notice")
  for each_tab in [tab, other] {
    expect each_tab.count(css(".damage")) == 0 and each_tab.count(css(".entry")) == 3
  }
}

test "the board is told when the hours, a mark or everything can't be read" {
  (text, words) = each(
    (
      `{"hours_left":-5,"set_aside":[],"results":[]}`,
      "The hours left have been reset, so enter them again.",
    ),
    (
      `{"hours_left":5,"set_aside":[],"results":[],"marked":["GNC-33"]}`,
      "A “Must prove” mark is left out, so the plan may pass over its requirement.",
    ),
    ("\{", "Your builds, results, marks, hours and the tests that you set aside are all left out."),
  )
  tab = open_tab("/")
  store_text(tab, text)
  expect tab.texts(css(".damage li span")) == [words]
  tab.click("Dismiss this notice")
  tab.reload()
  expect tab.count(css(".damage")) == 0
}

test "the board is told when a result can't be saved" {
  tab = open_tab("/")
  tab.set_storage_full(true)
  tab.click("T-01 passed")
  expect tab.has_text(css("[role=alert]"), "Your changes couldn't be saved on this device.")
}

test "a failure doesn't vanish without a word when the name of its list is damaged" {
  tab = open_tab("/")
  tab.click("T-03 failed")
  saved = saved_text(tab)
  store_text(tab, saved.replace("results", "resalts"))
  tab.reload()
  expect tab.texts(css(".damage li span")) == [
    "A part with an unknown name is left out. It may have held results, builds or marks.",
    "A result is left out. If it was a failure, the statuses may look too good.",
  ]
  expect tab.has_text(css(".damage code"), `{"test":3,"build":12,"outcome":"failed"}`)
  expect hours(tab) == "21"
}

test "when the text is cut short, the notice still shows the last result" {
  tab = open_tab("/")
  for id in ["T-01", "T-03", "T-11", "T-15", "T-17"] { press(tab, "{id} passed") }
  tab.click("T-27 failed")
  saved = saved_text(tab)
  store_text(tab, saved[..saved.size - 1])
  expect tab.has_text(css(".damage code"), `{"test":27,"build":12,"outcome":"failed"}`)
}

test "however many results there are, each is still listed or can be read in the notice" {
  results = List.filled_by(each(1, 10, 200), at => {
    Result { run: Run { test: 1 + at % 36, build: 1 + at / 36, outcome: :failed }, hours: 1 }
  })

  // Each of these leaves the results' own text as it was.
  (sound, damaged) = each(("hours_left", "x"), ("results", "x"), ("results\"", "x"), ("[]}", ""))
  tab = open_tab("/")
  store_text(tab, json.encode(Rig { results }).replace(sound, damaged))
  (listed, notice) = (tab.texts(css(".entry")), tab.texts(css(".damage code")).join(""))
  for result in results {
    expect listed.has("{mission.test_id(result.run.test)} failed on build {result.run.build}")
      or notice.contains(json.encode(result))
  }
}

test "a build that's left out is named, and so is a result that goes with it" {
  added = [13, 14, 15].map(number => samples.added(number, [samples.touching(["radio"])]))
  result = Result { run: Run { test: 24, build: 15, outcome: :passed }, hours: 2, stamp: "first" }
  tab = open_tab("/")
  store_text(tab, json.encode(Rig { builds: added, results: [result] }).replace(":14", ":[]"))
  expect tab.texts(css(".damage li span")) == [
    "An added build is left out, and so is every later one.",
    "Build 15 is left out, since it or an earlier one is damaged.",
    "“T-24 passed on build 15” is left out, since the build that it was for is gone.",
  ]
  expect tab.texts(css(".damage code"))[1..] == [json.encode(added[2]), json.encode(result)]
}

test "a result that went with a damaged build doesn't come back on a new one with its number" {
  set_time_limit(2m)
  tab = open_tab("/")
  add_build(tab, ["solar_array"])
  for label in ["CHG-121 Fix", "T-16 passed"] { press(tab, label) }
  for module in ["radio", "gyros"] { add_build(tab, [module]) }
  for label in ["CHG-122 Fix", "T-24 passed"] { press(tab, label) }
  saved = saved_text(tab)
  store_text(tab, saved.replace("radio", "radi0"))
  tab.reload()
  notice: List<Text> = [
    "Build 14 is left out, since it or an earlier one is damaged.",
    "Build 15 is left out, since it or an earlier one is damaged.",
    "“T-24 passed on build 15” is left out, since the build that it was for is gone.",
  ]
  expect standing(tab) == "13: 21 23 1 3" and hours(tab) == "20" and pages.build_count(tab) == 13
  expect tab.texts(css(".damage li span")) == notice

  for _ in 0..2 { add_build(tab, ["radio"]) }
  for _ in 0..2 {
    expect standing(tab) == "15: 17 27 1 3" and tab.is_visible("COM-01, stale")
    expect tab.texts(css(".damage li span")) == notice
    tab.reload()
  }
}

test "a result and a set-aside test that Kestrel doesn't have are left out, and shown" {
  unknown = `{"run":{"test":94,"build":12,"outcome":"failed"},"hours":2}`
  known = `{"run":{"test":4,"build":12,"outcome":"failed"},"hours":2}`
  tab = open_on("\{\"hours_left\":22,\"set_aside\":[94],\"results\":[{unknown},{known}]}")
  expect hours(tab) == "22" and standing(tab) == "12: 18 22 5 3"
  expect tab.texts(css(".entry")) == ["T-04 failed on build 12"]
  expect tab.texts(css(".damage code")) == ["94", unknown]
  expect tab.texts(css(".damage li span")) == [
    "The set-aside T-94 is left out, since Kestrel has no such test. "
      + "The one that was meant may be proposed again.",
    "“T-94 failed on build 12” is left out, since Kestrel has no such test. "
      + "If it was a failure, the statuses may look too good.",
  ]
}

test "marks under a damaged name are shown in a notice, and text without them gets none" {
  field = `"markd":[ "GNC-03"]`
  has_field = each(true, false)
  tab = open_on(
    `{"hours_left":30,"set_aside":[],"results":[]` + if has_field { ",{field}}" } else { "}" }
  )
  expect hours(tab) == "30" and tab.count(css(".marked")) == 0
  expect tab.texts(css(".damage code")) == if has_field { ["\{{field}}"] } else { [] }
}

test "a list of marks under a damaged name is shown as an unknown part, and named as lost" {
  text = `{"hours_left":30,"set_aside":[],"results":[],"markd":["GNC-03"]}`
  tab = open_on(text)
  expect hours(tab) == "30" and pages.marked(tab) == ""
  expect tab.texts(css(".damage li span")) == [
    "A part with an unknown name is left out. It may have held results, builds or marks.",
    "A “Must prove” mark is left out, so the plan may pass over its requirement.",
  ]
  expect tab.texts(css(".damage code")) == [`{"markd":["GNC-03"]}`, text]
}

test "text that repeats a field costs everything, and is shown whole" {
  result = `{"run":{"test":4,"build":12,"outcome":"failed"},"hours":2}`
  text = "\{\"hours_left\":22,\"set_aside\":[],\"results\":[{result}],\"hours_left\":22}"
  tab = open_on(text)
  expect hours(tab) == "24" and totals(tab) == "20 22 3 3" and tab.count(css(".entry")) == 0
  expect tab.texts(css(".damage li span"))
    == ["Your builds, results, marks, hours and the tests that you set aside are all left out."]
  expect tab.texts(css(".damage code")) == [text]
}
