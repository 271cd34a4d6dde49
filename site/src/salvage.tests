import ./mission { Outcome, RigHours, Run }
import ./samples { added, touching }

const sound = `{"run":{"test":1,"build":12,"outcome":"failed"},"hours":8}`

fn losses(found: Rig) -> List<Text> { found.unread.map(it => "{it.part.name} {it.text}") }

type Damage = misspelled | too_long | half | number | null | list

table damaged(damage: Damage) -> Str {
  :misspelled => `{"run":{"test":3,"build":12,"outcome":"faild"},"hours":3}`
  :too_long   => `{"run":{"test":3,"build":12,"outcome":"failed"},"hours":25}`
  :half       => `{"hours":3}`
  :number     => "7"
  :null       => "null"
  :list       => "[]"
}

// A result for one of Kestrel's own tests and builds, which are always there.
type OwnTest = Int where 1 <= it <= 36
type OwnBuild = Int where 1 <= it <= 12
data OwnResult { test: OwnTest, build: OwnBuild, outcome: Outcome, hours: RigHours }

fn OwnResult.saved(self) -> Result {
  Result { run: Run { test: @test, build: @build, outcome: @outcome }, hours: @hours }
}

type Entry = good(OwnResult) | any_build(Result) | bad(Damage)

test "a damaged result or set-aside test costs only itself" (
  hours_left: Hours,
  set_aside: List<u8>,
  entries: List<Entry>,
) {
  var items = List<Text>(), expected = Rig { hours_left }
  for number in set_aside {
    if 1 <= number <= 36 {
      expected.set_aside.push(number)
    } else {
      expected.unread.push(Unread { part: :set_aside, text: "{number}" })
    }
  }

  for entry in entries {
    match entry {
      :good(result) => {
        items.push(json.encode(result.saved()))
        expected.results.push(result.saved())
      }
      :any_build(result) => {
        items.push(json.encode(result))
        if result.stamp is none and 1 <= result.run.build <= 12 and 1 <= result.run.test <= 36 {
          expected.results.push(result)
        } else {
          expected.unread.push(Unread { part: :results, text: json.encode(result) })
        }
      }
      :bad(damage) => {
        items.push(damaged(damage))
        expected.unread.push(Unread { part: :results, text: damaged(damage) })
      }
    }
  }

  results = RawJson.read_json("[{items.join(",")}]") else panic("each item is JSON")
  text = json.fill(
    `{"hours_left":?,"set_aside":?,"results":?}`,
    hours_left,
    set_aside.map(it => Int(it)),
    results,
  )
  expect read_rig(text) == expected
}

test "a result is kept just if its test is one of Kestrel's, and the hours stay as saved" {
  number = each(-1..=38)
  result = Result { run: Run { test: number, build: 12, outcome: :failed }, hours: 2 }
  saved = Rig { hours_left: 22, set_aside: [number], results: [result] }
  found = read_rig(json.encode(saved))
  if 1 <= number <= 36 {
    expect found == saved
  } else {
    expect Rig { ..found, unread: [] } == Rig { hours_left: 22 }
    expect losses(found) == ["set_aside {number}", "results {json.encode(result)}"]
  }
}

test "damage to the hours or the tests set aside costs no result" {
  found = read_rig("\{\"hours_left\":1000,\"set_aside\":[3,\"T-04\",5],\"results\":[{sound}]}")
  expect found.results.size == 1 and found.set_aside == [3, 5] and found.hours_left == 24
  expect losses(found) == ["hours 1000", `set_aside "T-04"`]
}

test "results that aren't a list cost no hours" {
  found = read_rig(`{"hours_left":5,"set_aside":[],"results":"none"}`)
  expect found.hours_left == 5 and losses(found) == [`results "none"`]
}

test "text that isn't a rig at all is kept whole" {
  text = each("", "null", "[1]", "\{\"hours_left\":5,\"results\":[{sound}")
  expect read_rig(text) == Rig { unread: [Unread { part: :everything, text }] }
}

test "new damage doesn't wipe out the notice of the old" {
  found = read_rig(
    `{"hours_left":5,"set_aside":[],"results":[7],"unread":[{"part":"hours","text":"-5"},8]}`
  )
  expect losses(found) == ["hours -5", "results 7", "notices 8"]
}

// Each part of the rig has to come back as it was saved, or else be named in a notice.
fn expect_kept_or_told(saved: Rig, text: Str) {
  found = read_rig(text)
  told = found.unread.map(it => it.part)
  if told.has(:everything) { return }
  expect found.hours_left == saved.hours_left or told.has(:hours)
  expect found.set_aside == saved.set_aside or told.has(:set_aside)
  expect found.results == saved.results or told.has(:results)
  expect found.marked == saved.marked or told.has(:marks)
}

test "whichever character is damaged, nothing is lost without a notice" (
  hours_left: Hours,
  aside: OwnTest,
  results: [OwnResult; 2],
) {
  saved = Rig { hours_left, set_aside: [aside], results: results.map(it => it.saved()) }
  text = json.encode(saved)
  for at in 0..text.size { expect_kept_or_told(saved, "{text[..at]}x{text[at + 1..]}") }
}

type Fate = intact | missing | misnamed | nulled

fn member(name: Str, value: Str, fate: Fate) -> Text? {
  match fate {
    :intact => "\"{name}\":{value}"
    :missing => none
    :misnamed => "\"{name}_\":{value}"
    :nulled => "\"{name}\":null"
  }
}

// The first release saved these three fields, and no list of notices.
test "just the fields that are gone get a notice, and the others are kept" (
  hours_left: Hours,
  set_aside: List<OwnTest>,
  results: List<OwnResult>,
  fates: [Fate; 3],
) {
  saved = Rig {
    hours_left,
    set_aside: set_aside.map(it => Int(it)),
    results: results.map(it => it.saved()),
  }

  members = [
    member("hours_left", json.encode(saved.hours_left), fates[0]),
    member("set_aside", json.encode(saved.set_aside), fates[1]),
    member("results", json.encode(saved.results), fates[2]),
  ]
  text = "\{{members.filter_map(it => it).join(",")}}"
  parts = [Part.hours, :set_aside, :results]
  var gone = parts.filter(part => fates[Int(part)] != :intact)
  if fates.has(:misnamed) { gone.push(:unknown) }
  expect read_rig(text).unread.map(it => it.part).sorted_by(part => Int(part)) == gone
  expect_kept_or_told(saved, text)
}

test "text that was saved before there were added builds loads as it is" {
  found = read_rig("\{\"hours_left\":5,\"set_aside\":[3],\"results\":[{sound}],\"unread\":[]}")
  expect found == Rig { hours_left: 5, set_aside: [3], results: [json.decode<Result>(sound)] }
}

fn pass_on(build: AddedBuild) -> Result {
  run = Run { test: 24, build: build.number, outcome: :passed }
  Result { run, hours: 2, stamp: build.stamp }
}

fn with_three_builds() -> Rig {
  three = [(13, "math"), (14, "radio"), (15, "gyros")].map(((number, module)) => {
    added(
      number,
      [builds.NewChange { title: "Mend {number}", touches: [module] }],
      stamp: "s{number}",
    )
  })

  Rig { hours_left: 18, builds: three, results: three.reversed().map(pass_on) }
}

test "a build that can't be read or breaks a rule goes, with the later ones and their results" {
  change = `{"title":"Mend 14","touches":["radio"]}`
  (good, bad) = each(
    ("radio", "radi0"),
    (`["radio"]`, "[]"),
    ("Mend 14", " "),
    ("Mend 14", "x".repeat(81)),
    (change, ""),
    (change, List.filled(11, Text(change)).join(",")),
    (`"number":14`, `"number":15`),
    (`"s14","day":"2027-01-09"`, `"s14","day":"2027-02-30"`),
  )
  saved = with_three_builds()
  left_out = saved.builds[1..].map(it => Unread {
    part: :builds,
    text: json.encode(it).replace(good, bad),
  }) + saved.results[..2].map(it => Unread { part: :results, text: json.encode(it) })

  expect read_rig(json.encode(saved).replace(good, bad)) == Rig {
    hours_left: 18,
    builds: [saved.builds[0]],
    results: [saved.results[2]],
    unread: left_out,
  }
}

test "a forty-first build is left out" {
  found = read_rig(json.encode(Rig {
    builds: List.filled_by(29, at => added(13 + at, [touching(["math"])])),
  }))

  expect found.latest() == 40 and found.unread.map(it => it.part) == [:builds]
}

test "a result isn't kept for another build with its number" {
  saved = with_three_builds()
  stray = Result { ..saved.results[0], stamp: each(none, some("withdrawn"), some("s14")) }
  found = read_rig(json.encode(Rig { ..saved, results: saved.results + [stray] }))
  expect found == Rig { ..saved, unread: [Unread { part: :results, text: json.encode(stray) }] }
}

test "whichever character is damaged, no build or result goes without a notice" {
  saved = Rig { ..with_three_builds(), results: with_three_builds().results[..each(0, 3)] }
  text = json.encode(saved)
  for at in 0..text.size {
    damaged_text = "{text[..at]}x{text[at + 1..]}"
    expect_kept_or_told(saved, damaged_text)
    found = read_rig(damaged_text)
    expect found.latest() == 15 or found.unread.any(it => it.part is :builds | :everything)
  }
}

test "a damaged mark costs only itself" {
  bad = each(`"GNC-33"`, `"gnc-03"`, `""`, "7", "null", `["GNC-03"]`)
  saved = Rig { ..with_three_builds(), set_aside: [3], marked: ["PLD-02", "GNC-03", "PWR-01"] }
  expect read_rig(json.encode(saved).replace(`"GNC-03"`, bad))
    == Rig { ..saved, marked: ["PLD-02", "PWR-01"], unread: [Unread { part: :marks, text: bad }] }
}

test "marks that aren't a list cost nothing else" {
  bad = each("null", `"GNC-03"`, "\{}")
  saved = Rig { ..with_three_builds(), marked: ["GNC-03"] }
  expect read_rig(json.encode(saved).replace(`["GNC-03"]`, bad))
    == Rig { ..saved, marked: [], unread: [Unread { part: :marks, text: bad }] }
}

test "whichever character is damaged, no mark goes without a notice" {
  saved = Rig { marked: each(["THM-06"], ["GNC-03", "PLD-02"]) }
  text = json.encode(saved)
  for at in 0..text.size { expect_kept_or_told(saved, "{text[..at]}x{text[at + 1..]}") }
}

test "damage to another part costs no mark" {
  saved = Rig { ..with_three_builds(), marked: ["GNC-03", "PLD-02"] }
  (good, bad) = each(("radio", "radi0"), ("passed", "pased"), ("hours_left", "x"))
  found = read_rig(json.encode(saved).replace(good, bad))
  expect found.marked == saved.marked and not found.unread.is_empty()
}

test "text from before there were marks gets no notice, even if it names a requirement" {
  words: Text = each("GNC-03", `["GNC-03"]`, `"marked":["GNC-03"]`)
  var saved = Rig { ..with_three_builds(), unread: [Unread { part: :results, text: words }] }
  saved.builds[0].changes[0].title = words
  text = json.encode(saved).replace(`,"marked":[]`, "")
  expect text != json.encode(saved) and read_rig(text) == saved
}

const saved_names: List<Text> = ["hours_left", "set_aside", "results", "unread", "builds", "marked"]

const odd_values: List<Text> = [
  "null",
  "0",
  `""`,
  "[]",
  `[ "GNC-03"]`,
  `["GNX-03","PWR-01"]`,
  `{"results":[],"results":[]}`,
  "[".repeat(500) + "]".repeat(500),
]

// The field goes anywhere among those that one of the releases saved.
test "a field that no release has saved is always shown, and costs nothing else" (
  name: Text,
  value_at: Size,
  place: Size,
  release: Size,
) {
  if saved_names.has(name) { return }
  full = Rig {
    ..with_three_builds(),
    set_aside: [3],
    marked: ["GNC-03"],
    results: [json.decode<Result>(sound)],
  }

  fields = json.decode<Map<Text, RawJson>>(json.encode(full))
  var members = saved_names[..3 + release % 4].map(it => "\"{it}\":{fields[it].text()}")
  before = read_rig("\{{members.join(",")}}")
  expect before.unread.is_empty() and before.results == full.results

  stray = "{json.quote(name)}:{odd_values[value_at % odd_values.size]}"
  members.insert(place % (members.size + 1), stray)
  found = read_rig("\{{members.join(",")}}")
  expect Rig { ..found, unread: [] } == before and found.unread.any(it => it.text.contains(stray))
}

test "text that repeats a field gets a notice that shows it" {
  extra = each(`"hours_left":5`, `"markd":[1],"markd":[2]`)
  found = read_rig("\{\"hours_left\":5,\"set_aside\":[],\"results\":[{sound}],{extra}}")
  expect found.unread.any(it => it.text.contains(extra))
}

test "builds or marks that have lost their field are named, after any unknown field" {
  change = `{"title":"Fix","touches":["radio"]}`
  (list, part) =
    each((Text(`["GNC-03"]`), Part.marks), ("[\{\"changes\":[{change}]}]", Part.builds))
  start = `{"hours_left":5,"set_aside":[],"results":`
  misnamed = "{start}[],\"x\":{list}}"
  expect losses(read_rig(misnamed)) == ["unknown \{\"x\":{list}}", "{part.name} {misnamed}"]

  // Inside a result that can still be read, nothing else would tell of them.
  swallowed = "{start}[{sound[..sound.size - 1]},\"x\":{list}}]}"
  expect read_rig(swallowed).results.size == 1
  expect losses(read_rig(swallowed)) == ["{part.name} {swallowed}"]
}
