const sound = `{"run":{"test":1,"build":12,"outcome":"failed"},"hours":8}`

fn losses(found: Rig) -> List<Text> { found.unread.map(it => "{it.part.name} {it.text}") }

type Damage = misspelled | too_long | half | number | null | list

table damaged(damage: Damage) -> Str {
  :misspelled => `{"run":{"test":3,"build":12,"outcome":"faild"},"hours":3}`
  :too_long   => `{"run":{"test":3,"build":12,"outcome":"failed"},"hours":25}`
  :half       => `{"hours":3}`
  :number     => "7"
  :null       => "null"
  :list       => "[]"
}

type Entry = good(Result) | bad(Damage)

test "a damaged result costs only itself" (
  hours_left: Hours,
  set_aside: List<u8>,
  entries: List<Entry>,
) {
  var items = List<Text>(), expected = Rig { hours_left, set_aside: set_aside.map(it => Int(it)) }
  for entry in entries {
    match entry {
      :good(result) => {
        items.push(json.encode(result))
        expected.results.push(result)
      }
      :bad(damage) => {
        items.push(damaged(damage))
        expected.unread.push(Unread { part: :results, text: damaged(damage) })
      }
    }
  }

  results = RawJson.read_json("[{items.join(",")}]") else panic("each item is JSON")
  text =
    json.fill(`{"hours_left":?,"set_aside":?,"results":?}`, hours_left, expected.set_aside, results)
  expect read_rig(text) == expected
}

test "damage to the hours or the tests set aside costs no result" {
  found = read_rig("\{\"hours_left\":1000,\"set_aside\":[3,\"T-04\",5],\"results\":[{sound}]}")
  expect found.results.size == 1 and found.set_aside == [3, 5] and found.hours_left == 24
  expect losses(found) == ["hours 1000", `set_aside "T-04"`]
}

test "results that aren't a list cost no hours" {
  found = read_rig(`{"hours_left":5,"set_aside":[],"results":"none"}`)
  expect found.hours_left == 5 and losses(found) == [`results "none"`]
}

test "text that isn't a rig at all is kept whole" {
  text = each("", "null", "[1]", "\{\"hours_left\":5,\"results\":[{sound}")
  expect read_rig(text) == Rig { unread: [Unread { part: :everything, text }] }
}

test "new damage doesn't wipe out the notice of the old" {
  found = read_rig(
    `{"hours_left":5,"set_aside":[],"results":[7],"unread":[{"part":"hours","text":"-5"},8]}`
  )
  expect losses(found) == ["hours -5", "results 7", "notices 8"]
}

// Each part of the rig has to come back as it was saved, or else be named in a notice.
fn expect_kept_or_told(saved: Rig, text: Str) {
  found = read_rig(text)
  told = found.unread.map(it => it.part)
  if told.has(:everything) { return }
  expect found.hours_left == saved.hours_left or told.has(:hours)
  expect found.set_aside == saved.set_aside or told.has(:set_aside)
  expect found.results == saved.results or told.has(:results)
}

test "whichever character is damaged, nothing is lost without a notice" (
  hours_left: Hours,
  aside: u8,
  results: [Result; 2],
) {
  saved = Rig { hours_left, set_aside: [Int(aside)], results: results.list() }
  text = json.encode(saved)
  for at in 0..text.size { expect_kept_or_told(saved, "{text[..at]}x{text[at + 1..]}") }
}

type Fate = intact | missing | misnamed | nulled

fn member(name: Str, value: Str, fate: Fate) -> Text? {
  match fate {
    :intact => "\"{name}\":{value}"
    :missing => none
    :misnamed => "\"{name}_\":{value}"
    :nulled => "\"{name}\":null"
  }
}

// The first release saved these three fields, and no list of notices.
test "just the fields that are gone get a notice, and the others are kept" (
  saved: Rig,
  fates: [Fate; 3],
) {
  members = [
    member("hours_left", json.encode(saved.hours_left), fates[0]),
    member("set_aside", json.encode(saved.set_aside), fates[1]),
    member("results", json.encode(saved.results), fates[2]),
  ]
  text = "\{{members.filter_map(it => it).join(",")}}"
  parts = [Part.hours, :set_aside, :results]
  gone = parts.filter(part => fates[Int(part)] != :intact)
  expect read_rig(text).unread.map(it => it.part).sorted_by(part => Int(part)) == gone
  expect_kept_or_told(saved, text)
}
