// Reads the rig from saved text. If that's damaged, it keeps every part that can still be read, and
// lists the rest for the board to see.
import json { Json, RawJson }
import ./rig { Hours, Part, Result, Rig, Unread }

pub fn read_rig(text: Str) -> Rig {
  // Text that isn't a Rig always gets a notice.
  claim if result.unread.is_empty() { json.try_decode<Rig>(text) == result }

  // Text can be a Rig and still have lost a field, since each has a default.
  whole = json.try_decode<Rig>(text)
  if whole is some(saved) and json.encode(saved) == text { return saved }
  if read_damaged(text) is some(remains) { return remains }
  whole else Rig { unread: [Unread { part: :everything, text }] }
}

// Whatever the page saved is read back unchanged.
pub proof fn reads_back(saved: Rig) { claim read_rig(json.encode(saved)) == saved }

// Returns none unless the text has fields, and some of them are damaged or missing.
fn read_damaged(text: Str) -> Rig? {
  fields = try json.try_decode<Fields>(text)
  var unread = List<Unread>()
  hours_left = read_hours(fields.hours_left, edit unread)
  set_aside = read_list<Int>(fields.set_aside, :set_aside, edit unread)
  results = read_list<Result>(fields.results, :results, edit unread)
  earlier = read_list<Unread>(fields.unread, :notices, edit unread)

  // Every release has saved these three. One that's missing may be there under a damaged name, so
  // its notice has the whole text.
  if fields.hours_left is none { unread.push(Unread { part: :hours, text }) }
  if fields.set_aside is none { unread.push(Unread { part: :set_aside, text }) }
  if fields.results is none { unread.push(Unread { part: :results, text }) }
  if unread.is_empty() { return none }
  Rig { hours_left, set_aside, results, unread: earlier + unread }
}

// A Rig's fields, whatever they hold.
data Fields is Json {
  hours_left: RawJson? = none,
  set_aside: RawJson? = none,
  results: RawJson? = none,
  unread: RawJson? = none,
}

fn read_hours(field: RawJson?, edit unread: List<Unread>) -> Hours {
  raw = field else return rig.first_hours
  if json.try_decode<Hours>(raw.text()) is some(hours) { return hours }
  unread.push(Unread { part: :hours, text: raw.text() })
  rig.first_hours
}

fn read_list<T: Json + Owned>(field: RawJson?, part: Part, edit unread: List<Unread>) -> List<T> {
  raw = field else return []
  items = json.try_decode<List<RawJson>>(raw.text()) else {
    unread.push(Unread { part, text: raw.text() })
    return []
  }

  var kept = List<T>()
  for item in items {
    match json.try_decode<T>(item.text()) {
      some(value) => kept.push(value)
      none => unread.push(Unread { part, text: item.text() })
    }
  }

  kept
}
