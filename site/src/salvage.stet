// Reads the rig from saved text. If that's damaged, it keeps every part that can still be read, and
// lists the rest for the board to see.
import json { Json, RawJson }
import ./rig { Hours, Part, Result, Rig, Unread }

pub fn read_rig(text: Str) -> Rig {
  // Whatever the page saved is read back unchanged, and text that isn't a Rig always gets a notice.
  claim every saved: Rig {
    if json.spells(text, saved) { result == saved }
  }

  claim if json.try_decode<Rig>(text) is none { not result.unread.is_empty() }

  if json.try_decode<Rig>(text) is some(whole) { return whole }
  fields = json.try_decode<Fields>(text) else Fields {}
  var unread = List<Unread>()
  hours_left = read_hours(fields.hours_left, edit unread)
  set_aside = read_list<Int>(fields.set_aside, :set_aside, edit unread)
  results = read_list<Result>(fields.results, :results, edit unread)
  earlier = read_list<Unread>(fields.unread, :notices, edit unread)
  if unread.is_empty() { unread.push(Unread { part: :everything, text }) }
  Rig { hours_left, set_aside, results, unread: earlier + unread }
}

// A Rig's fields, whatever they hold.
data Fields is Json {
  hours_left: RawJson? = none,
  set_aside: RawJson? = none,
  results: RawJson? = none,
  unread: RawJson? = none,
}

fn read_hours(field: RawJson?, edit unread: List<Unread>) -> Hours {
  raw = field else return rig.first_hours
  if json.try_decode<Hours>(raw.text()) is some(hours) { return hours }
  unread.push(Unread { part: :hours, text: raw.text() })
  rig.first_hours
}

fn read_list<T: Json + Owned>(field: RawJson?, part: Part, edit unread: List<Unread>) -> List<T> {
  raw = field else return []
  items = json.try_decode<List<RawJson>>(raw.text()) else {
    unread.push(Unread { part, text: raw.text() })
    return []
  }

  var kept = List<T>()
  for item in items {
    match json.try_decode<T>(item.text()) {
      some(value) => kept.push(value)
      none => unread.push(Unread { part, text: item.text() })
    }
  }

  kept
}
