// Reads the rig from saved text. If that's damaged, it keeps every part that can still be read, and
// lists the rest for the board to see.
import json { Json, RawJson }
import ./builds { AddedBuild }
import ./kestrel
import ./rig { Hours, Part, Result, Rig, Unread }

pub fn read_rig(text: Str) -> Rig {
  // Text that isn't a Rig always gets a notice.
  claim if result.unread.is_empty() { json.try_decode<Rig>(text) == result }

  // Whatever the text, the builds keep the rules, no result is left without its build, and every
  // test and requirement is Kestrel's.
  claim result.is_sound()

  // Text can be a Rig and still have lost a field, since each has a default.
  whole = read_sound(text)
  if whole is some(saved) and json.encode(saved) == text { return saved }

  // Text that repeats a field can't be taken apart, and so costs everything too.
  nothing = Rig { unread: [Unread { part: :everything, text }] }
  fields = json.try_decode<Fields>(text) else return nothing
  read_damaged(fields, text) else whole else nothing
}

// Whatever the page saved is read back unchanged. Every command keeps a rig sound.
pub proof fn reads_back(saved: Rig) {
  require saved.is_sound()
  claim read_rig(json.encode(saved)) == saved
}

fn read_sound(text: Str) -> Rig? {
  saved = try json.try_decode<Rig>(text)
  if saved.is_sound() { saved } else { none }
}

// Returns none unless some of the text's fields are damaged, missing or unknown.
fn read_damaged(fields: Fields, text: Str) -> Rig? {
  claim if result is some(remains) { remains.is_sound() }

  var unread = List<Unread>()
  hours_left = read_hours(fields.hours_left, edit unread)
  set_aside = read_list<Int>(fields.set_aside, :set_aside, edit unread, rig.is_test)
  added = read_builds(fields.builds, edit unread)
  results = read_list<Result>(
    fields.results,
    :results,
    edit unread,
    it => builds.exists(added, it.build()) and rig.is_test(it.run.test),
  )
  marked = read_list<Text>(fields.marked, :marks, edit unread, rig.is_requirement)
  earlier = read_list<Unread>(fields.unread, :notices, edit unread, _ => true)

  // No release has saved any other field, so one with another name may have been any of these.
  strays = json.encode(Fields { rest: fields.rest })
  if strays != "\{}" { unread.push(Unread { part: :unknown, text: strays }) }

  // Every release has saved these three. One that's missing may be there under a damaged name, so
  // its notice has the whole text.
  if fields.hours_left is none { unread.push(Unread { part: :hours, text }) }
  if fields.set_aside is none { unread.push(Unread { part: :set_aside, text }) }
  if fields.results is none { unread.push(Unread { part: :results, text }) }

  // Earlier releases saved no builds, so they're named as lost only if a change is there without
  // their list.
  if fields.builds is none and text.contains(`"touches":`) {
    unread.push(Unread { part: :builds, text })
  }

  // Nor did they save marks, and no other list begins with a requirement's id.
  if fields.marked is none
      and kestrel.records.requirements.any(it => text.contains("[\"{it.id}\"")) {
    unread.push(Unread { part: :marks, text })
  }

  if unread.is_empty() { return none }
  Rig { hours_left, set_aside, results, unread: earlier + unread, builds: added, marked }
}

// A Rig's fields, whatever they hold, and any others.
data Fields is Json {
  hours_left: RawJson? = none,
  set_aside: RawJson? = none,
  results: RawJson? = none,
  unread: RawJson? = none,
  builds: RawJson? = none,
  marked: RawJson? = none,
  rest: json.Unknown = json.Unknown.empty(),
}

fn read_hours(field: RawJson?, edit unread: List<Unread>) -> Hours {
  raw = field else return rig.first_hours
  if json.try_decode<Hours>(raw.text()) is some(hours) { return hours }
  unread.push(Unread { part: :hours, text: raw.text() })
  rig.first_hours
}

// Each build has the changes of those before it, so none is kept after one that's left out.
fn read_builds(field: RawJson?, edit unread: List<Unread>) -> List<AddedBuild> {
  var kept = List<AddedBuild>()
  for at, item in read_items(field, :builds, edit unread) {
    if kept.size == at
        and json.try_decode<AddedBuild>(item.text()) is some(build)
        and build.can_follow(builds.latest(kept)) {
      kept.push(build)
    } else {
      unread.push(Unread { part: :builds, text: item.text() })
    }
  }

  kept
}

fn read_list<T: Json + Owned>(
  field: RawJson?,
  part: Part,
  edit unread: List<Unread>,
  keeps: fn(T) -> Bool,
) -> List<T> {
  var kept = List<T>()
  for item in read_items(field, part, edit unread) {
    match json.try_decode<T>(item.text()) {
      some(value) if keeps(value) => kept.push(value)
      else => unread.push(Unread { part, text: item.text() })
    }
  }

  kept
}

fn read_items(field: RawJson?, part: Part, edit unread: List<Unread>) -> List<RawJson> {
  raw = field else return []
  if json.try_decode<List<RawJson>>(raw.text()) is some(items) { return items }
  unread.push(Unread { part, text: raw.text() })
  []
}
