// Reads the rig from saved text. If that's damaged, it keeps every part that can still be read, and
// lists the rest for the board to see.
import json { Json, RawJson }
import ./builds { AddedBuild }
import ./kestrel
import ./rig { Hours, Part, Result, Rig, Unread }

pub fn read_rig(text: Str) -> Rig {
  // Text that isn't a Rig always gets a notice.
  claim if result.unread.is_empty() { json.try_decode<Rig>(text) == result }

  // Whatever the text, the builds keep the rules, no result is left without its build, and every
  // test and requirement is Kestrel's.
  claim result.is_sound()

  // Usually the text is just as this release saves it.
  whole = read_sound(text)
  if whole is some(saved) and json.encode(saved) == text { return saved }

  // Any other text is taken apart, since it can be a Rig and still have lost a field. That fails if
  // it isn't a JSON object, or if it repeats a field.
  fields = json.try_decode<Fields>(text) else return all_left_out(text)
  remains = salvage(fields, text)
  if remains.found_damage { return remains.kept }

  // No field is damaged, as in an earlier release's text. It still goes without a notice only if it
  // reads as a whole.
  whole else all_left_out(text)
}

// Whatever the page saved is read back unchanged. Every command keeps a rig sound.
pub proof fn reads_back(saved: Rig) {
  require saved.is_sound()
  claim read_rig(json.encode(saved)) == saved
}

fn read_sound(text: Str) -> Rig? {
  saved = try json.try_decode<Rig>(text)
  if saved.is_sound() { saved } else { none }
}

fn all_left_out(text: Str) -> Rig { Rig { unread: [Unread { part: :everything, text }] } }

// A Rig's fields, whatever they hold, and any others.
data Fields is Json {
  hours_left: RawJson? = none,
  set_aside: RawJson? = none,
  results: RawJson? = none,
  unread: RawJson? = none,
  builds: RawJson? = none,
  marked: RawJson? = none,
  rest: json.Unknown = json.Unknown.empty(),
}

data Remains { kept: Rig, found_damage: Bool }

// Any notices that were saved come first. The new ones are for what the known fields hold, then for
// unknown fields, and then for missing ones.
fn salvage(fields: Fields, text: Str) -> Remains {
  claim result.kept.is_sound()

  var damage = List<Unread>()
  kept = read_known_fields(fields, edit damage)
  if unknown_fields(fields) is some(unknown) { damage.push(unknown) }
  for part in missing_parts(fields, text) { damage.push(Unread { part, text }) }
  Remains {
    kept: Rig { ..kept, unread: kept.unread + damage },
    found_damage: not damage.is_empty(),
  }
}

fn read_known_fields(fields: Fields, edit damage: List<Unread>) -> Rig {
  claim result.is_sound()

  hours_left = read_hours(fields.hours_left, edit damage)
  set_aside = read_list<Int>(fields.set_aside, :set_aside, edit damage, rig.is_test)
  added = read_builds(fields.builds, edit damage)
  results = read_list<Result>(
    fields.results,
    :results,
    edit damage,
    it => builds.exists(added, it.build()) and rig.is_test(it.run.test),
  )
  marked = read_list<Text>(fields.marked, :marks, edit damage, rig.is_requirement)
  unread = read_list<Unread>(fields.unread, :notices, edit damage, _ => true)
  Rig { hours_left, set_aside, results, unread, builds: added, marked }
}

// No release has saved any other field, so one with another name may have been any of the six.
fn unknown_fields(fields: Fields) -> Unread? {
  text = json.encode(Fields { rest: fields.rest })
  if text == "\{}" { none } else { Unread { part: :unknown, text } }
}

// The parts that were saved, but have no field. Each may be anywhere in the text, so its notice
// shows all of that.
fn missing_parts(fields: Fields, text: Str) -> List<Part> {
  var parts = List<Part>()

  // Every release has saved these three.
  if fields.hours_left is none { parts.push(:hours) }
  if fields.set_aside is none { parts.push(:set_aside) }
  if fields.results is none { parts.push(:results) }

  // Earlier releases saved neither of these, so each is missing only if it has left a trace. An
  // unknown field's notice can't say which part that held, and there's none if the list has ended
  // up inside a known field.
  if fields.builds is none and has_trace_of_builds(text) { parts.push(:builds) }
  if fields.marked is none and has_trace_of_marks(text) { parts.push(:marks) }
  parts
}

// Only an added build's changes have this field.
fn has_trace_of_builds(text: Str) -> Bool { text.contains(`"touches":`) }

// No other list begins with a requirement's id.
fn has_trace_of_marks(text: Str) -> Bool {
  kestrel.records.requirements.any(it => text.contains("[\"{it.id}\""))
}

fn read_hours(field: RawJson?, edit damage: List<Unread>) -> Hours {
  raw = field else return rig.first_hours
  if json.try_decode<Hours>(raw.text()) is some(hours) { return hours }
  damage.push(Unread { part: :hours, text: raw.text() })
  rig.first_hours
}

// Each build has the changes of those before it, so none is kept after one that's left out.
fn read_builds(field: RawJson?, edit damage: List<Unread>) -> List<AddedBuild> {
  var kept = List<AddedBuild>()
  for at, item in read_items(field, :builds, edit damage) {
    if kept.size == at
        and json.try_decode<AddedBuild>(item.text()) is some(build)
        and build.can_follow(builds.latest(kept)) {
      kept.push(build)
    } else {
      damage.push(Unread { part: :builds, text: item.text() })
    }
  }

  kept
}

fn read_list<T: Json + Owned>(
  field: RawJson?,
  part: Part,
  edit damage: List<Unread>,
  keeps: fn(T) -> Bool,
) -> List<T> {
  var kept = List<T>()
  for item in read_items(field, part, edit damage) {
    match json.try_decode<T>(item.text()) {
      some(value) if keeps(value) => kept.push(value)
      else => damage.push(Unread { part, text: item.text() })
    }
  }

  kept
}

fn read_items(field: RawJson?, part: Part, edit damage: List<Unread>) -> List<RawJson> {
  raw = field else return []
  if json.try_decode<List<RawJson>>(raw.text()) is some(items) { return items }
  damage.push(Unread { part, text: raw.text() })
  []
}
