// The builds that the board adds after Kestrel's own.
import json { Json }
import time
import unicode
import ./kestrel
import ./mission { Build, Change, Mission }

pub const last_number = 40
pub const most_changes = 10
pub const longest_title = 80

// A withdrawn build's number is used again, so an added build also has a random stamp, which says
// which one is meant. Kestrel's own have none.
pub data BuildId { number: Build, stamp: Text? = none }

// A change as the board enters it. Its number comes from its place among the others.
pub data NewChange { title: Text, touches: List<Text> }
pub NewChange is Json

pub data AddedBuild { number: Build, stamp: Text, day: time.Date, changes: List<NewChange> }
pub AddedBuild is Json

pub fn AddedBuild.id(self) -> BuildId { BuildId { number: @number, stamp: @stamp } }

pub fn NewChange.title_length(self) -> Int { unicode.trim(@title).char_count() }

pub fn NewChange.has_good_title(self) -> Bool { 1 <= @title_length() <= longest_title }

pub fn NewChange.has_good_modules(self) -> Bool {
  not @touches.is_empty() and @touches.all(name => kestrel.records.uses.has(name))
}

pub fn touched_by(changes: [NewChange]) -> List<Text> { changes.flat_map(change => change.touches) }

// Whether the build keeps the rules, as the one that comes after `previous`.
pub fn AddedBuild.can_follow(self, previous: Build) -> Bool {
  previous < last_number
    and @number == previous + 1
    and 1 <= @changes.size <= most_changes
    and @changes.all(change => change.has_good_title() and change.has_good_modules())
}

pub fn are_in_order(added: [AddedBuild]) -> Bool {
  claim result == every at, build in added { build.can_follow(kestrel.latest_build + at) }

  for at, build in added {
    if not build.can_follow(kestrel.latest_build + at) { return false }
  }

  true
}

pub fn latest(added: [AddedBuild]) -> Build { kestrel.latest_build + added.size }

pub fn exists(added: [AddedBuild], build: BuildId) -> Bool {
  if build.stamp is none { return 1 <= build.number <= kestrel.latest_build }
  added.any(it => it.id() == build)
}

pub fn id_of(added: [AddedBuild], number: Build) -> BuildId {
  added.first_where(it => it.number == number)?.id() else BuildId { number }
}

const months: List<Text> = [
  "Jan", "Feb", "Mar", "Apr", "May", "Jun", "Jul", "Aug", "Sep", "Oct", "Nov", "Dec",
]

pub fn day_of(added: [AddedBuild], number: Build) -> Text {
  build = added.first_where(it => it.number == number) else return kestrel.day_of(number)
  "{months[build.day.month - 1]} {build.day.day}"
}

pub fn with_builds(records: Mission, added: [AddedBuild]) -> Mission {
  var changes = records.changes
  for build in added {
    for NewChange { title, touches } in build.changes {
      id = "CHG-{kestrel.first_change + changes.size}"
      changes.push(Change { id, title, build: build.number, touches })
    }
  }

  Mission { ..records, changes }
}
