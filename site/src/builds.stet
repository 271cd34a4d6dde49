// The builds that the board adds after Kestrel's own.
import json { Json }
import time
import unicode
import ./kestrel
import ./mission { Build, Change, Mission }

pub const last_number = 40
pub const most_changes = 10
pub const longest_title = 80

// A withdrawn build's number is used again, so an added build also has a random stamp, which says
// which one is meant. Kestrel's own have none.
pub data BuildId { number: Build, stamp: Text? = none }

// A change as the board enters it. Its number comes from its place among the others.
pub data NewChange { title: Text, touches: List<Text> }
pub NewChange is Json

pub data AddedBuild { number: Build, stamp: Text, day: time.Date, changes: List<NewChange> }
pub AddedBuild is Json

pub fn AddedBuild.id(self) -> BuildId { BuildId { number: @number, stamp: @stamp } }

pub fn NewChange.title_length(self) -> Int { unicode.trim(@title).char_count() }

pub fn NewChange.has_good_title(self) -> Bool { 1 <= @title_length() <= longest_title }

pub fn NewChange.has_good_modules(self) -> Bool {
  not @touches.is_empty() and @touches.all(name => kestrel.records.uses.has(name))
}

pub fn touched_by(changes: [NewChange]) -> List<Text> { changes.flat_map(change => change.touches) }

// Whether the build keeps the rules, as the one that comes after `previous`.
pub fn AddedBuild.can_follow(self, previous: Build) -> Bool {
  previous < last_number
    and @number == previous + 1
    and 1 <= @changes.size <= most_changes
    and @changes.all(change => change.has_good_title() and change.has_good_modules())
}

pub fn are_in_order(added: [AddedBuild]) -> Bool {
  claim result == every at, build in added { build.can_follow(kestrel.latest_build + at) }

  for at, build in added {
    if not build.can_follow(kestrel.latest_build + at) { return false }
  }

  true
}

pub fn latest(added: [AddedBuild]) -> Build { kestrel.latest_build + added.size }

pub fn exists(added: [AddedBuild], build: BuildId) -> Bool {
  if build.stamp is none { return 1 <= build.number <= kestrel.latest_build }
  added.any(it => it.id() == build)
}

pub fn id_of(added: [AddedBuild], number: Build) -> BuildId {
  added.first_where(it => it.number == number)?.id() else BuildId { number }
}

const months: List<Text> = [
  "Jan", "Feb", "Mar", "Apr", "May", "Jun", "Jul", "Aug", "Sep", "Oct", "Nov", "Dec",
]

pub fn day_of(added: [AddedBuild], number: Build) -> Text {
  build = added.first_where(it => it.number == number) else return kestrel.day_of(number)
  "{months[build.day.month - 1]} {build.day.day}"
}

pub fn with_builds(records: Mission, added: [AddedBuild]) -> Mission {
  claim identical(result, Mission { ..records, changes: result.changes })
  claim are_numbered_on(result.changes, records.changes, entries_of(added))

  var changes = records.changes
  for (build, NewChange { title, touches }) in entries_of(added) {
    changes.push(Change { id: "CHG-{kestrel.first_change + changes.size}", title, build, touches })
  }

  Mission { ..records, changes }
}

// Each added change with its build, in the order that they were entered.
pub fn entries_of(added: [AddedBuild]) -> List<(Build, NewChange)> {
  added.flat_map(build => build.changes.map(change => (build.number, change)))
}

// `all` has the records' own changes, and then one for each entry, with the next number.
pub spec fn are_numbered_on(all: [Change], own: [Change], entries: [(Build, NewChange)]) -> Bool {
  all.size == own.size + entries.size
    and all[..own.size] == own
    and every at in own.size..all.size {
      (build, entered) = entries[at - own.size]
      all[at].id == "CHG-{kestrel.first_change + at}"
        and all[at].build == build
        and all[at].title == entered.title
        and all[at].touches == entered.touches
    }
}

// One more build leaves the earlier changes as they were, and adds just its own.
pub proof fn one_more(
  own: [Change],
  earlier: [(Build, NewChange)],
  last: AddedBuild,
  before: [Change],
  after: [Change],
  previous: Build,
) {
  require are_numbered_on(before, own, earlier)
  require are_numbered_on(after, own, earlier + last.changes.map(change => (last.number, change)))
  require (every it in own { it.build <= previous }) and every it in earlier { it.0 <= previous }
  claim before.size <= after.size and after == before + after[before.size..]
  claim every it in before { it.build <= previous }
  claim every it in after[before.size..] { it.build == last.number }
  claim every module: Text {
    touched_by(last.changes).has(module)
      == any it in after[before.size..] { it.touches.has(module) }
  }
}
