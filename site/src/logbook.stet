// The rig's state, which is kept in the browser.
import storage
import ./kestrel
import ./mission { Build, Outcome, Test }
import ./rig { Hours, Result, Rig, Unread }
import ./salvage

live store = storage.slot("rig", Rig {}, from_text: from_saved)

fn from_saved(text: Str) -> Rig? { salvage.read_rig(text) }

pub live hours_left = @store.value.hours_left
pub live set_aside = @store.value.set_aside
pub live results = @store.value.results
pub live unread = @store.value.unread

// Kestrel's records, with the board's own results added.
pub live records = rig.with_results(kestrel.records, @results)

pub fn set_hours(hours: Hours) { @store.change(it => it.hours_left = hours) }

pub fn put_aside(test: Test) { @store.change(it => it.set_aside.push_unique(test.number)) }

pub fn bring_back(test: Test) {
  @store.change(it => it.set_aside.retain(number => number != test.number))
}

// Returns false if the hours don't fit.
pub fn record(test: Test, build: Build, outcome: Outcome) -> Bool {
  @store.change(it => it.record(test, build, outcome))
}

pub fn take_back(result: Result, shown_at: Int) {
  @store.change(it => it.take_back(result, shown_at))
}

pub fn dismiss(seen: List<Unread>) {
  @store.change(it => it.unread.retain(unread => not seen.has(unread)))
}

pub fn clear() { @store.set(Rig {}) }
