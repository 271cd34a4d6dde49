// The rig's state, which is kept in the browser.
import storage
import ./builds { BuildId }
import ./mission { Build, Outcome, Requirement, Test }
import ./rig { Command, Hours, Order, Result, Rig, Unread }
import ./salvage

live store = storage.slot("rig", Rig {}, from_text: from_saved)

fn from_saved(text: Str) -> Rig? { salvage.read_rig(text) }

pub live hours_left = @store.value.hours_left
pub live set_aside = @store.value.set_aside
pub live marked = @store.value.marked
pub live results = @store.value.results
pub live unread = @store.value.unread
pub live added = @store.value.builds
pub live is_fresh = @store.value == Rig {}

// Kestrel's records, with the board's own builds and results added.
pub live records = rig.all_records(@added, @results)

pub live latest = builds.latest(@added)

pub fn has_build(build: BuildId) -> Bool { builds.exists(@added, build) }

pub fn results_on(build: BuildId) -> Int { @store.value.results_on(build) }

pub fn id_of(build: Build) -> BuildId { builds.id_of(@added, build) }

pub fn day_of(build: Build) -> Text { builds.day_of(@added, build) }

// Every save but starting over goes through here, as app.stet claims.
fn save(command: Command) -> Bool { @store.change(it => it.apply(command)) }

pub fn set_hours(hours: Hours) { _ = save(:set_hours(hours)) }

pub fn put_aside(test: Test) { _ = save(:put_aside(test)) }

pub fn bring_back(test: Test) { _ = save(:bring_back(test)) }

pub fn mark(requirement: Requirement) { _ = save(:mark(requirement.id)) }

pub fn unmark(requirement: Requirement) { _ = save(:unmark(requirement.id)) }

// Returns false if the hours don't fit, or the build has gone.
pub fn record(test: Test, build: BuildId, outcome: Outcome) -> Bool {
  save(:record(test, build, outcome))
}

pub fn take_back(result: Result, shown_at: Int) { _ = save(:take_back(result, shown_at)) }

pub fn dismiss(seen: List<Unread>) { _ = save(:dismiss(seen)) }

// Returns false if there's no room, or if the cost is no longer the one that was shown.
pub fn add_build(order: Order) -> Bool { save(:add_build(order)) }

// Returns false unless the build is still the latest, and has no results.
pub fn withdraw(build: BuildId) -> Bool { save(:withdraw(build)) }

pub fn clear() { @store.set(Rig {}) }
