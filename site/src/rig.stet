// The hours left on the test rig, the results that the board has recorded from it, the builds that
// the board has added, and the requirements that it must prove.
import json { Json }
import time
import ./builds { AddedBuild, BuildId, NewChange }
import ./cost { Cost }
import ./kestrel
import ./mission { Build, Mission, Outcome, RigHours, Run, Test }

pub const first_hours = 24
pub const most_hours = 999

pub type Hours = Int where 0 <= it <= most_hours

// `stamp` is that of the run's build, if the board added it.
pub data Result { run: Run, hours: RigHours, stamp: Text? = none }
pub Result is Json

pub fn Result.build(self) -> BuildId { BuildId { number: @run.build, stamp: @stamp } }

pub type Part = hours | set_aside | results | notices | everything | builds | marks | unknown

// A piece of saved text that couldn't be read, and the part of the rig that it stood for.
pub data Unread { part: Part, text: Text }
pub Unread is Json

pub data Rig {
  hours_left: Hours = first_hours,
  // The numbers of the tests to plan without.
  set_aside: List<Int> = [],
  results: List<Result> = [],
  // This is saved too, so that the notice stays until the board dismisses it.
  unread: List<Unread> = [],
  builds: List<AddedBuild> = [],
  // The ids of the requirements that are marked "Must prove".
  marked: List<Text> = [],
}

pub Rig is Json

// The board's own results are listed last, since they were run after all that the records have.
pub fn with_results(records: Mission, results: [Result]) -> Mission {
  Mission { ..records, runs: records.runs + results.map(it => it.run) }
}

pub fn all_records(added: [AddedBuild], results: [Result]) -> Mission {
  claim identical(result, Mission { ..kestrel.records, changes: result.changes, runs: result.runs })
  claim builds.are_numbered_on(result.changes, kestrel.records.changes, builds.entries_of(added))
  claim result.runs == kestrel.records.runs + results.map(it => it.run)

  with_results(builds.with_builds(kestrel.records, added), results)
}

pub fn Rig.latest(self) -> Build { builds.latest(@builds) }

pub fn Rig.has_build(self, build: BuildId) -> Bool { builds.exists(@builds, build) }

pub fn Rig.results_on(self, build: BuildId) -> Int { @results.count(it => it.build() == build) }

pub fn is_requirement(id: Text) -> Bool { kestrel.records.requirements.any(it => it.id == id) }

pub fn is_test(number: Int) -> Bool { kestrel.records.tests.any(it => it.number == number) }

// Each added build follows the one before it, each result is for a build that's still there, and
// each test or requirement that's named is one of Kestrel's.
pub fn Rig.is_sound(self) -> Bool {
  builds.are_in_order(@builds)
    and @results.all(it => @has_build(it.build()) and is_test(it.run.test))
    and @set_aside.all(is_test)
    and @marked.all(is_requirement)
}

// A run uses up its hours whether it passes or fails. Returns false if it doesn't fit, or if its
// build has gone.
pub fn Rig.record(edit self, test: Test, build: BuildId, outcome: Outcome) -> Bool {
  claim result == (test.hours <= old @hours_left and old @has_build(build))
  claim if not result { identical(self, old self) }
  claim if result { @hours_left == old @hours_left - test.hours }
  claim if result {
    @results == old @results + [result_for(test, build, outcome)]
  }

  claim identical(self, Rig { ..old self, hours_left: @hours_left, results: @results })

  if test.hours > @hours_left or not @has_build(build) { return false }
  @hours_left -= test.hours
  run = Run { test: test.number, build: build.number, outcome }
  @results.push(Result { run, hours: test.hours, stamp: build.stamp })
  true
}

spec fn result_for(test: Test, build: BuildId, outcome: Outcome) -> Result {
  Result {
    run: Run { test: test.number, build: build.number, outcome },
    hours: test.hours,
    stamp: build.stamp,
  }
}

// Removes the result that was shown at this position, and returns its hours to the rig. Another tab
// may have moved it since. If that tab has taken it back already, nothing happens.
pub fn Rig.take_back(edit self, taken: Result, shown_at: Int) {
  spec before = old @results
  claim if not before.has(taken) { identical(self, old self) }
  claim if before.has(taken) {
    any at, it in before { it == taken and @results == before.without(at) }
  }

  // The order decides which failures stand, so an equal result elsewhere won't do in its place.
  claim if before.get(shown_at) == taken { @results == before.without(shown_at) }
  claim if before.has(taken) {
    @hours_left == min(old @hours_left + taken.hours, most_hours)
  }

  claim identical(self, Rig { ..old self, hours_left: @hours_left, results: @results })

  at = if @results.get(shown_at) == taken {
    shown_at
  } else {
    @results.find_last(taken) else return
  }

  @results.remove(at)
  @hours_left = min(@hours_left + taken.hours, most_hours)
}

pub fn cost_of(added: [AddedBuild], results: [Result], touched: [Text]) -> Cost {
  cost.of_build(all_records(added, results), builds.latest(added), touched)
}

// A build that the board asks for, with the cost that it was shown. It has no number yet, since
// another tab may take the next one first.
pub data Order { stamp: Text, day: time.Date, changes: List<NewChange>, shown: Cost }

pub fn Order.numbered(self, number: Build) -> AddedBuild {
  AddedBuild { number, stamp: @stamp, day: @day, changes: @changes }
}

// Another tab may have changed the cost without this one hearing of it. The stamp is there already
// if the same order is sent twice.
pub fn Rig.can_add(self, order: Order) -> Bool {
  order.numbered(@latest() + 1).can_follow(@latest())
    and not @builds.any(it => it.stamp == order.stamp)
    and cost_of(@builds, @results, builds.touched_by(order.changes)) == order.shown
}

pub fn Rig.can_withdraw(self, build: BuildId) -> Bool {
  @builds.last()?.id() == build and @results_on(build) == 0
}

// All that the board can do to the rig, short of starting over.
pub type Command =
  | set_hours(Hours)
  | put_aside(Test)
  | bring_back(Test)
  | mark(id: Text)
  | unmark(id: Text)
  | record(test: Test, build: BuildId, outcome: Outcome)
  | take_back(taken: Result, shown_at: Int)
  | dismiss(seen: List<Unread>)
  | add_build(Order)
  | withdraw(BuildId)

// Returns false if the command is refused.
pub fn Rig.apply(edit self, command: Command) -> Bool {
  spec before = old self

  // A command changes only the parts that it's about, and erases only what it names. A new one has
  // to say here what those are.
  claim match command {
    :set_hours(hours) => identical(self, Rig { ..before, hours_left: hours })
    :put_aside(test) => identical(self, Rig { ..before, set_aside: @set_aside })
      and every number: Int {
        @set_aside.has(number)
          == (before.set_aside.has(number) or (result and number == test.number))
      }
    :bring_back(test) => identical(self, Rig { ..before, set_aside: @set_aside })
      and every number: Int {
        @set_aside.has(number) == (before.set_aside.has(number) and number != test.number)
      }
    :mark(id) => identical(self, Rig { ..before, marked: @marked }) and every it: Text {
      @marked.has(it) == (before.marked.has(it) or (result and it == id))
    }
    :unmark(id) => identical(self, Rig { ..before, marked: @marked })
      and every it: Text { @marked.has(it) == (before.marked.has(it) and it != id) }
    :record(test, build, outcome) => if result {
      identical(self, Rig { ..before, hours_left: @hours_left, results: @results })
        and @hours_left == before.hours_left - test.hours
        and @results == before.results + [result_for(test, build, outcome)]
    } else {
      identical(self, before)
    }
    :take_back(taken, _) => if before.results.has(taken) {
      identical(self, Rig { ..before, hours_left: @hours_left, results: @results })
        and @hours_left == min(before.hours_left + taken.hours, most_hours)
        and any at, it in before.results { it == taken and @results == before.results.without(at) }
    } else {
      identical(self, before)
    }
    :dismiss(seen) => identical(self, Rig { ..before, unread: @unread })
      and @unread == before.unread.filter(it => not seen.has(it))
    :add_build(order) => if result {
      identical(self, Rig { ..before, builds: @builds })
        and @builds == before.builds + [order.numbered(before.latest() + 1)]
    } else {
      identical(self, before)
    }
    :withdraw(build) => if result {
      identical(self, Rig { ..before, builds: @builds })
        and any it in before.builds { it.id() == build and before.builds == @builds + [it] }
    } else {
      identical(self, before)
    }
  }

  claim result == match command {
    :mark(id) => is_requirement(id)
    :put_aside(test) => is_test(test.number)
    :record(test, build, _) =>
      is_test(test.number) and test.hours <= before.hours_left and before.has_build(build)
    :add_build(order) => before.can_add(order)
    :withdraw(build) => before.can_withdraw(build)
    else => true
  }

  claim if before.is_sound() { @is_sound() }

  match command {
    :set_hours(hours) => @hours_left = hours
    :put_aside(test) => {
      if not is_test(test.number) { return false }
      @set_aside.push_unique(test.number)
    }
    :bring_back(test) => @set_aside.retain(number => number != test.number)
    :mark(id) => {
      if not is_requirement(id) { return false }
      @marked.push_unique(id)
    }
    :unmark(id) => @marked.retain(it => it != id)
    :record(test, build, outcome) => return is_test(test.number) and @record(test, build, outcome)
    :take_back(taken, shown_at) => @take_back(taken, shown_at)
    :dismiss(seen) => @unread.retain(unread => not seen.has(unread))
    :add_build(order) => {
      if not @can_add(order) { return false }
      @builds.push(order.numbered(@latest() + 1))
    }
    :withdraw(build) => {
      if not @can_withdraw(build) { return false }
      _ = @builds.pop()
    }
  }

  true
}
