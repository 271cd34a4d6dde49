// The hours left on the test rig, and the results that the board has recorded from it.
import json { Json }
import ./mission { Build, Mission, Outcome, RigHours, Run, Test }

pub const first_hours = 24
pub const most_hours = 999

pub type Hours = Int where 0 <= it <= most_hours

pub data Result { run: Run, hours: RigHours }
pub Result is Json

pub type Part = hours | set_aside | results | notices | everything

// A piece of saved text that couldn't be read, and the part of the rig that it stood for.
pub data Unread { part: Part, text: Text }
pub Unread is Json

pub data Rig {
  hours_left: Hours = first_hours,
  // The numbers of the tests to plan without.
  set_aside: List<Int> = [],
  results: List<Result> = [],
  // This is saved too, so that the notice stays until the board dismisses it.
  unread: List<Unread> = [],
}

pub Rig is Json

// The board's own results are listed last, since they were run after all that the records have.
pub fn with_results(records: Mission, results: [Result]) -> Mission {
  Mission { ..records, runs: records.runs + results.map(it => it.run) }
}

// A run uses up its hours whether it passes or fails. Returns false if it doesn't fit.
pub fn Rig.record(edit self, test: Test, build: Build, outcome: Outcome) -> Bool {
  claim result == (test.hours <= old @hours_left)
  claim if not result { identical(self, old self) }
  claim if result { @hours_left == old @hours_left - test.hours }
  claim if result {
    @results
      == old @results
        + [Result { run: Run { test: test.number, build, outcome }, hours: test.hours }]
  }

  claim identical(self, Rig { ..old self, hours_left: @hours_left, results: @results })

  if test.hours > @hours_left { return false }
  @hours_left -= test.hours
  @results.push(Result { run: Run { test: test.number, build, outcome }, hours: test.hours })
  true
}

// Removes the result that was shown at this position, and returns its hours to the rig. Another tab
// may have moved it since. If that tab has taken it back already, nothing happens.
pub fn Rig.take_back(edit self, taken: Result, shown_at: Int) {
  spec before = old @results
  claim if not before.has(taken) { identical(self, old self) }
  claim if before.has(taken) {
    any at, it in before { it == taken and @results == before.without(at) }
  }

  // The order decides which failures stand, so an equal result elsewhere won't do in its place.
  claim if before.get(shown_at) == taken { @results == before.without(shown_at) }
  claim if before.has(taken) {
    @hours_left == min(old @hours_left + taken.hours, most_hours)
  }

  claim identical(self, Rig { ..old self, hours_left: @hours_left, results: @results })

  at = if @results.get(shown_at) == taken {
    shown_at
  } else {
    @results.find_last(taken) else return
  }

  @results.remove(at)
  @hours_left = min(@hours_left + taken.hours, most_hours)
}

// All that the board can do to the rig, short of starting over.
pub type Command =
  | set_hours(Hours)
  | put_aside(Test)
  | bring_back(Test)
  | record(test: Test, build: Build, outcome: Outcome)
  | take_back(taken: Result, shown_at: Int)
  | dismiss(seen: List<Unread>)

// Returns false if it's a result whose hours don't fit.
pub fn Rig.apply(edit self, command: Command) -> Bool {
  spec before = old self

  // A command changes only the parts that it's about, and erases only what it names. A new one has
  // to say here what those are.
  claim match command {
    :set_hours(hours) => identical(self, Rig { ..before, hours_left: hours })
    :put_aside(test) => identical(self, Rig { ..before, set_aside: @set_aside })
      and every number: Int {
        @set_aside.has(number) == (before.set_aside.has(number) or number == test.number)
      }
    :bring_back(test) => identical(self, Rig { ..before, set_aside: @set_aside })
      and every number: Int {
        @set_aside.has(number) == (before.set_aside.has(number) and number != test.number)
      }
    :record(test, build, outcome) => if result {
      identical(self, Rig { ..before, hours_left: @hours_left, results: @results })
        and @hours_left == before.hours_left - test.hours
        and @results
          == before.results
            + [Result { run: Run { test: test.number, build, outcome }, hours: test.hours }]
    } else {
      identical(self, before)
    }
    :take_back(taken, _) => if before.results.has(taken) {
      identical(self, Rig { ..before, hours_left: @hours_left, results: @results })
        and @hours_left == min(before.hours_left + taken.hours, most_hours)
        and any at, it in before.results { it == taken and @results == before.results.without(at) }
    } else {
      identical(self, before)
    }
    :dismiss(seen) => identical(self, Rig { ..before, unread: @unread })
      and @unread == before.unread.filter(it => not seen.has(it))
  }

  claim result == not (command is :record(test, _, _) and test.hours > before.hours_left)

  match command {
    :set_hours(hours) => @hours_left = hours
    :put_aside(test) => @set_aside.push_unique(test.number)
    :bring_back(test) => @set_aside.retain(number => number != test.number)
    :record(test, build, outcome) => return @record(test, build, outcome)
    :take_back(taken, shown_at) => @take_back(taken, shown_at)
    :dismiss(seen) => @unread.retain(unread => not seen.has(unread))
  }

  true
}
