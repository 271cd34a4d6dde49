// The hours left on the test rig, and the results that the board has recorded from it.
import json { Json }
import ./mission { Build, Outcome, RigHours, Run, Test }

pub const most_hours = 999

pub type Hours = Int where 0 <= it <= most_hours

pub data Result { run: Run, hours: RigHours }

pub data Rig {
  hours_left: Hours = 24,
  // The numbers of the tests to plan without.
  set_aside: List<Int> = [],
  results: List<Result> = [],
}

pub Rig is Json

pub fn Rig.is_set_aside(self, test: Test) -> Bool { @set_aside.has(test.number) }

// A run uses up its hours whether it passes or fails. Returns false if it doesn't fit.
pub fn Rig.record(edit self, test: Test, build: Build, outcome: Outcome) -> Bool {
  claim result == (test.hours <= old @hours_left)
  claim if not result { identical(self, old self) }
  claim if result { @hours_left == old @hours_left - test.hours }
  claim if result {
    @results
      == old @results
        + [Result { run: Run { test: test.number, build, outcome }, hours: test.hours }]
  }

  if test.hours > @hours_left { return false }
  @hours_left -= test.hours
  @results.push(Result { run: Run { test: test.number, build, outcome }, hours: test.hours })
  true
}

// Its hours go back to the rig. Nothing happens if it has gone already, as by another tab.
pub fn Rig.take_back(edit self, taken: Result) {
  claim if not (old @results).has(taken) { identical(self, old self) }

  at = @results.find_last(taken) else return
  @results.remove(at)
  @hours_left = min(@hours_left + taken.hours, most_hours)
}
