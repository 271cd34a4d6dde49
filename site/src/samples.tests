// A mission small enough to work out by hand, for the tests of the rules.
import time
import ./builds { AddedBuild, NewChange }
import ./mission { Build, Change, Mission, Priority, Requirement, Run, Test }

// The pilot uses nav, which uses the clock. The radio stands alone.
pub const flight = Test { number: 1, title: "Flight", hours: 4, exercises: ["pilot"] }
pub const fix = Test { number: 2, title: "Position fix", hours: 2, exercises: ["nav"] }
pub const call = Test { number: 3, title: "Call home", hours: 3, exercises: ["radio"] }

pub fn mission_with(runs: List<Run>, changes: List<Change> = []) -> Mission {
  var uses = Map<Text, List<Text>>()
  uses["pilot"] = ["nav"]
  uses["nav"] = ["clock"]
  Mission { uses, tests: [flight, fix, call], requirements: [], changes, runs }
}

pub fn needing(tests: List<Test>, priority: Priority = :major, id: Str = "R") -> Requirement {
  Requirement { id, title: "", subsystem: :guidance, priority, tests }
}

pub fn pass(test: Test, build: Build) -> Run { Run { test: test.number, build, outcome: :passed } }

pub fn failure(test: Test, build: Build) -> Run { Run { ..pass(test, build), outcome: :failed } }

pub fn change_to(module: Str, build: Build) -> Change {
  Change { id: "{module} {build}", title: "", build, touches: [module] }
}

// The board's own builds always follow Kestrel's, and touch its modules.
pub fn added(number: Build, changes: List<NewChange>, stamp: Str = "first") -> AddedBuild {
  day = time.Date.of(2027, 1, 9) else panic("it's a real day")
  AddedBuild { number, stamp, day, changes }
}

pub fn touching(touches: List<Text>) -> NewChange { NewChange { title: "Fix", touches } }
