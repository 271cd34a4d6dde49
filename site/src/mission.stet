// The records that a release board works from.
import json { Json }
import ./modules

// Builds are numbered from 1, and each has all the changes of those before it.
pub type Build = Int

pub table Subsystem | label: Str       | code: Str {
  guidance          | "Guidance"       | "GNC"
  propulsion        | "Propulsion"     | "PRP"
  power             | "Power"          | "PWR"
  thermal           | "Thermal"        | "THM"
  comms             | "Communications" | "COM"
  payload           | "Payload"        | "PLD"
}

// A proven requirement adds its points to the board's confidence.
pub table Priority | label: Str | points: Size {
  critical         | "Critical" | 5
  major            | "Major"    | 3
  minor            | "Minor"    | 1
}

pub type RigHours = Int where 1 <= it <= 24

// A test is known by its number, whatever title a record gives it.
pub data Test { key number: Int, title: Text, hours: RigHours, exercises: List<Text> }

pub data Requirement {
  key id: Text,
  title: Text,
  subsystem: Subsystem,
  priority: Priority,
  tests: List<Test>,
}

// `build` is the first one that has the change.
pub data Change { key id: Text, title: Text, build: Build, touches: List<Text> }

pub type Outcome = passed | failed

// A run is made on a finished build, so it comes after all of that build's changes.
pub data Run { test: Int, build: Build, outcome: Outcome }
pub Run is Json

pub data Mission {
  uses: modules.Uses,
  tests: List<Test>,
  requirements: List<Requirement>,
  changes: List<Change>,
  // These are in the order that they were made, which may be any order of builds.
  runs: List<Run>,
} where agree_on_tests(tests, requirements)

// If records gave one test two lengths, no plan could be said to fit, and if they gave it two sets
// of modules, it could be both stale and proven. So each test is listed once, and a requirement
// names it at most once, and as it's listed.
pub fn agree_on_tests(tests: [Test], requirements: [Requirement]) -> Bool {
  has_no_repeat(tests) and requirements.all(requirement => {
    has_no_repeat(requirement.tests) and requirement.tests.all(test => test.is_listed_in(tests))
  })
}

fn has_no_repeat(tests: [Test]) -> Bool {
  claim result == tests.all_distinct(test => test.number)

  for at, test in tests {
    if test.is_among(tests[..at]) { return false }
  }

  true
}

pub fn Test.is_listed_in(self, tests: [Test]) -> Bool {
  tests.any(it => it.number == @number and it.hours == @hours and it.exercises == @exercises)
}

pub fn Test.is_among(self, tests: [Test]) -> Bool { tests.any(it => it.number == @number) }

pub fn test_id(number: Int) -> Text { "T-{number.zero_pad(2)}" }

pub fn Test.id(self) -> Text { test_id(@number) }

pub spec fn Mission.depends_on(self, test: Test, module: Text) -> Bool {
  modules.is_beneath(@uses, test.exercises, module)
}

pub spec fn Mission.reaches(self, change: Change, test: Test) -> Bool {
  any module in change.touches { @depends_on(test, module) }
}

pub fn Mission.dependencies(self, test: Test) -> List<Text> {
  claim every module: Text { result.has(module) == @depends_on(test, module) }

  modules.reach(@uses, test.exercises)
}

pub fn Change.touches_any(self, names: [Text]) -> Bool { @touches.any(name => names.has(name)) }
