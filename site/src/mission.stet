// The records that a release board works from.
import json { Json }
import ./modules

// Builds are numbered from 1, and each has all the changes of those before it.
pub type Build = Int

pub table Subsystem | label: Str       | code: Str {
  guidance          | "Guidance"       | "GNC"
  propulsion        | "Propulsion"     | "PRP"
  power             | "Power"          | "PWR"
  thermal           | "Thermal"        | "THM"
  comms             | "Communications" | "COM"
  payload           | "Payload"        | "PLD"
}

// A proven requirement adds its points to the board's confidence.
pub table Priority | label: Str | points: Size {
  critical         | "Critical" | 5
  major            | "Major"    | 3
  minor            | "Minor"    | 1
}

pub type RigHours = Int where 1 <= it <= 24

pub data Test { key number: Int, title: Text, hours: RigHours, exercises: List<Text> }

pub data Requirement {
  key id: Text,
  title: Text,
  subsystem: Subsystem,
  priority: Priority,
  tests: List<Test>,
}

// `build` is the first one that has the change.
pub data Change { key id: Text, title: Text, build: Build, touches: List<Text> }

pub type Outcome = passed | failed

// A run is made on a finished build, so it comes after all of that build's changes.
pub data Run { test: Int, build: Build, outcome: Outcome }
pub Run is Json

pub data Mission {
  uses: modules.Uses,
  tests: List<Test>,
  requirements: List<Requirement>,
  changes: List<Change>,
  // These may be in any order of builds. Of two runs on one build, the later is listed later.
  runs: List<Run>,
}

pub fn test_id(number: Int) -> Text { "T-{number.zero_pad(2)}" }

pub fn Test.id(self) -> Text { test_id(@number) }

pub spec fn Mission.depends_on(self, test: Test, module: Text) -> Bool {
  modules.is_beneath(@uses, test.exercises, module)
}

pub spec fn Mission.reaches(self, change: Change, test: Test) -> Bool {
  any module in change.touches { @depends_on(test, module) }
}

pub fn Mission.dependencies(self, test: Test) -> List<Text> {
  claim every module: Text { result.has(module) == @depends_on(test, module) }

  modules.reach(@uses, test.exercises)
}

pub fn Change.touches_any(self, names: [Text]) -> Bool { @touches.any(name => names.has(name)) }
