// Narrows the charts to a subsystem, to the requirements that rest on some code, or to both.
import ./board { Verdict }
import ./evidence
import ./mission { Build, Change, Mission, Requirement, Subsystem }

pub type Source = change(Change) | module(Text)

pub fn Source.modules(self) -> List<Text> {
  match self {
    :change(change) => change.touches
    :module(name) => [name]
  }
}

pub fn Source.label(self) -> Text {
  match self {
    :change(change) => change.id
    :module(name) => name
  }
}

pub data Focus { subsystem: Subsystem? = none, source: Source? = none }

pub fn Focus.is_everything(self) -> Bool { self == Focus {} }

// What the filters mean. A change or a module covers a requirement through any one of its tests.
pub spec fn Focus.covers(self, mission: Mission, requirement: Requirement) -> Bool {
  (@subsystem is none or @subsystem == requirement.subsystem) and match @source {
    none => true
    some(:change(change)) => any test in requirement.tests { mission.reaches(change, test) }
    some(:module(name)) => any test in requirement.tests { mission.depends_on(test, name) }
  }
}

pub fn Focus.admits(self, mission: Mission, requirement: Requirement) -> Bool {
  claim result == @covers(mission, requirement)

  if @subsystem is some(subsystem) and requirement.subsystem != subsystem { return false }
  source = @source else return true
  requirement.tests.any(test => mission.dependencies(test).any(name => source.modules().has(name)))
}

// A filter leaves verdicts out, and never alters, repeats or moves one.
pub fn Focus.narrow(self, mission: Mission, verdicts: [Verdict]) -> List<Verdict> {
  claim terminates
  claim never panics
  claim result == verdicts.filter(verdict => @covers(mission, verdict.requirement))
  claim if @is_everything() { result == verdicts }

  verdicts.filter(verdict => @admits(mission, verdict.requirement))
}

// How many requirements a change reaches, and how many of those are stale for not having seen it.
pub data Impact { reached: Int, left_stale: Int }

pub fn impact(mission: Mission, change: Change, verdicts: [Verdict], build: Build) -> Impact {
  claim result.reached
    == verdicts.count(it => any test in it.requirement.tests { mission.reaches(change, test) })
  claim result.left_stale == verdicts.count(it => {
    it.status == :stale
      and any test in it.requirement.tests { evidence.has_missed(mission, test, change, build) }
  })

  reached = Focus { source: :change(change) }.narrow(mission, verdicts)
  left_stale = reached.count(verdict => {
    verdict.status == :stale
      and verdict.requirement.tests.any(test => evidence.misses(mission, test, change, build))
  })

  Impact { reached: reached.size, left_stale }
}
