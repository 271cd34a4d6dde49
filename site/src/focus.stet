// Narrows the charts to a subsystem, to the requirements that a change reaches, or to both.
import ./board { Verdict }
import ./evidence
import ./mission { Build, Change, Mission, Requirement, Subsystem }

pub data Focus { subsystem: Subsystem? = none, change: Change? = none }

pub fn Focus.is_everything(self) -> Bool { self == Focus {} }

pub fn Focus.admits(self, mission: Mission, requirement: Requirement) -> Bool {
  if @subsystem is some(subsystem) and requirement.subsystem != subsystem { return false }
  change = @change else return true
  requirement.tests.any(test => change.touches_any(mission.dependencies(test)))
}

// A filter leaves verdicts out, and never alters one.
pub fn Focus.narrow(self, mission: Mission, verdicts: [Verdict]) -> List<Verdict> {
  claim result == verdicts.filter(verdict => @admits(mission, verdict.requirement))
  claim if @is_everything() { result == verdicts }

  verdicts.filter(verdict => @admits(mission, verdict.requirement))
}

// How many requirements a change reaches, and how many of those are stale for not having seen it.
pub data Impact { reached: Int, left_stale: Int }

pub fn impact(mission: Mission, change: Change, verdicts: [Verdict], build: Build) -> Impact {
  reached = Focus { change }.narrow(mission, verdicts)
  left_stale = reached.count(verdict => {
    verdict.status == :stale
      and verdict.requirement.tests.any(
        test => evidence.of_test(mission, test, build).missed.has(change)
      )
  })

  Impact { reached: reached.size, left_stale }
}
