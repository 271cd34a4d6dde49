// Decides what evidence still stands for a build.
import ./mission { Build, Change, Mission, Requirement, Run, Test }

// Tests and requirements have the same four statuses.
pub table Status | label: Str {
  proven         | "Proven"
  stale          | "Stale"
  failed         | "Failed"
  untested       | "Untested"
}

// Whether the run at this position is the test's last, as seen from `build`.
pub spec fn is_last_run(runs: [Run], at: Int, test: Int, build: Build) -> Bool {
  0 <= at < runs.size
    and runs[at].test == test
    and runs[at].build <= build
    and every i, other in runs {
      if other.test == test and other.build <= build {
        other.build < runs[at].build or (other.build == runs[at].build and i <= at)
      }
    }
}

// Runs on later builds say nothing about this one, so they're left out.
fn find_last_run(runs: [Run], test: Int, build: Build) -> Int? {
  claim if result is some(at) { is_last_run(runs, at, test, build) }
  claim (result is none) == not runs.any(run => run.test == test and run.build <= build)

  var last: Int? = none
  for at, run in runs {
    if run.test != test or run.build > build { continue }
    if last is some(best) and runs[best].build > run.build { continue }
    last = at
  }

  last
}

// What is known about one test, as seen from one build.
pub data Evidence {
  last_run: Run?,
  // The changes in the build that the last run didn't see, and that the test depends on.
  missed: List<Change>,
}

pub fn of_test(mission: Mission, test: Test, build: Build) -> Evidence {
  claim terminates
  claim never panics
  claim (result.status() == :proven) == passed_since_changes(mission, test, build)
  claim (result.status() == :failed) == last_failed(mission, test, build)
  claim (result.status() == :untested) == never_ran(mission, test, build)
  claim if result.last_run is some(run) {
    any at, it in mission.runs {
      it == run and is_last_run(mission.runs, at, test.number, build)
    }
  }

  // It lists just the changes that the test missed, in the records' order.
  claim result.missed == mission.changes.filter(change => has_missed(mission, test, change, build))

  at = find_last_run(mission.runs, test.number, build)
    else return Evidence { last_run: none, missed: [] }
  run = mission.runs[at]
  dependencies = mission.dependencies(test)
  missed = mission.changes.filter(change => {
    run.build < change.build <= build and change.touches_any(dependencies)
  })

  Evidence { last_run: run, missed }
}

pub fn Evidence.status(self) -> Status {
  run = @last_run else return :untested
  if run.outcome == :failed { :failed } else if @missed.is_empty() { :proven } else { :stale }
}

// The brief's rule: the test last passed after the latest change to anything that it depends on.
pub spec fn passed_since_changes(mission: Mission, test: Test, build: Build) -> Bool {
  any at, run in mission.runs {
    is_last_run(mission.runs, at, test.number, build)
      and run.outcome == :passed
      and saw_every_change(mission, test, run, build)
  }
}

pub spec fn failed_since_changes(mission: Mission, test: Test, build: Build) -> Bool {
  any at, run in mission.runs {
    is_last_run(mission.runs, at, test.number, build)
      and run.outcome == :failed
      and saw_every_change(mission, test, run, build)
  }
}

pub spec fn saw_every_change(mission: Mission, test: Test, run: Run, build: Build) -> Bool {
  every change in mission.changes {
    every name in change.touches {
      if change.build <= build and mission.depends_on(test, name) { change.build <= run.build }
    }
  }
}

// The change is in the build and reaches the test, which has run, but only on builds before it.
pub spec fn has_missed(mission: Mission, test: Test, change: Change, build: Build) -> Bool {
  change.build <= build
    and mission.reaches(change, test)
    and not never_ran(mission, test, build)
    and not any run in mission.runs {
      run.test == test.number and change.build <= run.build <= build
    }
}

pub spec fn last_failed(mission: Mission, test: Test, build: Build) -> Bool {
  any at, run in mission.runs {
    is_last_run(mission.runs, at, test.number, build) and run.outcome == :failed
  }
}

pub spec fn never_ran(mission: Mission, test: Test, build: Build) -> Bool {
  every run in mission.runs { run.test != test.number or run.build > build }
}

// A requirement is as bad as the worst of its tests. Having no tests proves nothing.
pub fn status(mission: Mission, requirement: Requirement, build: Build) -> Status {
  claim terminates
  claim never panics

  spec tests = requirement.tests
  spec has_failure = any test in tests { last_failed(mission, test, build) }
  spec has_gap = tests.is_empty() or any test in tests { never_ran(mission, test, build) }
  claim (result == :proven)
    == (not tests.is_empty() and every test in tests { passed_since_changes(mission, test, build) })
  claim (result == :failed) == has_failure
  claim (result == :untested) == (has_gap and not has_failure)

  statuses = requirement.tests.map(test => of_test(mission, test, build).status())
  if statuses.has(:failed) { return :failed }
  if statuses.is_empty() or statuses.has(:untested) { return :untested }
  if statuses.has(:stale) { :stale } else { :proven }
}
