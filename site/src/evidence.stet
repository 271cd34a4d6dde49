// Decides what evidence still stands for a build.
import ./mission { Build, Change, Mission, Requirement, Run, Test }

// Tests and requirements have the same four statuses.
pub table Status | label: Str {
  proven         | "Proven"
  stale          | "Stale"
  failed         | "Failed"
  untested       | "Untested"
}

// Whether the run at this position is the test's last, as seen from `build`.
pub spec fn is_last_run(runs: [Run], at: Int, test: Int, build: Build) -> Bool {
  0 <= at < runs.size
    and runs[at].test == test
    and runs[at].build <= build
    and every i, other in runs {
      if other.test == test and other.build <= build {
        other.build < runs[at].build or (other.build == runs[at].build and i <= at)
      }
    }
}

// Runs on later builds say nothing about this one, so they're left out.
fn find_last_run(runs: [Run], test: Int, build: Build) -> Int? {
  claim if result is some(at) { is_last_run(runs, at, test, build) }
  claim (result is none) == not runs.any(run => run.test == test and run.build <= build)

  var last: Int? = none
  for at, run in runs {
    if run.test != test or run.build > build { continue }
    if last is some(best) and runs[best].build > run.build { continue }
    last = at
  }

  last
}

// The owner's rule: a failure stands, on its build and later ones, until a pass answers it.
pub spec fn stands(mission: Mission, at: Int, test: Test, build: Build) -> Bool {
  awaits_retest(mission.runs, at, test.number, build) and not any run in mission.runs {
    is_pass_between(run, test.number, mission.runs[at].build, build)
      and any change in mission.changes {
        mission.runs[at].build < change.build <= run.build and mission.reaches(change, test)
      }
  }
}

// The run at this position is a failure, and no pass on its build or a later one was made after it.
pub spec fn awaits_retest(runs: [Run], at: Int, test: Int, build: Build) -> Bool {
  0 <= at < runs.size
    and runs[at].test == test
    and runs[at].outcome == :failed
    and runs[at].build <= build
    and every i, run in runs {
      if i > at { not is_pass_between(run, test, runs[at].build, build) }
    }
}

pub spec fn is_pass_between(run: Run, test: Int, from: Build, to: Build) -> Bool {
  run.test == test and run.outcome == :passed and from <= run.build <= to
}

// Finds the one on the highest build, since a pass that answers it answers all the others too.
fn find_failure_to_retest(runs: [Run], test: Int, build: Build) -> Int? {
  claim if result is some(at) { awaits_retest(runs, at, test, build) }
  claim every other in 0..runs.size {
    if awaits_retest(runs, other, test, build) {
      result is some(at) and runs[other].build <= runs[at].build
    }
  }

  var highest: Int? = none
  for at, run in runs {
    if run.test != test or run.build > build { continue }
    if highest is some(best) and runs[best].build > run.build { continue }
    highest = if run.outcome == :failed { at } else { none }
  }

  highest
}

// What is known about one test, as seen from one build.
pub data Evidence {
  // The run on the highest build, which may be a pass that a failure has overruled.
  last_run: Run?,
  // Of the failures that stand, the one on the highest build. It ran the same code as the last run.
  failure: Run?,
  // The changes in the build that the last run didn't see, and that the test depends on.
  missed: List<Change>,
}

pub fn of_test(mission: Mission, test: Test, build: Build) -> Evidence {
  claim terminates
  claim never panics
  claim (result.status() == :proven) == is_proven(mission, test, build)
  claim (result.status() == :failed) == has_failed(mission, test, build)
  claim (result.status() == :untested) == never_ran(mission, test, build)
  claim if result.last_run is some(run) {
    any at, it in mission.runs {
      it == run and is_last_run(mission.runs, at, test.number, build)
    }
  }

  claim if result.failure is some(run) {
    (any at, it in mission.runs { it == run and stands(mission, at, test, build) })
      and every at, it in mission.runs {
        if stands(mission, at, test, build) { it.build <= run.build }
      }
  }

  // It lists just the changes that the test missed, in the records' order.
  claim result.missed == mission.changes.filter(change => has_missed(mission, test, change, build))
  claim if result.failure is some(run) {
    every change in mission.changes {
      has_missed(mission, test, change, build)
        == (run.build < change.build <= build and mission.reaches(change, test))
    }
  }

  last = find_last_run(mission.runs, test.number, build)
    else return Evidence { last_run: none, failure: none, missed: [] }
  run = mission.runs[last]
  dependencies = mission.dependencies(test)
  missed = mission.changes.filter(change => {
    run.build < change.build <= build and change.touches_any(dependencies)
  })

  failed = find_failure_to_retest(mission.runs, test.number, build)
    else return Evidence { last_run: run, failure: none, missed }
  failure = mission.runs[failed]

  // No pass has seen more changes than the last run, which is a pass if it's on a later build.
  is_answered = mission.changes.any(change => {
    failure.build < change.build <= run.build and change.touches_any(dependencies)
  })

  Evidence { last_run: run, failure: if is_answered { none } else { failure }, missed }
}

// Asks about one change, without the cost of listing all that the test missed.
pub fn misses(mission: Mission, test: Test, change: Change, build: Build) -> Bool {
  claim result == has_missed(mission, test, change, build)

  last = find_last_run(mission.runs, test.number, build) else return false
  mission.runs[last].build < change.build <= build
    and change.touches_any(mission.dependencies(test))
}

pub fn Evidence.status(self) -> Status {
  if @failure is not none { return :failed }
  if @last_run is none { :untested } else if @missed.is_empty() { :proven } else { :stale }
}

pub spec fn is_proven(mission: Mission, test: Test, build: Build) -> Bool {
  passed_since_changes(mission, test, build) and not has_failed(mission, test, build)
}

// The brief's rule: the test last passed after the latest change to anything that it depends on.
pub spec fn passed_since_changes(mission: Mission, test: Test, build: Build) -> Bool {
  any at, run in mission.runs {
    is_last_run(mission.runs, at, test.number, build)
      and run.outcome == :passed
      and saw_every_change(mission, test, run, build)
  }
}

pub spec fn failed_since_changes(mission: Mission, test: Test, build: Build) -> Bool {
  any at, run in mission.runs {
    stands(mission, at, test, build) and saw_every_change(mission, test, run, build)
  }
}

pub spec fn saw_every_change(mission: Mission, test: Test, run: Run, build: Build) -> Bool {
  every change in mission.changes {
    every name in change.touches {
      if change.build <= build and mission.depends_on(test, name) { change.build <= run.build }
    }
  }
}

// The change is in the build and reaches the test, which has run, but only on builds before it.
pub spec fn has_missed(mission: Mission, test: Test, change: Change, build: Build) -> Bool {
  change.build <= build
    and mission.reaches(change, test)
    and not never_ran(mission, test, build)
    and not any run in mission.runs {
      run.test == test.number and change.build <= run.build <= build
    }
}

pub spec fn has_failed(mission: Mission, test: Test, build: Build) -> Bool {
  any at in 0..mission.runs.size { stands(mission, at, test, build) }
}

pub spec fn never_ran(mission: Mission, test: Test, build: Build) -> Bool {
  every run in mission.runs { run.test != test.number or run.build > build }
}

// The status in the words of the rules, for claims that compare builds.
pub spec fn true_status(mission: Mission, requirement: Requirement, build: Build) -> Status {
  tests = requirement.tests
  if any test in tests { has_failed(mission, test, build) } { return :failed }
  if tests.is_empty() or any test in tests { never_ran(mission, test, build) } { return :untested }
  if every test in tests { is_proven(mission, test, build) } { :proven } else { :stale }
}

// A requirement is as bad as the worst of its tests. Having no tests proves nothing.
pub fn status(mission: Mission, requirement: Requirement, build: Build) -> Status {
  claim terminates
  claim never panics

  spec tests = requirement.tests
  spec has_failure = any test in tests { has_failed(mission, test, build) }
  spec has_gap = tests.is_empty() or any test in tests { never_ran(mission, test, build) }
  claim (result == :proven)
    == (not tests.is_empty() and every test in tests { is_proven(mission, test, build) })
  claim (result == :failed) == has_failure
  claim (result == :untested) == (has_gap and not has_failure)
  claim result == true_status(mission, requirement, build)

  statuses = requirement.tests.map(test => of_test(mission, test, build).status())
  if statuses.has(:failed) { return :failed }
  if statuses.is_empty() or statuses.has(:untested) { return :untested }
  if statuses.has(:stale) { :stale } else { :proven }
}
