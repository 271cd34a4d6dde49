// What must never happen to a release board, put without the words of the rules. The page doesn't
// run this.
import ../evidence
import ../focus { Focus }
import ../kestrel
import ../mission { Build, Change, Mission, Requirement, Run, Test }
import ../modules
import ../reruns
import ../rig { Result, Rig }

// The board never signs for code that no passing run has seen, however deep the changed module is.
pub proof fn unseen_code_is_never_proven(
  mission: Mission,
  requirement: Requirement,
  build: Build,
  test: Test,
  change: Change,
  chain: [Text],
) {
  require requirement.tests.has(test) and mission.changes.has(change) and change.build <= build
  require modules.is_chain(mission.uses, test.exercises, chain)
  require change.touches.has(chain[chain.size - 1])
  require not mission.runs.any(run => {
    run.test == test.number and run.outcome == :passed and change.build <= run.build <= build
  })

  claim evidence.status(mission, requirement, build) != :proven

  // The test's dependencies include the changed module.
  modules.end_of_chain_is_beneath(mission.uses, test.exercises, chain)
}

// A failure shows on its own build and on every later one, whatever else has been run, so long as
// the test's only passes on those builds are older ones, of the code that failed.
pub proof fn fresh_failure_always_shows(
  mission: Mission,
  requirement: Requirement,
  test: Test,
  at: Int,
  build: Build,
) {
  require requirement.tests.has(test) and 0 <= at < mission.runs.size

  spec failure = mission.runs[at]

  require failure.test == test.number and failure.outcome == :failed and failure.build <= build
  require every i, run in mission.runs {
    if run.test == test.number and run.outcome == :passed and failure.build <= run.build <= build {
      i < at and every change in mission.changes {
        if mission.reaches(change, test) {
          (change.build <= run.build) == (change.build <= failure.build)
        }
      }
    }
  }

  claim evidence.status(mission, requirement, build) == :failed
}

// Filtering by a change never hides a requirement whose evidence that change outdated.
pub proof fn filter_hides_no_victim(
  mission: Mission,
  requirement: Requirement,
  build: Build,
  test: Test,
  change: Change,
) {
  require requirement.tests.has(test) and evidence.of_test(mission, test, build).missed.has(change)
  claim Focus { source: :change(change) }.admits(mission, requirement)
}

// No result waits for a build that's yet to come, or vouches for one that it wasn't recorded on.
// Every command keeps a rig sound, and so does reading one from any text.
pub proof fn results_stay_with_their_builds(saved: Rig, recorded: Result) {
  require saved.is_sound() and saved.results.has(recorded)
  claim 1 <= recorded.run.build <= saved.latest()
  claim every build in saved.builds {
    if build.number == recorded.run.build { recorded.stamp == build.stamp }
  }
}

// The board is never shown a result, or told that it's planning without a test, that counts for
// none of Kestrel's tests.
pub proof fn saved_tests_are_real(saved: Rig) {
  require saved.is_sound()
  claim every number in saved.set_aside + saved.results.map(it => it.run.test) {
    any test in kestrel.records.tests { test.number == number }
  }
}

// Rig time is never spent on a false promise: if the tests that a requirement is said to need all
// pass, then it's proven.
pub proof fn passing_reruns_keep_their_promise(
  before: Mission,
  after: Mission,
  passes: [Run],
  requirement: Requirement,
  build: Build,
  set_aside: [Int],
) {
  require adds_passes(before, after, passes, build)
  require reruns.outlook(before, requirement, build, set_aside) is :restorable(needs)
    and every test in needs {
      any run in passes { run.test == test.number }
    }

  claim evidence.status(after, requirement, build) == :proven

  prove every test in requirement.tests { evidence.is_proven(after, test, build) } by {
    a_pass_proves_just_its_test(before, after, passes, test, build)
  }
}

pub spec fn adds_passes(before: Mission, after: Mission, passes: [Run], build: Build) -> Bool {
  identical(after.uses, before.uses)
    and after.changes == before.changes
    and after.runs == before.runs + passes
    and every run in passes { run.outcome == :passed and run.build == build }
}

pub proof fn a_pass_proves_just_its_test(
  before: Mission,
  after: Mission,
  passes: [Run],
  test: Test,
  build: Build,
) {
  require adds_passes(before, after, passes, build)
  claim evidence.is_proven(after, test, build)
    == (passes.any(run => run.test == test.number) or evidence.is_proven(before, test, build))
}
