// What must never happen to a release board, put without the words of the rules.
import ./evidence
import ./mission { Build, Change, Mission, Requirement, Test }
import ./modules

// The board never signs for code that no passing run has seen, however deep the changed module is.
pub proof fn unseen_code_is_never_proven(
  mission: Mission,
  requirement: Requirement,
  build: Build,
  test: Test,
  change: Change,
  chain: [Text],
) {
  require requirement.tests.has(test) and mission.changes.has(change) and change.build <= build
  require modules.is_chain(mission.uses, test.exercises, chain)
  require change.touches.has(chain[chain.size - 1])
  require not mission.runs.any(run => {
    run.test == test.number and run.outcome == :passed and change.build <= run.build <= build
  })

  claim evidence.status(mission, requirement, build) != :proven

  // The test's dependencies include the changed module.
  modules.reaches_end_of_chain(mission.uses, test.exercises, chain)
}

// An earlier pass never hides a failure on the build that is about to fly.
pub proof fn fresh_failure_always_shows(mission: Mission, requirement: Requirement, test: Test) {
  require requirement.tests.has(test) and not mission.runs.is_empty()

  spec newest = mission.runs[mission.runs.size - 1]

  require newest.test == test.number and newest.outcome == :failed

  claim evidence.status(mission, requirement, newest.build) == :failed
}
