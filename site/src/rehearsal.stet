// Acts out a board that follows the plan, through the calls that the page makes. The page doesn't
// run this. It's here to prove that the forecast comes true.
import ./board { Confidence }
import ./builds { BuildId }
import ./evidence
import ./focus { Focus }
import ./forecast { Forecaster, Question }
import ./harms
import ./mission { Build, Mission, Run, Test }
import ./rig { Rig }
import ./search

pub data Rehearsal { promised: Confidence, reached: Confidence, refused: Int }

pub fn follow_the_plan(records: Mission, logbook: Rig, chosen: BuildId, focus: Focus) -> Rehearsal {
  require logbook.has_build(chosen)

  // The rig has time for every proposed rerun.
  claim result.refused == 0

  // Once they have all passed, the confidence is just what was forecast.
  claim result.reached == result.promised

  build = chosen.number
  before = ask(records, logbook, build, focus)
  forecast = Forecaster(copy before).forecast(logbook.hours_left)
  tests = forecast.proposal.tests
  var spent = copy logbook
  refused = pass_all(edit spent, tests, chosen)
  after = ask(records, spent, build, focus)
  prove after.mission.runs == before.mission.runs + passes_of(tests, build)
  proof passes_do_as_supposed(before, after, tests, passes_of(tests, build))
  Rehearsal {
    promised: forecast.after,
    reached: Forecaster(after).forecast(spent.hours_left).now,
    refused,
  }
}

fn ask(records: Mission, logbook: Rig, build: Build, focus: Focus) -> Question {
  Question {
    mission: rig.with_results(records, logbook.results),
    build,
    focus,
    set_aside: logbook.set_aside,
  }
}

spec fn passes_of(tests: [Test], build: Build) -> List<Run> {
  tests.map(test => Run { test: test.number, build, outcome: :passed })
}

// Returns how many of the tests the rig had no time for.
fn pass_all(edit logbook: Rig, tests: [Test], build: BuildId) -> Int {
  proved require search.hours_of(tests) <= logbook.hours_left and logbook.has_build(build)
  claim result == 0
  claim logbook.results.map(it => it.run)
    == (old logbook.results).map(it => it.run) + passes_of(tests, build.number)

  var refused = 0
  for at, test in tests {
    invariant refused == 0 and search.hours_of(tests[at..]) <= logbook.hours_left

    if not logbook.record(test, build, :passed) { refused += 1 }
  }

  refused
}

// The passes may be recorded in any order.
proof fn passes_do_as_supposed(before: Question, after: Question, tests: [Test], passes: [Run]) {
  require harms.adds_passes(before.mission, after.mission, passes, before.build)
  require after.mission.requirements == before.mission.requirements
  require after.build == before.build and after.focus == before.focus
  require every test in tests {
    any run in passes { run.test == test.number }
  }

  require every run in passes {
    any test in tests { run.test == test.number }
  }

  claim after.in_view() == before.in_view()
  claim after.points_after([]) == before.points_after(tests)

  proof filter_same(
    before.mission.requirements,
    it => after.focus.covers(after.mission, it),
    it => before.focus.covers(before.mission, it),
  )
  prove every requirement in before.mission.requirements {
    every test in requirement.tests {
      evidence.is_proven(after.mission, test, before.build)
        == (test.is_among(tests) or evidence.is_proven(before.mission, test, before.build))
    }
  } by {
    a_pass_proves_just_its_test(before.mission, after.mission, passes, test, before.build)
  }
}

proof fn a_pass_proves_just_its_test(
  before: Mission,
  after: Mission,
  passes: [Run],
  test: Test,
  build: Build,
) {
  require harms.adds_passes(before, after, passes, build)
  claim evidence.is_proven(after, test, build)
    == (passes.any(run => run.test == test.number) or evidence.is_proven(before, test, build))
}
