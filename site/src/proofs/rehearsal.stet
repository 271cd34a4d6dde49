// Acts out a board that follows the plan, adds a build or withdraws one, through the calls that the
// page makes. The page doesn't run this. It's here to prove that what the page promises comes true.
import ../board { Confidence }
import ../builds { BuildId }
import ../evidence
import ../focus { Focus }
import ../forecast { Forecaster, Question }
import ../kestrel
import ../mission { Build, Mission, Run, Test }
import ../rig { Order, Rig }
import ../search
import ./harms
import ./next_build

pub data Rehearsal { promised: Confidence, reached: Confidence, refused: Int }

pub fn follow_the_plan(saved: Rig, chosen: BuildId, focus: Focus) -> Rehearsal {
  require saved.has_build(chosen)

  // The rig accepts every proposed rerun, since it has the time, and the test is Kestrel's.
  claim result.refused == 0

  // Once they have all passed, the confidence is just what was forecast.
  claim result.reached == result.promised

  build = chosen.number
  before = ask(saved, build, focus)
  forecast = Forecaster(copy before).forecast(saved.hours_left)
  tests = forecast.proposal.tests
  var spent = copy saved
  refused = pass_all(edit spent, tests, chosen)
  after = ask(spent, build, focus)
  prove after.mission.runs == before.mission.runs + passes_of(tests, build)
  proof forecast_comes_true(before, after, saved.hours_left, spent.hours_left)
  Rehearsal {
    promised: forecast.after,
    reached: Forecaster(after).forecast(spent.hours_left).now,
    refused,
  }
}

// The page takes results only for Kestrel's tests, but the promise holds for any records. Each
// rerun fits the hours that those before it leave, and passing them all gives the forecast's
// confidence.
pub proof fn forecast_comes_true(
  before: Question,
  after: Question,
  hours: Size,
  hours_after: Size,
) {
  spec forecast = Forecaster(before).forecast(hours)
  spec tests = forecast.proposal.tests
  spec passes = passes_of(tests, before.build)

  require harms.adds_passes(before.mission, after.mission, passes, before.build)
  require after.mission.requirements == before.mission.requirements
  require after.build == before.build and after.focus == before.focus

  claim every at, test in tests { test.hours <= hours - search.hours_of(tests[..at]) }
  claim Forecaster(after).forecast(hours_after).now == forecast.after

  passes_do_as_supposed(before, after, tests, passes)
}

// The records without a build, and with it.
pub data Step { shorter: Mission, longer: Mission }

// The two differ only by the changes of a build after `latest`. So next_build.earlier_builds_stay
// holds of them.
pub spec fn Step.is_from(self, latest: Build) -> Bool {
  @shorter.changes.size <= @longer.changes.size
    and next_build.follows(@shorter, @longer, latest, @longer.changes[@shorter.changes.size..])
}

// Returns none if the order is refused.
pub fn add_a_build(saved: Rig, order: Order) -> Step? {
  require saved.is_sound()
  claim if result is some(step) {
    step.is_from(saved.latest())
      and next_build.is_true_cost(order.shown, step.shorter, step.longer, saved.latest())
      and next_build.only_goes_stale(step.shorter, step.longer, saved.latest())
  }

  var after = copy saved
  if not after.apply(:add_build(order)) { return none }
  step = step_between(saved, after)
  touched = builds.touched_by(order.changes)
  shown = rig.cost_of(saved.builds, saved.results, touched)
  prove shown == order.shown
  proof next_build.cost_comes_true(
    step.shorter,
    step.longer,
    saved.latest(),
    step.longer.changes[step.shorter.changes.size..],
    touched,
    order.shown,
  )
  step
}

// Returns none if it's refused.
pub fn withdraw_a_build(saved: Rig, build: BuildId) -> Step? {
  require saved.is_sound()
  claim if result is some(step) { step.is_from(build.number - 1) }

  var after = copy saved
  if not after.apply(:withdraw(build)) { return none }
  step_between(after, saved)
}

fn step_between(shorter: Rig, longer: Rig) -> Step {
  proved require shorter.is_sound() and longer.is_sound() and longer.results == shorter.results
  proved require longer.builds.size == shorter.builds.size + 1
    and longer.builds[..shorter.builds.size] == shorter.builds
  claim result.is_from(shorter.latest())
  claim identical(result.shorter, rig.all_records(shorter.builds, shorter.results))
  claim next_build.touch_just(
    result.longer.changes[result.shorter.changes.size..],
    builds.touched_by(longer.builds[shorter.builds.size].changes),
  )

  step = Step {
    shorter: rig.all_records(shorter.builds, shorter.results),
    longer: rig.all_records(longer.builds, longer.results),
  }

  spec last = longer.builds[shorter.builds.size]
  spec earlier = builds.entries_of(shorter.builds)
  prove builds.entries_of(longer.builds)
    == earlier + last.changes.map(change => (last.number, change))
  prove every it in shorter.builds { it.number <= shorter.latest() }
  prove every it in earlier { it.0 <= shorter.latest() }
  prove every it in kestrel.records.changes { it.build <= kestrel.latest_build }
  prove every it in kestrel.records.runs { it.build <= kestrel.latest_build }
  prove every it in shorter.results { it.run.build <= shorter.latest() }
  prove every it in step.shorter.runs { it.build <= shorter.latest() }
  prove last.number == shorter.latest() + 1
  proof builds.one_more(
    kestrel.records.changes,
    earlier,
    last,
    step.shorter.changes,
    step.longer.changes,
    shorter.latest(),
  )
  step
}

fn ask(saved: Rig, build: Build, focus: Focus) -> Question {
  Question {
    mission: rig.all_records(saved.builds, saved.results),
    build,
    focus,
    set_aside: saved.set_aside,
    marked: saved.marked,
  }
}

spec fn passes_of(tests: [Test], build: Build) -> List<Run> {
  tests.map(test => Run { test: test.number, build, outcome: :passed })
}

// Returns how many of the passes were refused.
fn pass_all(edit saved: Rig, tests: [Test], build: BuildId) -> Int {
  proved require search.hours_of(tests) <= saved.hours_left and saved.has_build(build)
  proved require every test in tests { rig.is_test(test.number) }
  claim result == 0 and saved.builds == old saved.builds
  claim saved.results.map(it => it.run)
    == (old saved.results).map(it => it.run) + passes_of(tests, build.number)

  var refused = 0
  for at, test in tests {
    invariant refused == 0 and search.hours_of(tests[at..]) <= saved.hours_left

    if not saved.apply(:record(test, build, :passed)) { refused += 1 }
  }

  refused
}

// The passes may be recorded in any order.
proof fn passes_do_as_supposed(before: Question, after: Question, tests: [Test], passes: [Run]) {
  require harms.adds_passes(before.mission, after.mission, passes, before.build)
  require after.mission.requirements == before.mission.requirements
  require after.build == before.build and after.focus == before.focus
  require every test in tests {
    any run in passes { run.test == test.number }
  }

  require every run in passes {
    any test in tests { run.test == test.number }
  }

  claim after.in_view() == before.in_view()
  claim after.points_after([]) == before.points_after(tests)

  proof filter_same(
    before.mission.requirements,
    it => after.focus.covers(after.mission, it),
    it => before.focus.covers(before.mission, it),
  )
  prove every requirement in before.mission.requirements {
    every test in requirement.tests {
      evidence.is_proven(after.mission, test, before.build)
        == (test.is_among(tests) or evidence.is_proven(before.mission, test, before.build))
    }
  } by {
    harms.a_pass_proves_just_its_test(before.mission, after.mission, passes, test, before.build)
  }
}
