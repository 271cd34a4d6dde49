// How each test fares from one build to the next.
part of next_build

spec fn carries_over(
  before: Mission,
  after: Mission,
  latest: Build,
  touched: [Text],
  test: Test,
) -> Bool {
  is_spared = not cost.would_hit(before, test, touched)
  never_ran(after, test, latest + 1) == never_ran(before, test, latest)
    and has_failed(after, test, latest + 1) == has_failed(before, test, latest)
    and is_proven(after, test, latest + 1) == (is_proven(before, test, latest) and is_spared)
    and failed_since_changes(after, test, latest + 1)
      == (failed_since_changes(before, test, latest) and is_spared)
}

proof fn test_carries_over(
  before: Mission,
  after: Mission,
  latest: Build,
  new: [Change],
  touched: [Text],
  test: Test,
) {
  require follows(before, after, latest, new) and touch_just(new, touched)
  claim carries_over(before, after, latest, touched, test)

  prove cost.would_hit(before, test, touched) == any change in new { before.reaches(change, test) }
}

// This rests on the records agreeing about each test.
proof fn shared_test_is_proven(mission: Mission, proven: [Requirement], build: Build, test: Test) {
  require mission.tests.has(test)
  require every it in proven {
    mission.requirements.has(it) and true_status(mission, it, build) == :proven
  }

  claim if proven.any(it => test.is_among(it.tests)) { is_proven(mission, test, build) }
}

spec fn is_same_on(before: Mission, after: Mission, build: Build, test: Test) -> Bool {
  never_ran(after, test, build) == never_ran(before, test, build)
    and has_failed(after, test, build) == has_failed(before, test, build)
    and is_proven(after, test, build) == is_proven(before, test, build)
    and failed_since_changes(after, test, build) == failed_since_changes(before, test, build)
}

proof fn outlook_stays(
  before: Mission,
  after: Mission,
  build: Build,
  requirement: Requirement,
  set_aside: [Int],
) {
  require every test: Test { is_same_on(before, after, build, test) }
  claim reruns.true_outlook(after, requirement, build, set_aside)
    == reruns.true_outlook(before, requirement, build, set_aside)

  proof filter_same(
    requirement.tests,
    test => not is_proven(after, test, build),
    test => not is_proven(before, test, build),
  )
}
