// What one more build does to the evidence, for any records. The page doesn't run this.
import ../cost { Cost }
import ../evidence { failed_since_changes, has_failed, is_proven, never_ran, true_status }
import ../forecast { Forecaster, Question }
import ../mission { Build, Change, Mission, Requirement, Test }
import ../reruns

part lemmas/next_build

// `after` is `before` with one more build, which brings the changes in `new` and has no runs yet.
pub spec fn follows(before: Mission, after: Mission, latest: Build, new: [Change]) -> Bool {
  latest < Int.max_value()
    and identical(after.uses, before.uses)
    and after.tests == before.tests
    and after.requirements == before.requirements
    and after.runs == before.runs
    and after.changes == before.changes + new
    and (every run in before.runs { run.build <= latest })
    and (every change in before.changes { change.build <= latest })
    and every change in new { change.build == latest + 1 }
}

pub spec fn touch_just(new: [Change], touched: [Text]) -> Bool {
  every module: Text {
    touched.has(module) == any change in new { change.touches.has(module) }
  }
}

// The cost, put as the difference between the two builds.
pub spec fn is_true_cost(shown: Cost, before: Mission, after: Mission, latest: Build) -> Bool {
  lost = before.requirements.filter(it => {
    true_status(before, it, latest) == :proven and true_status(after, it, latest + 1) == :stale
  })

  due = before.tests.filter(test => {
    shown.loss.requirements.any(it => test.is_among(it.tests))
      and not is_proven(after, test, latest + 1)
  })

  unblocked = before.tests.filter(test => {
    failed_since_changes(before, test, latest) and not failed_since_changes(after, test, latest + 1)
  })

  shown.loss.requirements == lost
    and shown.loss.hours == due.sum(test => test.hours)
    and shown.unblocked == unblocked
}

// The new build proves nothing and clears no failure. All that it can do is turn proven to stale.
pub spec fn only_goes_stale(before: Mission, after: Mission, latest: Build) -> Bool {
  every it: Requirement {
    (was, now) = (true_status(before, it, latest), true_status(after, it, latest + 1))
    now == was or (was == :proven and now == :stale)
  }
}

pub proof fn cost_comes_true(
  before: Mission,
  after: Mission,
  latest: Build,
  new: [Change],
  touched: [Text],
  shown: Cost,
) {
  require follows(before, after, latest, new) and touch_just(new, touched)
  require cost.is_foreseen(shown, before, latest, touched)
  claim is_true_cost(shown, before, after, latest) and only_goes_stale(before, after, latest)

  prove every test: Test { carries_over(before, after, latest, touched, test) } by {
    test_carries_over(before, after, latest, new, touched, test)
  }

  prove every it: Requirement {
    true_status(after, it, latest + 1)
      == if cost.would_lose(before, it, latest, touched) {
        :stale
      } else {
        true_status(before, it, latest)
      }
  }

  prove every test in before.tests {
    if shown.loss.requirements.any(it => test.is_among(it.tests)) {
      is_proven(before, test, latest)
    }
  } by {
    shared_test_is_proven(before, shown.loss.requirements, latest, test)
  }
}

// Every status on this build, and so every chart of it, is the same in both sets of records.
pub spec fn has_same_statuses(before: Mission, after: Mission, build: Build) -> Bool {
  every it: Requirement {
    true_status(after, it, build) == true_status(before, it, build)
  }
}

pub proof fn earlier_builds_stay(
  before: Question,
  after: Question,
  latest: Build,
  new: [Change],
  hours: Size,
) {
  require follows(before.mission, after.mission, latest, new) and before.build <= latest
  require identical(after, Question { ..before, mission: after.mission })
  claim has_same_statuses(before.mission, after.mission, before.build)
  claim Forecaster(after).forecast(hours) == Forecaster(before).forecast(hours)

  // No rule for a build looks at a change that comes after it.
  prove every test: Test {
    is_same_on(before.mission, after.mission, before.build, test)
  }

  prove every it in after.in_view() {
    reruns.true_outlook(after.mission, it, before.build, before.set_aside)
      == reruns.true_outlook(before.mission, it, before.build, before.set_aside)
  } by {
    outlook_stays(before.mission, after.mission, before.build, it, before.set_aside)
  }

  proof filter_same(
    before.mission.requirements,
    it => after.focus.covers(after.mission, it),
    it => before.focus.covers(before.mission, it),
  )
  proof forecast.same_outlooks_give_same_plan(after, before, hours)
}
