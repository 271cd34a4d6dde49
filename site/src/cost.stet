// What a change that hasn't been made yet would do to the evidence.
import ./evidence
import ./mission { Build, Mission, Requirement, Test }
import ./proofs/lemmas/lists
import ./reruns

// The proven requirements that would turn stale, and the hours to prove them again.
pub data Loss { requirements: List<Requirement>, hours: Int }

pub fn of_changing(mission: Mission, touched: [Text], proven: [Requirement]) -> Loss {
  claim result.requirements
    == proven.filter(it => any test in it.tests { would_hit(mission, test, touched) })

  lost = proven.filter(it => it.tests.any(test => is_hit(mission, test, touched)))
  due = mission.tests.filter(test => {
    is_hit(mission, test, touched) and lost.any(it => test.is_among(it.tests))
  })

  Loss { requirements: lost, hours: due.sum(test => test.hours) }
}

// `unblocked` has the failed tests that would no longer await a fix.
pub data Cost { loss: Loss, unblocked: List<Test> }

pub spec fn would_hit(mission: Mission, test: Test, touched: [Text]) -> Bool {
  any module in touched { mission.depends_on(test, module) }
}

pub spec fn would_lose(
  mission: Mission,
  requirement: Requirement,
  latest: Build,
  touched: [Text],
) -> Bool {
  evidence.true_status(mission, requirement, latest) == :proven
    and any test in requirement.tests { would_hit(mission, test, touched) }
}

// proofs/next_build.stet proves that such a cost is what the build then does.
pub spec fn is_foreseen(cost: Cost, mission: Mission, latest: Build, touched: [Text]) -> Bool {
  due = mission.tests.filter(test => {
    would_hit(mission, test, touched) and cost.loss.requirements.any(it => test.is_among(it.tests))
  })

  cost.loss.requirements
      == mission.requirements.filter(it => would_lose(mission, it, latest, touched))
    and cost.loss.hours == due.sum(test => test.hours)
    and cost.unblocked == mission.tests.filter(test => {
      would_hit(mission, test, touched) and evidence.failed_since_changes(mission, test, latest)
    })
}

// The cost of a build after `latest` whose changes touch these modules.
pub fn of_build(mission: Mission, latest: Build, touched: [Text]) -> Cost {
  claim is_foreseen(result, mission, latest, touched)

  proven = mission.requirements.filter(it => evidence.status(mission, it, latest) == :proven)
  unblocked = mission.tests.filter(test => {
    is_hit(mission, test, touched) and reruns.is_awaiting_fix(mission, test, latest)
  })

  prove proven
    == mission.requirements.filter(it => evidence.true_status(mission, it, latest) == :proven)
  prove proven.filter(it => any test in it.tests { would_hit(mission, test, touched) })
      == mission.requirements.filter(it => would_lose(mission, it, latest, touched)) by {
    lists.filter_twice(
      mission.requirements,
      it => evidence.true_status(mission, it, latest) == :proven,
      it => any test in it.tests { would_hit(mission, test, touched) },
      it => would_lose(mission, it, latest, touched),
    )
  }

  Cost { loss: of_changing(mission, touched, proven), unblocked }
}

fn is_hit(mission: Mission, test: Test, touched: [Text]) -> Bool {
  claim result == would_hit(mission, test, touched)

  mission.dependencies(test).any(name => touched.has(name))
}
