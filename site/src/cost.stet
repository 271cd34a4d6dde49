// What a change that hasn't been made yet would do to the evidence.
import ./board { Verdict }
import ./mission { Build, Mission, Requirement, Test }
import ./reruns

// The proven requirements that would turn stale, and the hours to prove them again.
pub data Loss { requirements: List<Requirement>, hours: Int }

pub fn of_changing(mission: Mission, touched: [Text], verdicts: [Verdict]) -> Loss {
  lost = verdicts
    .filter(it => {
      it.status == :proven and it.requirement.tests.any(test => is_hit(mission, test, touched))
    })
    .map(it => it.requirement)
  due = mission.tests.filter(test => {
    is_hit(mission, test, touched) and lost.any(it => test.is_among(it.tests))
  })

  Loss { requirements: lost, hours: due.sum(test => test.hours) }
}

// `unblocked` has the failed tests that would no longer await a fix.
pub data Cost { loss: Loss, unblocked: List<Test> }

// The cost of a build after `latest` whose changes touch these modules.
pub fn of_build(mission: Mission, latest: Build, touched: [Text]) -> Cost {
  Cost {
    loss: of_changing(mission, touched, board.judge(mission, latest)),
    unblocked: mission.tests.filter(test => {
      is_hit(mission, test, touched) and reruns.is_awaiting_fix(mission, test, latest)
    }),
  }
}

fn is_hit(mission: Mission, test: Test, touched: [Text]) -> Bool {
  claim result == any module in touched { mission.depends_on(test, module) }

  mission.dependencies(test).any(name => touched.has(name))
}
