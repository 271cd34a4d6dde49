import ./kestrel
import ./samples { call, change_to, failure, fix, flight, mission_with, needing, pass }

fn planner_for(mission: Mission, requirements: [Requirement], build: Build) -> Planner {
  Planner(requirements.map(requirement => {
    Prospect { requirement, outlook: outlook(mission, requirement, build, []) }
  }))
}

test "only the tests that don't stand are needed" {
  mission = mission_with([pass(flight, 1), pass(fix, 1)], changes: [change_to("pilot", 2)])
  expect outlook(mission, needing([flight, fix, call]), 2, []) == :restorable([flight, call])
  expect outlook(mission, needing([flight, fix]), 1, []) == :proven
  expect outlook(mission, needing([]), 1, []) == :has_no_tests
}

test "a failed test is worth rerunning only once the code beneath it has changed" {
  changes: List<mission.Change> = [change_to("radio", 2), change_to("clock", 3)]
  records = mission_with([failure(fix, 1)], changes: changes)
  expect outlook(records, needing([fix]), 2, []) == :needs_fix(fix)
  expect outlook(records, needing([fix]), 3, []) == :restorable([fix])
}

test "setting a test aside matters only if it's needed" {
  records = mission_with([pass(fix, 1)])
  expect outlook(records, needing([fix, call]), 1, [call.number]) == :set_aside(call)
  expect outlook(records, needing([fix, call]), 1, [fix.number]) == :restorable([call])
}

test "a proposal weighs priorities, and counts a shared test once" {
  requirements = [
    needing([flight, fix], priority: :critical, id: "land"),
    needing([fix], priority: :minor, id: "locate"),
    needing([call], priority: :major, id: "report"),
  ]
  planner = planner_for(mission_with([]), requirements, 1)
  expect List.filled_by(10, hours => planner.propose(hours).points)
    == [0, 0, 1, 3, 3, 4, 6, 6, 6, 9]

  proposal = planner.propose(7)
  expect proposal.tests == [flight, fix] and proposal.hours == 6 and proposal.hours_saved() == 2
  expect proposal.restored_through(fix).map(it => it.requirement.id) == ["land", "locate"]
}

test "a test under another title is the same test, to book, to credit and to set aside" {
  retitled = Test { ..call, title: "Phone home" }
  requirements = [needing([call], id: "report"), needing([retitled], id: "listen")]
  proposal = planner_for(mission_with([]), requirements, 1).propose(6)
  expect proposal.tests == [call] and proposal.hours == 3 and proposal.hours_saved() == 3
  expect proposal.restored_through(call).map(it => it.requirement.id) == ["report", "listen"]
  expect outlook(mission_with([]), needing([retitled]), 1, [call.number]) == :set_aside(retitled)
}

test "on Kestrel, passing a proposal proves just what it names" {
  build = each(1..=12)
  before = kestrel.records
  planner = planner_for(before, before.requirements, build)
  for hours in [5, 24, 200] {
    proposal = planner.propose(hours)
    after = Mission { ..before, runs: before.runs + proposal.tests.map(test => pass(test, build)) }
    gained = before.requirements.filter(it => {
      evidence.status(after, it, build) != evidence.status(before, it, build)
        and evidence.status(after, it, build) == :proven
    })

    expect gained == proposal.restored.map(it => it.requirement)
    expect proposal.tests.all(test => not proposal.restored_through(test).is_empty())
  }
}
