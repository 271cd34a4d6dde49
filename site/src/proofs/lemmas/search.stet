// Why the search never loses the best plan. Take any rival set of tests. After each goal, some plan
// has kept up with it: it has won as many points, and it could book the rest of the rival's useful
// tests without taking longer than the rival does.
part of search

// The hours of the rival's tests that a pending goal needs, and that aren't booked yet.
spec fn owed(rival: [Test], booked: [Test], pending: [Goal]) -> Int {
  rival.sum(test => if is_needed(test, pending) and not test.is_among(booked) {
    test.hours
  } else {
    0
  })
}

spec fn commitment(plan: Plan, rival: [Test], pending: [Goal]) -> Int {
  plan.hours + owed(rival, plan.tests, pending)
}

spec fn keeps_up(plan: Plan, rival: [Test], goals: [Goal], done: Int) -> Bool {
  0 <= done <= goals.size
    and pays_in_full(rival, goals)
    and plan.points >= points_of(goals[..done], rival)
    and commitment(plan, rival, goals[done..]) <= hours_of(rival)
}

proof fn owes_no_more(
  rival: [Test],
  booked: [Test],
  pending: [Goal],
  other: [Test],
  other_pending: [Goal],
) {
  require every test in rival {
    if is_needed(test, pending) and not test.is_among(booked) {
      is_needed(test, other_pending) and not test.is_among(other)
    }
  }

  claim owed(rival, booked, pending) <= owed(rival, other, other_pending)
}

proof fn more_tests_win_more(goals: [Goal], fewer: [Test], more: [Test]) {
  require every test in fewer { more.has(test) }
  claim points_of(goals, fewer) <= points_of(goals, more)
}

proof fn branches_are_honest(plan: Plan, longer: Plan, goals: [Goal], at: Int) {
  require 0 <= at < goals.size and is_honest(plan, goals[..at])
  require counts_once(longer) and longer.points == plan.points + goals[at].points
  require goals[at].is_met_by(longer.tests) and every test in plan.tests { longer.tests.has(test) }
  require every test in longer.tests { plan.tests.has(test) or goals[at].needs.has(test) }
  claim is_honest(plan, goals[..at + 1]) and is_honest(longer, goals[..at + 1])

  more_tests_win_more(goals[..at], plan.tests, longer.tests)
}

// The branch that keeps up is the one that does as the rival does about this goal.
proof fn a_branch_keeps_up(plan: Plan, longer: Plan, rival: [Test], goals: [Goal], at: Int) {
  require 0 <= at < goals.size and keeps_up(plan, rival, goals, at)
  require longer.points == plan.points + goals[at].points
  require if goals[at].is_met_by(rival) {
    commitment(longer, rival, goals[at..]) <= commitment(plan, rival, goals[at..])
  }

  claim keeps_up(if goals[at].is_met_by(rival) { longer } else { plan }, rival, goals, at + 1)
}
