// Finds the set of tests that wins the most points in the hours available.
//
// This isn't a plain knapsack, since a goal pays only when all of its tests are run, and one test
// can serve several goals. So the goals are taken one at a time, and each plan so far either books
// the goal's tests or doesn't. A plan is dropped once another is as quick, has as many points, and
// has booked all the same tests that later goals could share.
import ./mission { Test }

part proofs/lemmas/search

pub data Goal { points: Size, needs: List<Test> }

pub data Plan { tests: List<Test> = [], hours: Int = 0, points: Int = 0 }

pub fn Goal.is_met_by(self, tests: [Test]) -> Bool { @needs.all(test => test.is_among(tests)) }

pub spec fn hours_of(tests: [Test]) -> Int { tests.sum(test => test.hours) }

pub spec fn points_of(goals: [Goal], tests: [Test]) -> Int {
  goals.sum(goal => if goal.is_met_by(tests) { goal.points } else { 0 })
}

// Whether a rival plan allows each of its tests all the hours that the goals say it takes.
pub spec fn pays_in_full(rival: [Test], goals: [Goal]) -> Bool {
  every goal in goals { pays_for(rival, goal) }
}

pub spec fn pays_for(rival: [Test], goal: Goal) -> Bool {
  every need in goal.needs {
    every test in rival {
      if test.number == need.number { test.hours >= need.hours }
    }
  }
}

// Whether each test is one that a goal asks for.
pub spec fn are_asked_for(tests: [Test], goals: [Goal]) -> Bool {
  every test in tests {
    any goal in goals { goal.needs.has(test) }
  }
}

// No test is booked twice, and the plan's hours are those of its tests.
pub spec fn counts_once(plan: Plan) -> Bool {
  plan.hours == hours_of(plan.tests) and every later in 0..plan.tests.size {
    every earlier in 0..later { plan.tests[earlier].number != plan.tests[later].number }
  }
}

// The plan has at least the points that it says. It may meet a goal that it didn't pursue.
spec fn is_honest(plan: Plan, goals: [Goal]) -> Bool {
  counts_once(plan)
    and are_asked_for(plan.tests, goals)
    and plan.points <= points_of(goals, plan.tests)
}

// The plans that are worth having, for any number of hours.
pub type Frontier { pub readonly goals: List<Goal>, plans: List<Plan> }
  claim every plan in @plans { is_honest(plan, @goals) }
  claim every rival: List<Test> {
    if pays_in_full(rival, @goals) {
      any plan in @plans {
        plan.hours <= hours_of(rival) and plan.points >= points_of(@goals, rival)
      }
    }
  }

pub fn Frontier.new(take goals: List<Goal>) -> Frontier {
  claim result.goals == goals

  var plans: List<Plan> = [Plan {}]
  for at in 0..goals.size {
    invariant every rival: List<Test> {
      if pays_in_full(rival, goals) {
        any plan in plans { keeps_up(plan, rival, goals, at) }
      }
    }

    plans = without_outdone(branched(plans, goals, at), goals, at + 1)
  }

  Frontier { goals, plans }
}

pub fn Frontier.best(self, hours: Size) -> Plan {
  claim result.hours <= hours and counts_once(result) and are_asked_for(result.tests, @goals)
  claim result.points <= points_of(@goals, result.tests)
  claim if pays_in_full(result.tests, @goals) { result.points == points_of(@goals, result.tests) }

  // No choice of tests that fits wins more, and none wins as much in less time.
  claim every rival: List<Test> {
    if pays_in_full(rival, @goals) and hours_of(rival) <= hours {
      points_of(@goals, rival) <= result.points
    }
  }

  claim every rival: List<Test> {
    if pays_in_full(rival, @goals) and points_of(@goals, rival) >= result.points {
      hours_of(rival) >= result.hours
    }
  }

  var best = Plan {}
  for at, plan in @plans {
    invariant every seen in @plans[..at] {
      seen.hours > hours
        or seen.points < best.points
        or (seen.points == best.points and seen.hours >= best.hours)
    }

    if plan.hours > hours { continue }
    if plan.points > best.points or (plan.points == best.points and plan.hours < best.hours) {
      best = plan
    }
  }

  best
}

// Returns each plan twice: as it is, and pursuing the goal at this position.
fn branched(plans: [Plan], goals: [Goal], at: Int) -> List<Plan> {
  proved require 0 <= at < goals.size
  proved require every plan in plans { is_honest(plan, goals[..at]) }
  claim every plan in result { is_honest(plan, goals[..at + 1]) }
  claim every rival: List<Test> {
    if any plan in plans { keeps_up(plan, rival, goals, at) } {
      any plan in result { keeps_up(plan, rival, goals, at + 1) }
    }
  }

  var branches = List<Plan>()
  for plan in plans {
    longer = plan.pursuing(goals[at], goals[at..])
    proof branches_are_honest(plan, longer, goals, at)
    prove every rival: List<Test> {
      if keeps_up(plan, rival, goals, at) {
        keeps_up(plan, rival, goals, at + 1) or keeps_up(longer, rival, goals, at + 1)
      }
    } by {
      a_branch_keeps_up(plan, longer, rival, goals, at)
    }

    branches.push(plan)
    branches.push(longer)
  }

  branches
}

// Only the proof uses `pending`, which is this goal and those after it.
fn Plan.pursuing(self, goal: Goal, pending: [Goal]) -> Plan {
  proved require counts_once(self) and pending.has(goal)
  claim counts_once(result) and result.points == @points + goal.points
  claim goal.is_met_by(result.tests) and every test in @tests { result.tests.has(test) }
  claim every test in result.tests { @tests.has(test) or goal.needs.has(test) }
  claim every rival: List<Test> {
    if goal.is_met_by(rival) and pays_for(rival, goal) {
      commitment(result, rival, pending) <= commitment(self, rival, pending)
    }
  }

  var plan = Plan { ..self, points: @points + goal.points }
  for test in goal.needs {
    if test.is_among(plan.tests) { continue }
    plan.tests.push(test)
    plan.hours += test.hours
  }

  plan
}

fn is_needed(test: Test, goals: [Goal]) -> Bool { goals.any(goal => test.is_among(goal.needs)) }

fn Plan.outdoes(self, other: Plan, pending: [Goal]) -> Bool {
  @hours <= other.hours
    and @points >= other.points
    and other.tests.all(test => test.is_among(@tests) or not is_needed(test, pending))
}

// `done` is how many of the goals have been decided.
fn without_outdone(plans: [Plan], goals: [Goal], done: Int) -> List<Plan> {
  proved require 0 <= done <= goals.size
  claim every plan in result { plans.has(plan) }
  claim every rival: List<Test> {
    if any plan in plans { keeps_up(plan, rival, goals, done) } {
      any plan in result { keeps_up(plan, rival, goals, done) }
    }
  }

  pending = goals[done..]

  // This puts each plan right after those that might outdo it.
  in_order = plans.sorted_by(plan => {
    reusable = plan.tests.filter(test => is_needed(test, pending)).map(test => test.number)
    (reusable.sorted(), plan.hours, -plan.points)
  })

  var kept = List<Plan>()
  for at, plan in in_order {
    invariant every rival: List<Test> {
      if any seen in in_order[..at] { keeps_up(seen, rival, goals, done) } {
        any it in kept { keeps_up(it, rival, goals, done) }
      }
    }

    if kept.last() is some(last) and last.outdoes(plan, pending) {
      prove every rival: List<Test> {
        owed(rival, last.tests, pending) <= owed(rival, plan.tests, pending)
      } by {
        owes_no_more(rival, last.tests, pending, plan.tests, pending)
      }

      continue
    }

    kept.push(plan)
  }

  kept
}
