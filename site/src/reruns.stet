// Works out what reruns could do for each requirement, and proposes the best of them.
import ./evidence
import ./mission { Build, Mission, Requirement, Test }
import ./search { Frontier, Goal }

part proofs/lemmas/reruns

pub type Outlook =
  | proven
  | restorable(needs: List<Test>)
  | has_no_tests
  | needs_fix(Test)  // It failed, and would run the same code again.
  | set_aside(Test)  // The board has asked to plan without it.

// A mark is active if reruns could prove its requirement. Any other is idle, and changes no plan.
pub data Prospect { requirement: Requirement, outlook: Outlook, has_active_mark: Bool = false }

// The outlook in the words of the rules, for claims that compare two sets of records.
pub spec fn true_outlook(
  mission: Mission,
  requirement: Requirement,
  build: Build,
  set_aside: [Int],
) -> Outlook {
  if requirement.tests.is_empty() { return :has_no_tests }
  needs = requirement.tests.filter(test => not evidence.is_proven(mission, test, build))
  if needs.is_empty() { return :proven }
  if needs.first_where(test => evidence.failed_since_changes(mission, test, build)) is some(test) {
    return :needs_fix(test)
  }

  if needs.first_where(test => set_aside.has(test.number)) is some(test) { return :set_aside(test) }
  :restorable(needs)
}

// `set_aside` has the numbers of the tests to plan without.
pub fn outlook(
  mission: Mission,
  requirement: Requirement,
  build: Build,
  set_aside: [Int],
) -> Outlook {
  claim (result is :proven) == (evidence.status(mission, requirement, build) == :proven)
  claim result == true_outlook(mission, requirement, build, set_aside)

  // It needs just the tests that don't stand, and each of those is worth running.
  claim if result is :restorable(needs) {
    not needs.is_empty() and every test: Test {
      needs.has(test)
        == (requirement.tests.has(test) and not evidence.is_proven(mission, test, build))
    }
  }

  claim if result is :restorable(needs) {
    every test in needs {
      not set_aside.has(test.number) and not is_awaiting_fix(mission, test, build)
    }
  }

  // It's only given up on for a true reason.
  claim (result is :has_no_tests) == requirement.tests.is_empty()
  claim if result is :needs_fix(test) {
    requirement.tests.has(test) and is_awaiting_fix(mission, test, build)
  }

  claim if result is :set_aside(test) {
    requirement.tests.has(test)
      and set_aside.has(test.number)
      and not evidence.is_proven(mission, test, build)
  }

  if requirement.tests.is_empty() { return :has_no_tests }
  needs =
    requirement.tests.filter(test => evidence.of_test(mission, test, build).status() != :proven)
  if needs.is_empty() { return :proven }
  if needs.first_where(test => is_awaiting_fix(mission, test, build)) is some(test) {
    return :needs_fix(test)
  }

  if needs.first_where(test => set_aside.has(test.number)) is some(test) { return :set_aside(test) }
  :restorable(needs)
}

// Whether a failure of the test stands, and nothing that it depends on has changed since.
pub fn is_awaiting_fix(mission: Mission, test: Test, build: Build) -> Bool {
  claim result == evidence.failed_since_changes(mission, test, build)

  found = evidence.of_test(mission, test, build)
  found.status() == :failed and found.missed.is_empty()
}

pub fn Prospect.is_restored_by(self, tests: [Test]) -> Bool {
  @outlook is :restorable(needs) and needs.all(test => test.is_among(tests))
}

// The tests that reruns would have to pass. It's empty if reruns can't help.
pub fn Prospect.needs(self) -> List<Test> {
  if @outlook is :restorable(needs) { needs } else { [] }
}

pub fn Prospect.hours_alone(self) -> Int { @needs().sum(test => test.hours) }

pub spec fn points_restored(prospects: [Prospect], tests: [Test]) -> Int {
  prospects.sum(it => if it.is_restored_by(tests) { it.requirement.priority.points } else { 0 })
}

// The part of those points that marked requirements hold.
pub spec fn marked_gain(prospects: [Prospect], tests: [Test]) -> Int {
  prospects.sum(it => {
    if it.has_active_mark and it.is_restored_by(tests) { it.requirement.priority.points } else { 0 }
  })
}

// Plans are ranked by this pair, so the other points only decide between those that do equally well
// by the marks.
pub spec fn rank(prospects: [Prospect], tests: [Test]) -> (Int, Int) {
  (marked_gain(prospects, tests), points_restored(prospects, tests))
}

// What the search scores for it. Each marked point earns the bonus as well.
fn Prospect.worth(self, bonus: Int) -> Int {
  points = @requirement.priority.points
  if @has_active_mark { points + bonus * points } else { points }
}

// Whether a rival plan allows each of its tests all the hours that the requirements say it takes.
pub spec fn pays_in_full(rival: [Test], prospects: [Prospect]) -> Bool {
  every prospect in prospects {
    if prospect.outlook is :restorable(needs) {
      every need in needs {
        every test in rival {
          if test.number == need.number { test.hours >= need.hours }
        }
      }
    }
  }
}

spec fn come_from(goals: [Goal], prospects: [Prospect]) -> Bool {
  every goal in goals {
    any prospect in prospects { prospect.outlook == :restorable(goal.needs) }
  }
}

pub data Proposal { tests: List<Test>, hours: Int, points: Int, restored: List<Prospect> }

// It searches once, and can then answer for any number of hours.
pub type Planner { pub readonly prospects: List<Prospect>, frontier: Frontier }
  claim come_from(@frontier.goals, @prospects)
  claim every one: List<Test> {
    every other: List<Test> {
      (search.points_of(@frontier.goals, one) <= search.points_of(@frontier.goals, other))
        == (rank(@prospects, one) <= rank(@prospects, other))
    }
  }

pub fn Planner.new(take prospects: List<Prospect>) -> Planner {
  claim result.prospects == prospects

  // One marked point has to outweigh all the others together.
  bonus = prospects.sum(it => it.requirement.priority.points) + 1
  var goals = List<Goal>()
  for prospect in prospects {
    if prospect.outlook is :restorable(needs) {
      goals.push(Goal { points: prospect.worth(bonus), needs })
    }
  }

  prove every tests: List<Test> {
    search.points_of(goals, tests) == score(prospects, tests, bonus)
  }

  prove every one: List<Test> {
    every other: List<Test> {
      (score(prospects, one, bonus) <= score(prospects, other, bonus))
        == (rank(prospects, one) <= rank(prospects, other))
    }
  } by {
    scores_follow_ranks(prospects, one, other, bonus)
  }

  Planner { prospects, frontier: Frontier(goals) }
}

pub fn Planner.propose(self, hours: Size) -> Proposal {
  // The reruns fit, and a test that several requirements share is listed and counted once.
  claim result.hours == result.tests.sum(test => test.hours) and result.hours <= hours
  claim every later in 0..result.tests.size {
    every earlier in 0..later { result.tests[earlier].number != result.tests[later].number }
  }

  claim every test in result.tests {
    any prospect in @prospects { prospect.outlook is :restorable(needs) and needs.has(test) }
  }

  claim result.restored == @prospects.filter(prospect => prospect.is_restored_by(result.tests))
  claim result.points == points_restored(@prospects, result.tests)

  // No other reruns that fit rank higher, and none rank as high in less time.
  claim every rival: List<Test> {
    if pays_in_full(rival, @prospects) and search.hours_of(rival) <= hours {
      rank(@prospects, rival) <= rank(@prospects, result.tests)
    }
  }

  claim every rival: List<Test> {
    if pays_in_full(rival, @prospects)
        and rank(@prospects, rival) >= rank(@prospects, result.tests) {
      search.hours_of(rival) >= result.hours
    }
  }

  plan = @frontier.best(hours)
  restored = @prospects.filter(prospect => prospect.is_restored_by(plan.tests))
  points = restored.sum(prospect => prospect.requirement.priority.points)
  Proposal { tests: plan.tests, hours: plan.hours, points, restored }
}

// How many more hours it would take if each requirement had its tests run for it alone.
pub fn Proposal.hours_saved(self) -> Int {
  @restored.sum(prospect => prospect.hours_alone()) - @hours
}

pub fn Proposal.restored_through(self, test: Test) -> List<Prospect> {
  @restored.filter(prospect => test.is_among(prospect.needs()))
}

// The fewest hours in which reruns could prove any one of these.
pub fn quickest_gain(prospects: [Prospect]) -> Int? {
  prospects.map(prospect => prospect.hours_alone()).filter(hours => hours > 0).min()
}

// The hours that it takes to prove all those with an active mark, counting a shared test once.
pub fn hours_for_marks(prospects: [Prospect]) -> Int {
  needs = prospects.filter(it => it.has_active_mark).flat_map(it => it.needs())
  Map.of(needs, test => (test.number, test.hours)).values().sum(hours => hours)
}
