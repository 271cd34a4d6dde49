// Joins the rules up, from the records and the board's choices to the plan and what it promises.
// The claims here are put in terms of the records alone, and not of the steps in between.
import ./board { Confidence, Verdict }
import ./evidence
import ./focus { Focus }
import ./mission { Build, Mission, Requirement, Test }
import ./proofs/lemmas/lists
import ./reruns { Planner, Proposal, Prospect }
import ./search

part proofs/lemmas/forecast

// All that a plan depends on, but for the hours. `set_aside` has the numbers of tests, and
// `marked` has the ids of the requirements that the board must prove.
pub data Question {
  mission: Mission,
  build: Build,
  focus: Focus,
  set_aside: List<Int>,
  marked: List<Text> = [],
}

pub spec fn Question.in_view(self) -> List<Requirement> {
  @mission.requirements.filter(requirement => @focus.covers(@mission, requirement))
}

// Whether the board could run the test: it's a real one, isn't set aside and doesn't await a fix.
pub spec fn Question.allows(self, test: Test) -> Bool {
  test.is_listed_in(@mission.tests)
    and not @set_aside.has(test.number)
    and not evidence.failed_since_changes(@mission, test, @build)
}

pub spec fn Question.allows_all(self, tests: [Test]) -> Bool {
  every test in tests { @allows(test) }
}

pub spec fn Question.is_proven_after(self, requirement: Requirement, passes: [Test]) -> Bool {
  not requirement.tests.is_empty() and every test in requirement.tests {
    test.is_among(passes) or evidence.is_proven(@mission, test, @build)
  }
}

// The points that the requirements in view would hold if these tests were run, and passed.
pub spec fn Question.points_after(self, passes: [Test]) -> Int {
  @in_view().sum(it => if @is_proven_after(it, passes) { it.priority.points } else { 0 })
}

// The points that the marked requirements in view would gain by these passes.
pub spec fn Question.marked_gain(self, passes: [Test]) -> Int {
  @in_view().sum(it => @gain_if_marked(it, passes))
}

pub spec fn Question.gain_if_marked(self, requirement: Requirement, passes: [Test]) -> Int {
  is_won = @is_proven_after(requirement, passes) and not @is_proven_after(requirement, [])
  if is_won and @marked.has(requirement.id) { requirement.priority.points } else { 0 }
}

// The marks come first, so other points only decide between plans that do equally well by those.
pub spec fn Question.rank(self, passes: [Test]) -> (Int, Int) {
  (@marked_gain(passes), @points_after(passes))
}

// `left_over` has the requirements that would still be unproven if every proposed rerun passed.
pub data Forecast {
  proposal: Proposal,
  now: Confidence,
  after: Confidence,
  left_over: List<Prospect>,
}

// It searches once, and can then answer for any number of hours.
pub type Forecaster { pub readonly question: Question, planner: Planner, now: Confidence }
  claim @planner.prospects.map(it => it.requirement) == @question.in_view()
  claim every prospect in @planner.prospects { is_sound(@question, prospect) }
  claim @now.held == @question.points_after([])
  claim @now.possible == @question.in_view().sum(it => it.priority.points)

pub fn Forecaster.new(take question: Question) -> Forecaster {
  claim terminates
  claim identical(result.question, question)
  claim every it in result.planner.prospects {
    it.outlook
      == reruns.true_outlook(question.mission, it.requirement, question.build, question.set_aside)
  }

  claim identical(result.planner, Planner(result.planner.prospects))

  Question { mission, build, focus, .. } = question
  judged = board.judge(mission, build)
  verdicts = focus.narrow(mission, judged)
  prove judged.map(it => it.requirement) == mission.requirements
  proof lists.filter_by_part(
    judged,
    it => it.requirement,
    it => focus.covers(mission, it.requirement),
    it => focus.covers(mission, it),
  )
  prospects = verdicts.map(verdict => prospect_of(question, verdict.requirement))
  prove verdicts.map(it => it.requirement) == question.in_view()
  proof verdicts_count_truly(question, verdicts)
  Forecaster { question, planner: Planner(prospects), now: board.confidence(verdicts) }
}

fn prospect_of(question: Question, requirement: Requirement) -> Prospect {
  claim result.requirement == requirement and is_sound(question, result)
  claim result.outlook
    == reruns.true_outlook(question.mission, requirement, question.build, question.set_aside)

  outlook = reruns.outlook(question.mission, requirement, question.build, question.set_aside)
  has_active_mark = question.marked.has(requirement.id) and outlook is :restorable(_)
  Prospect { requirement, outlook, has_active_mark }
}

pub fn Forecaster.forecast(self, hours: Size) -> Forecast {
  claim terminates
  claim never panics

  spec tests = result.proposal.tests

  // The reruns fit, each is listed once, and each is allowed and needed by a requirement in view.
  claim result.proposal.hours == search.hours_of(tests) and result.proposal.hours <= hours
  claim tests.all_distinct(test => test.number) and @question.allows_all(tests)
  claim every test in tests {
    not evidence.is_proven(@question.mission, test, @question.build)
      and any requirement in @question.in_view() { requirement.tests.has(test) }
  }

  // Both figures are for the requirements in view.
  claim result.now.held == @question.points_after([])
  claim result.after.held == @question.points_after(tests)
  claim result.now.possible == @question.in_view().sum(it => it.priority.points)
  claim result.after.possible == result.now.possible

  // It names just the requirements that it would prove, and just those that it would leave.
  claim result.proposal.restored.map(it => it.requirement) == @question.in_view().filter(it => {
    @question.is_proven_after(it, tests) and not @question.is_proven_after(it, [])
  })

  claim result.left_over.map(it => it.requirement)
    == @question.in_view().filter(it => not @question.is_proven_after(it, tests))

  // No other allowed reruns that fit rank higher, and none rank as high in less time.
  claim every rival: List<Test> {
    if @question.allows_all(rival) and search.hours_of(rival) <= hours {
      @question.rank(rival) <= @question.rank(tests)
    }
  }

  claim every rival: List<Test> {
    if @question.allows_all(rival) and @question.rank(rival) >= @question.rank(tests) {
      search.hours_of(rival) >= result.proposal.hours
    }
  }

  proposal = @planner.propose(hours)
  left_over = @planner.prospects.filter(prospect => {
    prospect.outlook is not :proven and not prospect.is_restored_by(proposal.tests)
  })

  prove @question.allows_all(proposal.tests)
  proof planner_counts_truly(@question, @planner.prospects, proposal.tests)
  prove every rival: List<Test> {
    if @question.allows_all(rival) {
      reruns.pays_in_full(rival, @planner.prospects)
        and @question.marked_gain(rival) == reruns.marked_gain(@planner.prospects, rival)
        and @question.points_after(rival)
          == @now.held + reruns.points_restored(@planner.prospects, rival)
    }
  } by {
    planner_counts_truly(@question, @planner.prospects, rival)
  }

  Forecast { proposal, now: @now, after: @now.plus(proposal.points), left_over }
}

// For a marked requirement that the plan misses. The plan serves active marks before all else, so
// only a lack of hours can leave one out. No number of hours would help an idle one.
pub fn lacks_hours(missed: Prospect) -> Bool { missed.has_active_mark }

// The hours are blamed exactly when reruns could prove the requirement.
spec fn is_blamed_truly(question: Question, missed: Prospect) -> Bool {
  if lacks_hours(missed) {
    question.allows_all(missed.needs())
      and question.is_proven_after(missed.requirement, missed.needs())
  } else {
    every rival: List<Test> {
      not (question.allows_all(rival) and question.is_proven_after(missed.requirement, rival))
    }
  }
}

// The marked requirements to warn of.
pub fn Forecaster.missed_marks(self, hours: Size) -> List<Prospect> {
  spec plan = @forecast(hours).proposal.tests

  // Every marked requirement in view is proven, or would be by the plan, or is named here.
  claim result.map(it => it.requirement) == @question.in_view().filter(it => {
    @question.marked.has(it.id) and not @question.is_proven_after(it, plan)
  })

  claim every it in result { is_blamed_truly(@question, it) }

  left_over = @forecast(hours).left_over
  proof lists.filter_by_part(
    left_over,
    it => it.requirement,
    it => @question.marked.has(it.requirement.id),
    it => @question.marked.has(it.id),
  )
  proof lists.filter_twice(
    @question.in_view(),
    it => not @question.is_proven_after(it, plan),
    it => @question.marked.has(it.id),
    it => @question.marked.has(it.id) and not @question.is_proven_after(it, plan),
  )
  missed = left_over.filter(it => @question.marked.has(it.requirement.id))
  prove every it in missed { is_blamed_truly(@question, it) } by { blame_is_true(@question, it) }
  missed
}

// The hours that it takes to prove every marked requirement in view that reruns can.
pub fn Forecaster.hours_for_marks(self) -> Int { reruns.hours_for_marks(@planner.prospects) }

// The plan for the fewest hours, up to `most`, that would end higher than the plan for `hours`.
// Those in between may end lower, if they make room for a marked requirement.
pub fn Forecaster.next_step(self, hours: Size, most: Size) -> Forecast? {
  claim terminates

  spec held = @forecast(hours).after.held

  // More hours are said not to help only if no plan for up to `most` ends higher.
  claim if result is none {
    every more in hours..=most { @forecast(more).after.held <= held }
  }

  // Entering its hours does end higher, and entering fewer doesn't.
  claim if result is some(step) {
    hours < step.proposal.hours <= most
      and step.after.held > held
      and step.after == @forecast(step.proposal.hours).after
  }

  claim if result is some(step) {
    every more in hours..step.proposal.hours { @forecast(more).after.held <= held }
  }

  // With nothing marked, those both hold of any allowed reruns, and not just of the plans.
  claim if @question.marked.is_empty() and result is none {
    every rival: List<Test> {
      if @question.allows_all(rival) and search.hours_of(rival) <= most {
        @question.points_after(rival) <= held
      }
    }
  }

  claim if @question.marked.is_empty() and result is some(step) {
    every rival: List<Test> {
      if @question.allows_all(rival) and @question.points_after(rival) > held {
        search.hours_of(rival) >= step.proposal.hours
      }
    }
  }

  prove every tests: List<Test> {
    if @question.marked.is_empty() { @question.marked_gain(tests) == 0 }
  }

  if @forecast(most).proposal.hours <= hours { return none }
  to_beat = @forecast(hours).after.held
  for more in hours + 1..=most {
    prove @forecast(more - 1).after.held <= to_beat
    step = @forecast(more)
    if step.after.held > to_beat { return step }
  }

  none
}

// A plan depends on the records only through the requirements in view and their outlooks, and on
// the marks only through those of them that reruns could prove.
pub proof fn same_outlooks_give_same_plan(one: Question, other: Question, hours: Size) {
  require one.in_view() == other.in_view()
  require every it in one.in_view() {
    reruns.true_outlook(one.mission, it, one.build, one.set_aside)
      == reruns.true_outlook(other.mission, it, other.build, other.set_aside)
  }

  require every it in one.in_view() {
    if reruns.true_outlook(one.mission, it, one.build, one.set_aside) is :restorable(_) {
      one.marked.has(it.id) == other.marked.has(it.id)
    }
  }

  require one.points_after([]) == other.points_after([])
  claim Forecaster(one).forecast(hours) == Forecaster(other).forecast(hours)

  prove Forecaster(one).planner.prospects == Forecaster(other).planner.prospects
}
