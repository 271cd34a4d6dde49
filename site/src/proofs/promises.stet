// What the "Must prove" marks promise the board, put without the ranking that the planner goes by.
// The page doesn't run this.
import ../forecast { Forecaster, Question }
import ../mission { Test }
import ../reruns
import ../search

part lemmas/promises

spec fn is_open_to_board(question: Question, hours: Size, rival: [Test]) -> Bool {
  question.allows_all(rival) and search.hours_of(rival) <= hours
}

// Whether `passes` prove every marked requirement in view that `other` does.
spec fn keeps_marks_of(question: Question, passes: [Test], other: [Test]) -> Bool {
  every it in question.in_view() {
    if question.marked.has(it.id) and question.is_proven_after(it, other) {
      question.is_proven_after(it, passes)
    }
  }
}

// The board is never left short of a marked requirement that there was time to prove as well. So if
// there's time for all that can be proven, the plan proves them all.
pub proof fn no_mark_is_passed_over(forecaster: Forecaster, hours: Size, rival: [Test]) {
  spec question = forecaster.question
  spec plan = forecaster.forecast(hours).proposal.tests

  require is_open_to_board(question, hours, rival) and keeps_marks_of(question, rival, plan)

  claim keeps_marks_of(question, plan, rival)

  more_marks_gain_more(question, rival, plan)
}

// No other plan that proves the same marked requirements restores more points, or as many in less
// time. With nothing marked, that's every other plan.
pub proof fn marks_waste_nothing(forecaster: Forecaster, hours: Size, rival: [Test]) {
  spec question = forecaster.question
  spec plan = forecaster.forecast(hours).proposal.tests

  require is_open_to_board(question, hours, rival) and keeps_marks_of(question, rival, plan)

  claim question.points_after(rival) <= question.points_after(plan)
  claim if question.points_after(rival) == question.points_after(plan) {
    search.hours_of(rival) >= search.hours_of(plan)
  }

  more_marks_gain_more(question, rival, plan)
}

pub proof fn marks_leave_the_confidence_now(marked: Question, unmarked: Question, hours: Size) {
  require identical(marked, Question { ..unmarked, marked: marked.marked })
  claim Forecaster(marked).forecast(hours).now == Forecaster(unmarked).forecast(hours).now
}

// A mark changes no plan unless its requirement is in view, and reruns could prove it.
pub proof fn idle_marks_change_no_plan(one: Question, other: Question, hours: Size) {
  require identical(one, Question { ..other, marked: one.marked })
  require every it in one.in_view() {
    one.marked.has(it.id) == other.marked.has(it.id)
      or reruns.true_outlook(one.mission, it, one.build, one.set_aside) is not :restorable(_)
  }

  claim Forecaster(one).forecast(hours) == Forecaster(other).forecast(hours)

  forecast.same_outlooks_give_same_plan(one, other, hours)
}
