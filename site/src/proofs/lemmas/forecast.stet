// Why the planner's points, which it counts from outlooks, are those that the records would give.
part of forecast

// Whether the outlook is the true one for its requirement, and the mark is truly active or idle.
spec fn is_sound(question: Question, prospect: Prospect) -> Bool {
  tests = prospect.requirement.tests
  is_marked = question.marked.has(prospect.requirement.id)
  prospect.has_active_mark == (is_marked and prospect.outlook is :restorable(_))
    and match prospect.outlook {
      :proven => question.is_proven_after(prospect.requirement, [])
      :restorable(needs) => not needs.is_empty()
        and (every test in needs {
          tests.has(test) and is_due(question, test) and not is_barred(question, test)
        })
        and every test in tests {
          if is_due(question, test) { needs.has(test) }
        }
      :has_no_tests => tests.is_empty()
      :needs_fix(test) | :set_aside(test) =>
        tests.has(test) and is_due(question, test) and is_barred(question, test)
    }
}

spec fn is_due(question: Question, test: Test) -> Bool {
  not evidence.is_proven(question.mission, test, question.build)
}

spec fn is_barred(question: Question, test: Test) -> Bool {
  question.set_aside.has(test.number)
    or evidence.failed_since_changes(question.mission, test, question.build)
}

// This rests on the records agreeing about each test, so no allowed pass can reach a barred one.
proof fn outlook_comes_true(question: Question, prospect: Prospect, passes: [Test]) {
  require is_sound(question, prospect) and question.allows_all(passes)
  require question.mission.requirements.has(prospect.requirement)
  claim question.is_proven_after(prospect.requirement, []) == (prospect.outlook is :proven)
  claim question.is_proven_after(prospect.requirement, passes)
    == (prospect.outlook is :proven or prospect.is_restored_by(passes))
  claim every need in prospect.requirement.tests {
    every test in passes {
      if test.number == need.number { test.hours == need.hours }
    }
  }
}

proof fn planner_counts_truly(question: Question, prospects: [Prospect], passes: [Test]) {
  require prospects.map(it => it.requirement) == question.in_view()
  require every prospect in prospects { is_sound(question, prospect) }
  require question.allows_all(passes)
  claim reruns.pays_in_full(passes, prospects)
  claim question.points_after(passes)
    == question.points_after([]) + reruns.points_restored(prospects, passes)
  claim question.marked_gain(passes) == reruns.marked_gain(prospects, passes)
  claim every prospect in prospects {
    question.is_proven_after(prospect.requirement, []) == (prospect.outlook is :proven)
      and question.is_proven_after(prospect.requirement, passes)
        == (prospect.outlook is :proven or prospect.is_restored_by(passes))
  }

  prove every prospect in prospects {
    question.is_proven_after(prospect.requirement, []) == (prospect.outlook is :proven)
      and question.is_proven_after(prospect.requirement, passes)
        == (prospect.outlook is :proven or prospect.is_restored_by(passes))
      and every need in prospect.requirement.tests {
        every test in passes {
          if test.number == need.number { test.hours == need.hours }
        }
      }
  } by {
    outlook_comes_true(question, prospect, passes)
  }
}

proof fn blame_is_true(question: Question, prospect: Prospect) {
  require is_sound(question, prospect) and prospect.outlook is not :proven
  require question.mission.requirements.has(prospect.requirement)
  require question.marked.has(prospect.requirement.id)
  claim is_blamed_truly(question, prospect)

  prove every rival: List<Test> {
    if question.allows_all(rival) {
      question.is_proven_after(prospect.requirement, rival) == prospect.is_restored_by(rival)
    }
  }
}

proof fn verdicts_count_truly(question: Question, verdicts: [Verdict]) {
  require verdicts.map(it => it.requirement) == question.in_view()
  require every it in verdicts {
    (it.status == :proven) == question.is_proven_after(it.requirement, [])
  }

  claim verdicts.sum(it => if it.status == :proven { it.requirement.priority.points } else { 0 })
    == question.points_after([])
}
