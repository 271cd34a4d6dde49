// Why a plan that proves more of the marked requirements ranks higher. Each has at least a point.
part of promises

proof fn more_marks_gain_more(question: Question, more: [Test], fewer: [Test]) {
  require keeps_marks_of(question, more, fewer)
  claim question.marked_gain(fewer) <= question.marked_gain(more)
  claim if question.marked_gain(fewer) == question.marked_gain(more) {
    keeps_marks_of(question, fewer, more)
  }

  equal_sums_have_equal_terms(
    question.in_view(),
    it => question.gain_if_marked(it, fewer),
    it => question.gain_if_marked(it, more),
  )
}

proof fn equal_sums_have_equal_terms<T: Exact>(items: [T], low: fn(T) -> Int, high: fn(T) -> Int) {
  require every it in items { low(it) <= high(it) }
  claim items.sum(low) <= items.sum(high)
  claim if items.sum(low) == items.sum(high) {
    every it in items { low(it) == high(it) }
  }

  if items.size > 0 {
    equal_sums_have_equal_terms(items[..items.size - 1], low, high)
  }
}
