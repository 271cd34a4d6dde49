// Why the search's one score puts plans in the order of their ranks.
part of reruns

spec fn score(prospects: [Prospect], tests: [Test], bonus: Int) -> Int {
  prospects.sum(it => won(it, tests) + bonus * gain_if_marked(it, tests))
}

spec fn won(prospect: Prospect, tests: [Test]) -> Int {
  if prospect.is_restored_by(tests) { prospect.requirement.priority.points } else { 0 }
}

spec fn gain_if_marked(prospect: Prospect, tests: [Test]) -> Int {
  if prospect.has_active_mark { won(prospect, tests) } else { 0 }
}

proof fn score_splits(prospects: [Prospect], tests: [Test], bonus: Int) {
  claim score(prospects, tests, bonus)
    == points_restored(prospects, tests) + bonus * marked_gain(prospects, tests)

  // The bonus comes out of the sum.
  sum_scaled(
    prospects,
    bonus,
    it => gain_if_marked(it, tests),
    it => bonus * gain_if_marked(it, tests),
  )
  prove prospects.sum(it => gain_if_marked(it, tests)) == marked_gain(prospects, tests)
  prove score(prospects, tests, bonus)
    == points_restored(prospects, tests) + prospects.sum(it => bonus * gain_if_marked(it, tests))
}

// The two parts of a rank are like the digits of a number, since the second is below the bonus.
proof fn digits_compare(one: (Int, Int), other: (Int, Int), base: Int) {
  require 0 <= one.1 < base and 0 <= other.1 < base
  claim (one.1 + base * one.0 <= other.1 + base * other.0) == (one <= other)
}

proof fn scores_follow_ranks(prospects: [Prospect], one: [Test], other: [Test], bonus: Int) {
  require bonus > prospects.sum(it => it.requirement.priority.points)
  claim (score(prospects, one, bonus) <= score(prospects, other, bonus))
    == (rank(prospects, one) <= rank(prospects, other))

  score_splits(prospects, one, bonus)
  score_splits(prospects, other, bonus)  // Each score is now its rank's two digits.
  digits_compare(rank(prospects, one), rank(prospects, other), bonus)
}
