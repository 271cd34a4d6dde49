import ./samples { needing }

test "confidence weighs priorities, and rounds down" {
  verdicts = [
    Verdict { requirement: needing([], priority: :critical), status: :proven },
    Verdict { requirement: needing([], priority: :major), status: :stale },
    Verdict { requirement: needing([], priority: :minor), status: :failed },
  ]
  expect confidence(verdicts).percent() == 55
  expect tally(verdicts).summary() == "1 proven, 1 stale, 1 failed, 0 untested"
  expect tally(verdicts).passing_on_paper() == 2
}

expect confidence([]).percent() == 0
