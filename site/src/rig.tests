import ./samples { call, fix, flight }

test "taking a result back undoes recording it" (before: Rig, outcome: Outcome) {
  var rig = before
  if rig.record(flight, 3, outcome) {
    rig.take_back(rig.results[before.results.size], before.results.size)
  }

  expect rig == before
}

test "a run that needs every hour fits, and the next doesn't" {
  var rig = Rig { hours_left: 4 }
  expect rig.record(flight, 1, :failed) and rig.hours_left == 0
  expect not rig.record(flight, 1, :passed) and rig.results.size == 1
}

test "hours that come back stop at the most that can be entered" {
  var rig = Rig {}
  expect rig.record(flight, 1, :passed)
  rig.hours_left = 998
  rig.take_back(rig.results[0], 0)
  expect rig.hours_left == 999
}

test "taking back an old failure leaves the newest one standing" {
  var rig = Rig {}
  for outcome in [Outcome.failed, :passed, :failed] { expect rig.record(flight, 1, outcome) }
  rig.take_back(rig.results[0], 0)
  expect rig.results.map(it => it.run.outcome) == [:passed, :failed] and rig.hours_left == 16
}

test "a result that another tab has moved is still found, and its hours come back only once" {
  var rig = Rig {}
  for test in [flight, fix, call] { expect rig.record(test, 1, :passed) }
  shown = copy rig.results
  rig.take_back(shown[0], 0)
  rig.take_back(shown[1], 1)
  rig.take_back(shown[1], 1)
  expect rig.results == [shown[2]] and rig.hours_left == 21
}
