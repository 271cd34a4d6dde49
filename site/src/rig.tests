import ./samples { flight }

test "taking a result back undoes recording it" (before: Rig, outcome: Outcome) {
  var rig = before
  if rig.record(flight, 3, outcome) { rig.take_back(rig.results[rig.results.size - 1]) }
  expect rig == before
}

test "a run that needs every hour fits, and the next doesn't" {
  var rig = Rig { hours_left: 4 }
  expect rig.record(flight, 1, :failed) and rig.hours_left == 0
  expect not rig.record(flight, 1, :passed) and rig.results.size == 1
}

test "hours that come back stop at the most that can be entered" {
  var rig = Rig {}
  expect rig.record(flight, 1, :passed)
  rig.hours_left = 998
  rig.take_back(rig.results[0])
  expect rig.hours_left == 999
}
