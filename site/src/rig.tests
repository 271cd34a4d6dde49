import ./samples { added, call, fix, flight, touching }

const own = BuildId { number: 3 }

test "taking a result back undoes recording it" (before: Rig, outcome: Outcome) {
  var rig = before
  if rig.record(flight, own, outcome) {
    rig.take_back(rig.results[before.results.size], before.results.size)
  }

  expect rig == before
}

test "a run that needs every hour fits, and the next doesn't" {
  var rig = Rig { hours_left: 4 }
  expect rig.record(flight, own, :failed) and rig.hours_left == 0
  expect not rig.record(flight, own, :passed) and rig.results.size == 1
}

test "hours that come back stop at the most that can be entered" {
  var rig = Rig {}
  expect rig.record(flight, own, :passed)
  rig.hours_left = 998
  rig.take_back(rig.results[0], 0)
  expect rig.hours_left == 999
}

test "taking back an old failure leaves the newest one standing" {
  var rig = Rig {}
  for outcome in [Outcome.failed, :passed, :failed] { expect rig.record(flight, own, outcome) }
  rig.take_back(rig.results[0], 0)
  expect rig.results.map(it => it.run.outcome) == [:passed, :failed] and rig.hours_left == 16
}

test "a result that another tab has moved is still found, and its hours come back only once" {
  var rig = Rig {}
  for test in [flight, fix, call] { expect rig.record(test, own, :passed) }
  shown = copy rig.results
  rig.take_back(shown[0], 0)
  rig.take_back(shown[1], 1)
  rig.take_back(shown[1], 1)
  expect rig.results == [shown[2]] and rig.hours_left == 21
}

fn Rig.order(self, module: Str, stamp: Str) -> Order {
  AddedBuild { day, changes, .. } = added(0, [touching([module])])
  Order { stamp, day, changes, shown: cost_of(@builds, @results, [module]) }
}

fn Rig.add(edit self, module: Str, stamp: Str) -> BuildId {
  expect @apply(:add_build(@order(module, stamp)))
  @builds[@builds.size - 1].id()
}

test "builds take the numbers from 13 to 40, and spend no hours" {
  var rig = Rig {}
  for number in 13..=40 { expect rig.add("radio", "{number}").number == number }
  expect not rig.apply(:add_build(rig.order("radio", "41")))
  expect rig.latest() == 40 and rig.hours_left == 24 and rig.is_sound()
}

test "an order is refused if it's bad, has been sent already, or would now cost something else" {
  var rig = Rig {}
  orders = ["radi0", "solar_array", "radio", "commands"].map(module => rig.order(module, module))
  expect [0, 1, 1, 2, 3].map(at => rig.apply(:add_build(orders[at])))
    == [false, true, false, true, false]
  expect rig.builds.map(it => it.stamp) == ["solar_array", "radio"]
}

test "only the latest added build can be withdrawn, and only while it has no result" {
  var rig = Rig {}
  (first, second) = (rig.add("radio", "a"), rig.add("gyros", "b"))
  expect rig.record(call, second, :passed)
  expect not rig.apply(:withdraw(first)) and not rig.apply(:withdraw(second))
  rig.take_back(rig.results[0], 0)
  expect rig.apply(:withdraw(second)) and rig.apply(:withdraw(first))
  expect not rig.apply(:withdraw(BuildId { number: 12 })) and rig == Rig {}
}

test "what was meant for a withdrawn build does nothing to a new one with its number" {
  var rig = Rig {}
  gone = rig.add("radio", "a")
  expect rig.record(call, gone, :passed)
  taken = copy rig.results[0]
  rig.take_back(taken, 0)
  expect rig.apply(:withdraw(gone))

  new = rig.add("radio", "b")
  expect new.number == gone.number and not rig.apply(:withdraw(gone))
  expect not rig.record(call, each(gone, BuildId { number: 13 }), :failed)
  expect rig.record(call, new, :passed)
  rig.take_back(taken, 0)
  expect rig.results.map(it => it.build()) == [new] and rig.hours_left == 21
}

test "a requirement is marked once, however often it's asked, and only Kestrel's can be" {
  var rig = Rig {}
  expect ["GNC-03", "THM-06", "GNC-03", "GNC-33"].map(id => rig.apply(:mark(id)))
    == [true, true, true, false]
  expect rig == Rig { marked: ["GNC-03", "THM-06"] }
  for _ in 0..2 {
    expect rig.apply(:unmark("GNC-03")) and rig == Rig { marked: ["THM-06"] }
  }
}

test "only one of Kestrel's tests can be recorded or set aside" {
  var rig = Rig {}
  stranger = Test { ..flight, number: each(0, 37) }
  expect not rig.apply(:record(stranger, own, :failed)) and not rig.apply(:put_aside(stranger))
  expect rig == Rig {}
}
