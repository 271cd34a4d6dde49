import ./samples { call, change_to, failure, fix, flight, mission_with, needing, pass }

// The flight and the fix go stale on build 2, and the call fails on build 3.
const records = Mission {
  ..mission_with([pass(flight, 1), pass(fix, 1), failure(call, 3)], changes: [
    change_to("clock", 2),
  ]),
  requirements: [
    needing([flight, fix], priority: :critical, id: "land"),
    needing([Test { ..fix, title: "Where are we?" }], priority: :minor, id: "locate"),
    needing([call], priority: :major, id: "report"),
  ],
}

fn answer(build: Build, hours: Size, focus: Focus = Focus {}, set_aside: List<Int> = []) -> Text {
  found = Forecaster(Question { mission: records, build, focus, set_aside }).forecast(hours)
  tests = found.proposal.tests.map(test => test.id()).join(" ")
  left = found.left_over.map(it => it.requirement.id).join(" ")
  "[{tests}] {found.now.held} to {found.after.held} of {found.after.possible}, leaving [{left}]"
}

test "the build, the hours, the filter and the tests set aside each change the answer" {
  expect answer(2, 9) == "[T-01 T-02 T-03] 0 to 9 of 9, leaving []"
  expect answer(1, 9) == "[T-03] 6 to 9 of 9, leaving []"
  expect answer(3, 9) == "[T-01 T-02] 0 to 6 of 9, leaving [report]"
  expect answer(2, 5) == "[T-02 T-03] 0 to 4 of 9, leaving [land]"
  expect answer(2, 9, focus: Focus { source: :module("radio") }) == "[T-03] 0 to 3 of 3, leaving []"
  expect answer(2, 9, set_aside: [flight.number]) == "[T-02 T-03] 0 to 4 of 9, leaving [land]"
}

test "with nothing in view, nothing is promised" {
  expect answer(2, 9, focus: Focus { subsystem: :power }) == "[] 0 to 0 of 0, leaving []"
}
