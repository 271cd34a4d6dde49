import ./kestrel
import ./mission { Priority }
import ./samples { call, change_to, failure, fix, flight, mission_with, needing, pass }

// The flight and the fix go stale on build 2, and the call fails on build 3.
const records = Mission {
  ..mission_with([pass(flight, 1), pass(fix, 1), failure(call, 3)], changes: [
    change_to("clock", 2),
  ]),
  requirements: [
    needing([flight, fix], priority: :critical, id: "land"),
    needing([Test { ..fix, title: "Where are we?" }], priority: :minor, id: "locate"),
    needing([call], priority: :major, id: "report"),
  ],
}

fn answer(
  build: Build,
  hours: Size,
  focus: Focus = Focus {},
  set_aside: List<Int> = [],
  marked: List<Text> = [],
) -> Text {
  found = Forecaster(Question { mission: records, build, focus, set_aside, marked }).forecast(hours)
  tests = found.proposal.tests.map(test => test.id()).join(" ")
  left = found.left_over.map(it => it.requirement.id).join(" ")
  "[{tests}] {found.now.held} to {found.after.held} of {found.after.possible}, leaving [{left}]"
}

test "the build, the hours, the filter and the tests set aside each change the answer" {
  expect answer(2, 9) == "[T-01 T-02 T-03] 0 to 9 of 9, leaving []"
  expect answer(1, 9) == "[T-03] 6 to 9 of 9, leaving []"
  expect answer(3, 9) == "[T-01 T-02] 0 to 6 of 9, leaving [report]"
  expect answer(2, 5) == "[T-02 T-03] 0 to 4 of 9, leaving [land]"
  expect answer(2, 9, focus: Focus { source: :module("radio") }) == "[T-03] 0 to 3 of 3, leaving []"
  expect answer(2, 9, set_aside: [flight.number]) == "[T-02 T-03] 0 to 4 of 9, leaving [land]"
}

test "with nothing in view, nothing is promised" {
  expect answer(2, 9, focus: Focus { subsystem: :power }) == "[] 0 to 0 of 0, leaving []"
}

test "a marked requirement goes first, and the rest of the hours go by points" {
  expect answer(2, 7) == "[T-01 T-02] 0 to 6 of 9, leaving [report]"
  expect answer(2, 7, marked: ["report"]) == "[T-02 T-03] 0 to 4 of 9, leaving [land]"
}

test "of marked requirements that don't all fit, the plan proves those with the most points" {
  marked: List<Text> = each(["land", "report"], ["report", "land"])
  expect answer(2, 8, marked: marked) == "[T-01 T-02] 0 to 6 of 9, leaving [report]"
  expect answer(2, 4, marked: marked) == "[T-03] 0 to 3 of 9, leaving [land locate]"
  expect answer(2, 0, marked: marked) == "[] 0 to 0 of 9, leaving [land locate report]"
}

test "a mark has no effect if its requirement is proven, out of view or can't be proven" {
  radio = Focus { source: :module("radio") }
  for hours in 0..=9 {
    expect answer(1, hours, marked: ["land"]) == answer(1, hours)
    expect answer(2, hours, focus: radio, marked: ["land"]) == answer(2, hours, focus: radio)
    expect answer(3, hours, marked: ["report"]) == answer(3, hours)
    expect answer(2, hours, set_aside: [1], marked: ["land"]) == answer(2, hours, set_aside: [1])
  }
}

test "with nothing marked, each plan on Kestrel is the search's by points alone, ties and all" {
  question = Question {
    mission: kestrel.records,
    build: each(1..=12),
    focus: Focus {},
    set_aside: [],
  }

  forecaster = Forecaster(question)
  by_points = search.Frontier(forecaster.planner.prospects.filter_map(it => {
    if it.needs().is_empty() { return none }
    search.Goal { points: it.requirement.priority.points, needs: it.needs() }
  }))

  for hours in 0..=120 {
    expect forecaster.forecast(hours).proposal.tests == by_points.best(hours).tests
  }
}

type Pick = Int where 0 <= it <= 4
type Few = Int where 0 <= it <= 20
data Row { priority: Priority, picks: (Pick, Pick), is_marked: Bool }

const five_tests = List.filled_by(5, number => {
  Test { number, title: "", hours: [1, 2, 3, 5, 8][number], exercises: [] }
})

// The marked points, all the points and the hours that these tests leave unspent, to be compared in
// that order.
fn score(rows: [Row], tests: [Test]) -> (Int, Int, Int) {
  won = rows.filter(row => [row.picks.0, row.picks.1].all(at => tests.has(five_tests[at])))
  marked = won.filter(row => row.is_marked).sum(row => row.priority.points)
  (marked, won.sum(row => row.priority.points), -tests.sum(test => test.hours))
}

fn best_score(rows: [Row], hours: Int) -> (Int, Int, Int) {
  var best = (0, 0, 0)
  for bits in 0..32 {
    chosen = five_tests.filter(test => (bits >> test.number) & 1 == 1)
    if chosen.sum(test => test.hours) <= hours { best = max(best, score(rows, chosen)) }
  }

  best
}

// No test has been run, and each requirement's id is its row's position.
fn forecaster_for(rows: [Row]) -> Forecaster {
  var requirements = List<Requirement>(), marked = List<Text>()
  for at, row in rows {
    tests = five_tests.filter(test => test.number == row.picks.0 or test.number == row.picks.1)
    requirements.push(needing(tests, priority: row.priority, id: "{at}"))
    if row.is_marked { marked.push("{at}") }
  }

  mission = Mission { ..mission_with([]), tests: five_tests, requirements }
  Forecaster(Question { mission, build: 1, focus: Focus {}, set_aside: [], marked })
}

test "with any marks, the plan and the offer agree with trying every set" (
  rows: List<Row>,
  hours: Few,
  most: Few,
) {
  forecaster = forecaster_for(rows)
  best = best_score(rows, hours)
  expect score(rows, forecaster.forecast(hours).proposal.tests) == best

  higher = List
    .filled_by(most + 1, more => more)
    .first_where(more => { more > hours and best_score(rows, more).1 > best.1 })

  expect forecaster.next_step(hours, most)?.proposal.hours == higher
}

test "the hours for the marks are the fewest in which the plan proves them all" (
  rows: List<Row>,
  hours: Few,
) {
  forecaster = forecaster_for(rows)
  left_out = forecaster.forecast(hours).left_over.filter(it => it.has_active_mark)
  marked_points = rows.filter(row => row.is_marked).sum(row => row.priority.points)
  all_fit = best_score(rows, hours).0 == marked_points
  expect left_out.is_empty() == all_fit and (forecaster.hours_for_marks() <= hours) == all_fit
}
