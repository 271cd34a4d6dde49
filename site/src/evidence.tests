import ./mission { Outcome }
import ./samples { call, change_to, failure, fix, flight, mission_with, needing, pass }

fn by_build(mission: Mission, tests: List<Test>) -> Text {
  List.filled_by(4, i => Text(status(mission, needing(tests), i + 1).name)).join(" ")
}

test "a pass stands until something beneath the test changes" {
  mission = mission_with([pass(flight, 2), pass(call, 2)], changes: [change_to("clock", 4)])
  expect by_build(mission, [flight]) == "untested proven proven stale"
  expect by_build(mission, [call]) == "untested proven proven proven"
}

test "a change above a test leaves it alone" {
  mission = mission_with([pass(fix, 1)], changes: [change_to("pilot", 2)])
  expect by_build(mission, [fix]) == "proven proven proven proven"
}

test "a run on the build that brought a change has seen it" {
  mission = mission_with([pass(fix, 2)], changes: [change_to("nav", 2), change_to("nav", 4)])
  expect by_build(mission, [fix]) == "untested proven proven stale"
  expect of_test(mission, fix, 4).missed == [change_to("nav", 4)]
}

test "a test misses the changes after its last run, up to the build, in whatever order they come" {
  changes =
    [4, 9_000_000, 2, 3, 1].map(build => change_to("clock", build)) + [change_to("radio", 3)]
  mission = mission_with([failure(fix, 2), pass(fix, 1), pass(fix, 5)], changes: changes)
  expect of_test(mission, fix, 4).missed.map(change => change.id) == ["clock 4", "clock 3"]
  expect of_test(mission, call, 4).missed.is_empty()  // It has never run.
}

test "a failure stands until the test passes, even after a fix" {
  runs: List<Run> = [pass(fix, 1), failure(fix, 2), pass(fix, 4)]
  expect by_build(mission_with(runs, changes: [change_to("nav", 3)]), [fix])
    == "proven failed failed proven"
}

test "of two runs on one build, the later counts" {
  expect of_test(mission_with([pass(fix, 1), failure(fix, 1)]), fix, 1).status() == :failed
  expect of_test(mission_with([failure(fix, 1), pass(fix, 1)]), fix, 1).status() == :proven
}

test "a late run on an old build doesn't outrank a run on a newer one" {
  mission = mission_with([failure(fix, 3), pass(fix, 2), pass(fix, 9_000_000)])
  expect by_build(mission, [fix]) == "untested proven failed failed"
}

test "an older pass on a later build answers a failure only if it saw a change beneath the test" {
  runs: List<Run> = [pass(fix, 3), failure(fix, 2)]
  for (change, statuses) in [
    (change_to("clock", 3), "untested failed proven proven"),
    (change_to("clock", 2), "untested failed failed failed"),  // Both runs saw it.
    (change_to("clock", 4), "untested failed failed failed"),  // Neither did.
    (change_to("pilot", 3), "untested failed failed failed"),
  ] {
    expect by_build(mission_with(runs, changes: [change]), [fix]) == statuses
  }
}

test "a requirement is as bad as its worst test" {
  runs: List<Run> = [pass(flight, 1), pass(call, 3), failure(fix, 4)]
  mission = mission_with(runs, changes: [change_to("pilot", 2)])
  expect by_build(mission, [flight, call]) == "untested untested stale stale"
  expect by_build(mission, [flight, fix, call]) == "untested untested untested failed"
}

test "a requirement with no tests isn't proven" {
  expect status(mission_with([]), needing([]), 1) == :untested
}

type Part = pilot | nav | clock | radio
type Event = change(Part) | passes | fails_to_pass

// This plays a history forward, a build for each event, where the rules look back.
test "statuses agree with a replay of the history" (events: List<Event>) {
  var mission = mission_with([]), expected = List<Status>(), now = Status.untested
  for build, event in events {
    match event {
      :passes => {
        mission.runs.push(pass(fix, build))
        now = :proven
      }
      :fails_to_pass => {
        mission.runs.push(failure(fix, build))
        now = :failed
      }
      :change(part) => {
        mission.changes.push(change_to(part.name, build))
        if now == :proven and part is :nav | :clock { now = :stale }
      }
    }

    expected.push(now)
  }

  for build, then in expected { expect status(mission, needing([fix]), build) == then }
}

type FewBuilds = Int where 1 <= it <= 5

// This holds each failure against every pass, in the owner's words, and shares no code with the
// rules. It returns the builds of the failures that stand.
fn failures_standing(runs: [Run], changed_on: [Build], build: Build) -> List<Build> {
  var standing = List<Build>()
  for made, failed in runs {
    if failed.outcome != :failed or failed.build > build { continue }
    var is_answered = false
    for other_made, other in runs {
      if other.outcome != :passed or not failed.build <= other.build <= build { continue }
      saw_more = changed_on.any(changed => changed <= other.build and not changed <= failed.build)
      if other_made > made or saw_more { is_answered = true }
    }

    if not is_answered { standing.push(failed.build) }
  }

  standing
}

test "statuses agree with the failures that stand, in whatever order the builds were run" (
  results: List<(FewBuilds, Outcome)>,
  changes: List<(FewBuilds, Part)>,
) {
  runs = results.map(((build, outcome)) => Run { test: fix.number, build, outcome })
  mission = mission_with(runs, changes: changes.map(((build, part)) => change_to(part.name, build)))
  changed_on = changes.filter(it => it.1 is :nav | :clock).map(it => Build(it.0))
  for build in 1..=5 {
    standing = failures_standing(runs, changed_on, build)
    passed_on =
      runs.filter(run => run.outcome == :passed and run.build <= build).map(it => it.build)
    expect status(mission, needing([fix]), build) == match passed_on.max() {
      _ if not standing.is_empty() => Status.failed
      none => :untested
      some(last) => if changed_on.any(changed => last < changed <= build) {
        :stale
      } else {
        :proven
      }
    }

    expect of_test(mission, fix, build).failure?.build == standing.max()
  }
}
