import ../pages

test "on Kestrel, a filtered plan with a test set aside reaches what it promised" {
  saved = Rig { hours_left: 30, set_aside: [1] }

  // Guidance has 34 points, and two critical requirements need T-01.
  all_but_two = Confidence { held: 24, possible: 34 }
  expect follow_the_plan(saved, BuildId { number: 12 }, Focus { subsystem: :guidance })
    == Rehearsal { promised: all_but_two, reached: all_but_two, refused: 0 }
}

test "on Kestrel, a build can be added and withdrawn, and the records differ by just its change" {
  with_build = pages.rig_with([["radio"]])
  builds.AddedBuild { stamp, day, changes, .. } = with_build.builds[0]
  order = Order { stamp, day, changes, shown: rig.cost_of([], [], ["radio"]) }
  step = add_a_build(Rig {}, order) else panic("the order is a good one")
  expect step.shorter == kestrel.records and step.longer.changes.size == 21
  expect withdraw_a_build(with_build, with_build.builds[0].id()) == step
}

test "on Kestrel, a plan with marks reaches what it promised" {
  saved = Rig { marked: ["GNC-03", "PWR-01"] }
  sixty = Confidence { held: 84, possible: 140 }  // It holds 58 now, and wins 26.
  expect follow_the_plan(saved, BuildId { number: 12 }, Focus {})
    == Rehearsal { promised: sixty, reached: sixty, refused: 0 }
}

test "on an added build, the plan reaches what it promised" {
  saved = pages.rig_with([["math", "data_bus", "clock", "radio", "flash"]])
  found = follow_the_plan(saved, saved.builds[0].id(), Focus {})
  expect found.refused == 0 and found.reached == found.promised and found.reached.percent() == 37
}
