import ./kestrel

test "on Kestrel, a filtered plan with a test set aside reaches what it promised" {
  logbook = Rig { hours_left: 30, set_aside: [1] }

  // Guidance has 34 points, and two critical requirements need T-01.
  all_but_two = Confidence { held: 24, possible: 34 }
  expect follow_the_plan(
    kestrel.records,
    logbook,
    BuildId { number: 12 },
    Focus { subsystem: :guidance },
  ) == Rehearsal { promised: all_but_two, reached: all_but_two, refused: 0 }
}
