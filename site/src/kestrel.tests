import ./evidence

// A misspelled module would be a dependency that no change ever touches.
test "every module that the records name exists" {
  named = modules.flat_map(((_, used)) => used)
    + tests.flat_map(test => test.exercises)
    + changes.flat_map(change => change.touches)
  for name in named { expect records.uses.has(name) }
}

test "no id is used twice" {
  expect records.uses.size == modules.size
  expect Set.of(tests.map(test => test.number)).size == tests.size
  expect Set.of(changes.map(change => change.id)).size == changes.size
  expect Set.of(records.requirements.map(requirement => requirement.id)).size == 48
}

// The board's changes are numbered on from these by counting them.
test "the changes are numbered with no gap" {
  for at, it in changes { expect it.id == "CHG-{first_change + at}" }
}

test "every run is of a known test, and every test serves a requirement" {
  for run in runs {
    expect tests.any(test => test.number == run.test) and 1 <= run.build <= latest_build
  }

  for test in tests { expect records.requirements.any(it => it.tests.has(test)) }
}

test "the clock fix reaches the filter's test through the gyros" {
  expect evidence.of_test(records, test_numbered(3), 10).status() == :proven
  expect evidence.of_test(records, test_numbered(3), 11).missed.map(it => it.id) == ["CHG-117"]
}

expect build_days.size == latest_build and day_of(latest_build) == "Jan 4"
