// The buttons that record a test's result, for the chosen build.
import widgets/toasts
import ./logbook
import ./mission { Outcome, Run, Test }
import ./presses
import ./review

pub view ResultButtons(test: Test) {
  live once = presses.once<Run>()

  fn press(event: PointerEvent, outcome: Outcome) {
    run = Run { test: test.number, build: review.build, outcome }
    @once.press(event, run, () => record(test, outcome))
  }

  for outcome in Outcome.all {
    <button class="small" aria-label="{test.id()} {outcome.name}" on.click={press(event, outcome)}>
      if outcome == :passed { "Passed" } else { "Failed" }
    </button>
  }
}

// Returns false if the hours don't fit, or if another tab has withdrawn the build.
fn record(test: Test, outcome: Outcome) -> Bool {
  build = copy review.build_id
  if not logbook.record(test, build, outcome) {
    reason = if logbook.has_build(build) {
      "{test.id()} needs {test.hours} h, but the rig has {logbook.hours_left} h left."
    } else {
      "{test.id()} wasn't recorded, since the build {build.number} that it was for has gone."
    }

    toasts.show(reason, kind: :error)
    return false
  }

  proven = "{review.tally.proven} of {review.tally.total()}"
  toasts.show(
    "{test.id()} {outcome.name}. Build {review.build} has proof for {proven}.",
    duration: 3s,
  )
  true
}
