// The buttons that record a test's result, for the chosen build.
import widgets/toasts
import ./logbook
import ./mission { Outcome, Run, Test }
import ./review

const double_press_ms = 500.0

pub view ResultButtons(test: Test) {
  var last_recorded: (Run, F64)? = none

  // The button may still be there for the second half of a double click. The browser doesn't always
  // count taps or keys as it does clicks, so this goes by the time as well.
  fn press(outcome: Outcome, click_count: Int, now: F64) {
    if click_count > 1 { return }
    run = Run { test: test.number, build: review.build, outcome }
    if @last_recorded is some((last, then)) and last == run and now - then < double_press_ms {
      return
    }

    if record(test, outcome) { @last_recorded = (run, now) }
  }

  for outcome in Outcome.all {
    <button
      class="small"
      aria-label="{test.id()} {outcome.name}"
      data-acts-once=""
      on.click={press(outcome, event.click_count, event.time_stamp)}
    >
      if outcome == :passed { "Passed" } else { "Failed" }
    </button>
  }
}

// Returns false if the hours don't fit, or if another tab has withdrawn the build.
fn record(test: Test, outcome: Outcome) -> Bool {
  build = copy review.build_id
  if not logbook.record(test, build, outcome) {
    reason = if logbook.has_build(build) {
      "{test.id()} needs {test.hours} h, but the rig has {logbook.hours_left} h left."
    } else {
      "{test.id()} wasn't recorded, since the build {build.number} that it was for has gone."
    }

    toasts.show(reason, kind: :error)
    return false
  }

  proven = "{review.tally.proven} of {review.tally.total()}"
  toasts.show(
    "{test.id()} {outcome.name}. Build {review.build} has proof for {proven}.",
    duration: 3s,
  )
  true
}
