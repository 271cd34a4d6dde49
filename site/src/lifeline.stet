// A test's history as a strip, with a cell for each build.
import ./badges { RunSwatch, Swatch }
import ./evidence
import ./logbook
import ./mission { Build, Test }
import ./review
import ./wording

pub view Lifeline(test: Test) {
  <span class="lifeline">
    for build in 1..=logbook.latest { <Cell test={test} build={build}/> }
  </span>
}

// The line has the test's status on this build. A square is a run, and a notch is a change.
view Cell(test: Test, build: Build) {
  live found = evidence.of_test(logbook.records, test, build)
  live has_change = logbook.records.changes.any(change => {
    change.build == build and change.touches_any(logbook.records.dependencies(test))
  })

  <span
    class="moment"
    class.changed={@has_change}
    class.chosen={build == review.build}
    class.later={build > review.build}
    data-status={@found.status().name}
    data-tip="Build {build}: {wording.history_of(@found)}"
  >
    if @found.last_run is some(run) and run.build == build { <RunSwatch run={run}/> }
  </span>
}

// The builds' numbers, to stand above some lifelines.
pub view BuildScale() {
  <span class="lifeline scale" aria-hidden="true">
    for build in 1..=logbook.latest {
      <span class="figure" class.chosen={build == review.build}>"{build}"</span>
    }
  </span>
}

pub view LifelineKey() {
  <p class="key">
    <span><Swatch status={:proven}/>"A pass"</span>
    <span><Swatch status={:failed}/>"A failure"</span>
    <span><span class="moment changed"></span>"A change that the test depends on"</span>
  </p>
}
