// A column for each build, which shows how the evidence was won and lost.
import ./bars { percent_of }
import ./board { Tally }
import ./build_scroller { BuildScroller }
import ./evidence { Status }
import ./logbook
import ./mission { Build }
import ./review

pub view Trend() {
  <section class="panel" aria-label="Build by build">
    <header>
      <h2>"Build by build"</h2>
      <p>"Choose a build. The green figure counts the proven."</p>
    </header>
    <BuildScroller>
      <div class="trend">
        for at, tally in review.trend key at { <Column build={at + 1} tally={tally}/> }
      </div>
    </BuildScroller>
  </section>
}

view Column(build: Build, tally: Tally) {
  <button
    class="column plain"
    aria-label="Build {build}"
    aria-pressed={build == review.build}
    data-tip="Build {build}, {logbook.day_of(build)}: {tally.summary()}"
    on.click={review.choose_build(build)}
  >
    <span class="proven-count figure">"{tally.proven}"</span>
    <span class="stack-of-statuses">
      for status in Status.all {
        <span
          class="fill"
          data-status={status.name}
          style.height="{percent_of(tally.of(status), tally.total())}%"
        ></span>
      }
    </span>
    <span class="build-number figure">"{build}"</span>
  </button>
}
