// The changes in the chosen build, newest first, each with what it did to the evidence.
import browser
import ./bars { percent_of }
import ./build_actions { BuildActions }
import ./focus
import ./logbook
import ./mission { Build, Change }
import ./review
import ./scrolling
import ./wording

pub view Changes() {
  live later = logbook.records.changes.count(change => change.build > review.build)

  <aside class="changes" aria-label="Changes">
    <header>
      <h2>"Changes"</h2>
      <p>"Choose one to see only the requirements that it reaches."</p>
    </header>
    <BuildActions/>
    <div class="builds" on.mount={scrolling.follow_keyboard(element)}>
      if @later > 0 {
        <p class="later">
          "Not in this build: {@later.with_noun("later change", "later changes")}"
        </p>
      }
      for build in reverse 1..=review.build { <BuildChanges build={build}/> }
    </div>
  </aside>
}

view BuildChanges(build: Build) {
  changes = logbook.records.changes.filter(change => change.build == build)

  <section>
    <h3>"Build {build} " <small>{logbook.day_of(build)}</small></h3>
    if changes.is_empty() { <p class="later">"The baseline, with no changes."</p> }
    <div class="build-changes">
      for change in changes { <ChangeButton change={change}/> }
    </div>
  </section>
}

view ChangeButton(change: Change) {
  live impact = focus.impact(logbook.records, change, review.in_subsystem, review.build)
  live scale = review.in_subsystem.size

  <button
    class="change plain"
    aria-label="{change.id} {change.title}"
    aria-pressed={review.filter.source == some(:change(change))}
    data-tip="Touches {wording.listed(change.touches)}"
    on.click={review.toggle_source(:change(change))}
  >
    <b>{change.title}</b>
    <small>{change.id}</small>
    <small class="impact">
      "Reaches {@impact.reached}"
      if @impact.left_stale > 0 { <em>" · leaves {@impact.left_stale} stale"</em> }
    </small>
    <span class="reach" style.width="{percent_of(@impact.reached, @scale)}%">
      <span
        class="fill"
        data-status="stale"
        style.width="{percent_of(@impact.left_stale, @impact.reached)}%"
      ></span>
    </span>
  </button>
}
