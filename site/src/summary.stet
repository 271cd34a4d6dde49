// The headline, and the count for each status.
import ./badges { StatusIcon }
import ./bars { StatusBar }
import ./board { Tally }
import ./evidence { Status }
import ./focus { Focus }
import ./mission { Build }
import ./review

table meaning(status: Status) -> Str {
  :proven   => "Passed on this code"
  :stale    => "Passed on older code"
  :failed   => "A test's failure stands"
  :untested => "Lacks a test, or a run"
}

pub view Summary() {
  tally = review.tally

  <section class="summary" aria-label="Summary">
    <hgroup>
      <p class="scope">{describe(review.filter, review.build)}</p>
      <Headline tally={tally}/>
    </hgroup>
    <StatusBar tally={tally} scale={tally.total()}/>
    <dl class="totals">
      for status in Status.all {
        <div data-status={status.name}>
          <dt><span class="swatch fill"><StatusIcon status={status}/></span>{status.label}</dt>
          <dd class="total">"{tally.of(status)}"</dd>
          <dd class="muted">{meaning(status)}</dd>
        </div>
      }
    </dl>
  </section>
}

view Headline(tally: Tally) {
  if tally.total() == 0 {
    <div class="row">
      <h2>"No requirement matches these filters."</h2>
      <button on.click={review.clear_filter()}>"Show everything"</button>
    </div>
  } else {
    total = tally.total().with_noun("requirement", "requirements")
    <h2>
      <span class="on-paper">"On paper, {tally.passing_on_paper()} of {total} passed. "</span>
      <span>"Build {review.build} has proof for {tally.proven}."</span>
    </h2>
  }
}

fn describe(filter: Focus, build: Build) -> Text {
  if filter.is_everything() { return "All requirements" }
  var words = "Requirements"
  if filter.subsystem is some(subsystem) { words.add(" of {subsystem.label}") }
  match filter.source {
    none => words
    some(:module(name)) => "{words} that depend on {name}"
    some(:change(change)) if change.build <= build => "{words} that {change.id} reaches"
    some(:change(change)) => "{words} that {change.id} will reach in build {change.build}"
  }
}
