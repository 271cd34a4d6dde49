// The headline, and the count for each status.
import ./evidence { Status }
import ./marks { StatusBar, StatusIcon }
import ./review

table meaning(status: Status) -> Str {
  :proven   => "Passed since the code changed"
  :stale    => "Passed, but on older code"
  :failed   => "A test's last run failed"
  :untested => "A test is missing or never ran"
}

pub view Summary() {
  tally = review.tally

  <section class="summary" aria-label="Summary">
    <h2>
      <span class="on-paper">
        "On paper, {tally.passing_on_paper()} of {tally.total().with_noun("requirement", "requirements")} passed. "
      </span>
      <span>"Build {review.build} has proof for {tally.proven}."</span>
    </h2>
    <StatusBar tally={tally} scale={tally.total()}/>
    <dl class="totals">
      for status in Status.all {
        <div data-status={status.name}>
          <dt><span class="swatch fill"><StatusIcon status={status}/></span>{status.label}</dt>
          <dd class="total">"{tally.of(status)}"</dd>
          <dd class="muted">{meaning(status)}</dd>
        </div>
      }
    </dl>
  </section>
}
