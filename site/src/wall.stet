// The wall has a tile for every requirement, and a row for each subsystem.
import ./badges { StatusIcon }
import ./board { Verdict }
import ./mission { Subsystem }
import ./review

pub view Wall() {
  <section class="panel" aria-label="Requirements by subsystem">
    <header>
      <h2>"Requirements by subsystem"</h2>
      <p>"Choose a subsystem to filter, or a tile to see its evidence. A dot means critical."</p>
    </header>
    <div class="wall">
      for subsystem in Subsystem.all { <WallRow subsystem={subsystem}/> }
    </div>
  </section>
}

view WallRow(subsystem: Subsystem) {
  live verdicts = review.verdicts.filter(it => it.requirement.subsystem == subsystem)
  live tally = board.tally(review.in_reach.filter(it => it.requirement.subsystem == subsystem))

  <div class="wall-row">
    <button
      class="subsystem plain"
      aria-pressed={review.filter.subsystem == subsystem}
      on.click={review.toggle_subsystem(subsystem)}
    >
      {subsystem.label}
    </button>
    <div class="tiles">
      for verdict in @verdicts key verdict.requirement.id { <Tile verdict={verdict}/> }
    </div>
    <span class="score">
      if @tally.total() == 0 { "none" } else { <b>"{@tally.proven}"</b>" of {@tally.total()}" }
    </span>
  </div>
}

view Tile(verdict: Verdict) {
  requirement = verdict.requirement

  <button
    class="tile plain"
    class.critical={requirement.priority == :critical}
    class.faded={not review.in_view.has(verdict)}
    data-status={verdict.status.name}
    aria-label="{requirement.id}, {verdict.status.name}"
    data-tip="{requirement.id} {requirement.title}: {verdict.status.name}"
    on.click={review.open_requirement(requirement)}
  >
    <span class="face fill"><StatusIcon status={verdict.status}/></span>
  </button>
}
