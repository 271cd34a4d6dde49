// The wall has a tile for every requirement, and a row for each subsystem.
import ./board { Verdict }
import ./marks { StatusIcon }
import ./mission { Subsystem }
import ./review

pub view Wall() {
  <section class="panel" aria-label="Requirements by subsystem">
    <header>
      <h2>"Requirements by subsystem"</h2>
      <p>"Each tile is a requirement. A dot marks a critical one."</p>
    </header>
    <div class="wall">
      for subsystem in Subsystem.all { <WallRow subsystem={subsystem}/> }
    </div>
  </section>
}

view WallRow(subsystem: Subsystem) {
  live verdicts = review.verdicts.filter(it => it.requirement.subsystem == subsystem)
  live tally = board.tally(@verdicts)

  <div class="wall-row">
    <span class="subsystem">{subsystem.label}</span>
    <div class="tiles">
      for verdict in @verdicts key verdict.requirement.id { <Tile verdict={verdict}/> }
    </div>
    <span class="score"><b>"{@tally.proven}"</b>" of {@tally.total()}"</span>
  </div>
}

view Tile(verdict: Verdict) {
  requirement = verdict.requirement

  <button
    class="tile fill plain"
    class.critical={requirement.priority == :critical}
    data-status={verdict.status.name}
    aria-label="{requirement.id}, {verdict.status.name}"
    data-tip="{requirement.id} {requirement.title}: {verdict.status.name}"
  >
    <StatusIcon status={verdict.status}/>
  </button>
}
