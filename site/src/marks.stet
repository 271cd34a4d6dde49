// The small marks that show a status, wherever one appears.
import icons { Icon }
import ./board { Tally }
import ./evidence { Status }
import ./mission { Run }
import ./review

// Each status has a shape as well as a color.
pub view StatusIcon(status: Status) {
  match status {
    :proven => <Icon name={icons.check}/>
    :stale => <Icon name={icons.hourglass}/>
    :failed => <Icon name={icons.x}/>
    :untested => <Icon name={icons.minus}/>
  }
}

pub view Swatch(status: Status) {
  <span class="swatch fill" data-status={status.name} role="img" aria-label={status.label}>
    <StatusIcon status={status}/>
  </span>
}

pub view RunSwatch(run: Run) {
  <Swatch status={if run.outcome == :passed { :proven } else { :failed }}/>
}

pub view StatusBadge(status: Status) {
  <span class="status-badge" data-status={status.name}>
    <span class="swatch fill"><StatusIcon status={status}/></span>
    {status.label}
  </span>
}

pub view RequirementLinks(ids: [Text]) {
  <span class="requirement-links">
    for verdict in review.verdicts if ids.has(verdict.requirement.id) key verdict.requirement.id {
      requirement = verdict.requirement
      <button
        class="requirement-link plain"
        class.critical={requirement.priority == :critical}
        data-tip="{requirement.title} ({requirement.priority.name})"
        on.click={review.open_requirement(requirement)}
      >
        {requirement.id}
      </button>
    }
  </span>
}

// The bar is full at `scale` requirements.
pub view StatusBar(tally: Tally, scale: Int) {
  <span class="status-bar" role="img" aria-label={tally.summary()}>
    for status in Status.all if tally.of(status) > 0 {
      <span
        class="fill"
        data-status={status.name}
        style.width="{share(tally.of(status), scale)}%"
      ></span>
    }
  </span>
}

// Returns a percentage, for a length in a chart.
pub fn share(part: Int, whole: Int) -> F64 {
  if whole == 0 { 0.0 } else { F64(part) * 100.0 / F64(whole) }
}
