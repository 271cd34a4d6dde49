// The icons, swatches and badges that show a status, wherever one appears.
import icons { Icon }
import ./evidence { Status }
import ./mission { Run }

// Each status has a shape as well as a color.
pub view StatusIcon(status: Status) {
  match status {
    :proven => <Icon name={icons.check}/>
    :stale => <Icon name={icons.hourglass}/>
    :failed => <Icon name={icons.x}/>
    :untested => <Icon name={icons.minus}/>
  }
}

pub view Swatch(status: Status) {
  <span class="swatch fill" data-status={status.name} role="img" aria-label={status.label}>
    <StatusIcon status={status}/>
  </span>
}

pub view RunSwatch(run: Run) {
  <Swatch status={if run.outcome == :passed { :proven } else { :failed }}/>
}

pub view StatusBadge(status: Status) {
  <span class="status-badge" data-status={status.name}>
    <span class="swatch fill"><StatusIcon status={status}/></span>
    {status.label}
  </span>
}
