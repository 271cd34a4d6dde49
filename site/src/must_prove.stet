// The switch that marks a requirement as "Must prove", the list of those that are marked, and the
// warning that they don't all fit.
import icons { Icon }
import ./logbook
import ./mission { Requirement }
import ./planning
import ./wording

pub view MustProveSwitch(requirement: Requirement) {
  <div class="must-prove">
    <label>
      <input
        type="checkbox"
        role="switch"
        aria-describedby="must-prove-hint"
        checked={logbook.marked.has(requirement.id)}
        on.change={if checked { logbook.mark(requirement) } else { logbook.unmark(requirement) }}
      />
      "Must prove"
    </label>
    <small id="must-prove-hint">
      "The plan takes any reruns that it needs first, on every build."
    </small>
  </div>
}

// It lists every mark, even one that has no effect on this plan.
pub view MarkedList() {
  live marked = logbook.records.requirements.filter(it => logbook.marked.has(it.id))

  if not @marked.is_empty() {
    <div class="row marked">
      <span class="muted">"Marked “Must prove”"</span>
      for requirement in @marked {
        <button
          class="small"
          aria-label="Remove the mark from {requirement.id}"
          on.click={logbook.unmark(requirement)}
        >
          "{requirement.id} {requirement.title}"
          <Icon name={icons.x}/>
        </button>
      }
    </div>
  }
}

// The plan never overbooks the rig, so the board has to be told when that costs it a mark.
pub view Shortfall() {
  live left_out = planning.missed_marks.map(it => it.requirement.id)

  if not @left_out.is_empty() {
    <p class="shortfall alert warning" role="status">
      "The marked requirements need {planning.hours_for_marks} h of reruns, but the rig has "
      "{logbook.hours_left} h left. This plan leaves out {wording.listed(@left_out)}."
    </p>
  }
}
