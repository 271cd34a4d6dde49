// The switch that marks a requirement as "Must prove", the list of those that are marked, and the
// warnings of those that the plan won't prove.
import icons { Icon }
import ./forecast { lacks_hours }
import ./logbook
import ./mission { Requirement }
import ./planning
import ./wording

pub view MustProveSwitch(requirement: Requirement) {
  <div class="must-prove">
    <label>
      <input
        type="checkbox"
        role="switch"
        aria-describedby="must-prove-hint"
        checked={logbook.marked.has(requirement.id)}
        on.change={if checked { logbook.mark(requirement) } else { logbook.unmark(requirement) }}
      />
      "Must prove"
    </label>
    <small id="must-prove-hint">
      "The plan takes any reruns that it needs first, on every build."
    </small>
  </div>
}

// It lists every mark, even one that has no effect on this plan.
pub view MarkedList() {
  live marked = logbook.records.requirements.filter(it => logbook.marked.has(it.id))

  if not @marked.is_empty() {
    <div class="row marked">
      <span class="muted">"Marked “Must prove”"</span>
      for requirement in @marked {
        <button
          class="small"
          aria-label="Remove the mark from {requirement.id}"
          on.click={logbook.unmark(requirement)}
        >
          "{requirement.id} {requirement.title}"
          <Icon name={icons.x}/>
        </button>
      }
    </div>
  }
}

pub view MissedMarks() {
  live blocked = planning.missed_marks.filter(it => not lacks_hours(it))
  live left_out = planning.missed_marks.filter(lacks_hours).map(it => it.requirement.id)

  if not @blocked.is_empty() {
    <div class="blocked alert warning" role="status">
      <p>
        "No number of hours would prove "
        if @blocked.size == 1 { "this marked requirement." } else { "these marked requirements." }
      </p>
      <ul>
        for it in @blocked key it.requirement.id {
          <li><b>{it.requirement.id}</b>": {wording.of_outlook(it.outlook)}"</li>
        }
      </ul>
    </div>
  }

  // The plan never overbooks the rig, so the board has to be told when that costs it a mark.
  if not @left_out.is_empty() {
    <p class="shortfall alert warning" role="status">
      if @blocked.is_empty() { "The marked " } else { "The other marked " }
      "requirements need {planning.hours_for_marks} h of reruns, but the rig has "
      "{logbook.hours_left} h left. This plan leaves out {wording.listed(@left_out)}."
    </p>
  }
}
