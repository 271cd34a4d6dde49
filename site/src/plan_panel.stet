// Asks how many hours are left on the rig, and says what they could restore.
import browser
import icons { Icon }
import widgets/toasts
import ./bars { percent_of }
import ./left_over { LeftOver }
import ./logbook
import ./must_prove { MarkedList, MissedMarks }
import ./payoff { Payoff }
import ./planning
import ./presses
import ./recorded { Recorded }
import ./reruns { Proposal }
import ./rerun_table { RerunTable }
import ./review
import ./rig

pub view PlanPanel() {
  <div class="plan stack" tabindex="-1">
    if review.filter.is_everything() {
      <p class="note">
        "These reruns "
        if not logbook.marked.is_empty() { "put the marked requirements first, and then " }
        "restore the most confidence in the hours left. "
        "A critical requirement counts 5, a major one 3 and a minor one 1."
      </p>
    } else {
      <p class="note filtered">
        "This plan is only for the filtered requirements, and ignores the rest."
      </p>
    }
    <div class="overview">
      <div class="hours"><HoursLeft/><Payoff/></div>
      <div class="stack"><Forecast proposal={planning.proposal}/></div>
    </div>
    <MissedMarks/>
    if not planning.proposal.tests.is_empty() { <RerunTable/> }
    <MarkedList/>
    <LeftOver/>
    <Recorded/>
  </div>
}

view HoursLeft() {
  <label class="hours-field">
    "Hours left on the rig"
    <input
      inputmode="numeric"
      value="{logbook.hours_left}"
      on.mount={presses.keep_focus_until_click(element)}
      on.change={enter_hours(value)}
    />
  </label>
  <p class="next-step">{describe_next_step()}</p>
}

fn describe_next_step() -> Text {
  step = planning.next_step else return "More hours wouldn't help."
  more = (step.proposal.hours - logbook.hours_left).with_noun("more hour", "more hours")
  percent = step.after.percent()
  if percent == planning.confidence_after.percent() { return "{more} would add less than 1%." }
  "{more} would reach {percent}%."
}

fn enter_hours(typed: Str) {
  if typed.trim().to_int() is some(number) and rig.Hours.of(number) is some(hours) {
    logbook.set_hours(hours)
  } else {
    toasts.show("Enter whole hours, from 0 to {rig.most_hours}.", kind: :error)
  }
}

view Forecast(proposal: Proposal) {
  <div class="confidence">
    <small>"Confidence now"</small>
    <b>"{planning.confidence_now.percent()}%"</b>
    if not proposal.tests.is_empty() {
      <Icon name={icons.arrow_right}/>
      <small>"If every rerun passes"</small>
      <b class="success">"{planning.confidence_after.percent()}%"</b>
    }
  </div>
  <p class="forecast" role="status">
    if proposal.tests.is_empty() { {why_nothing()} } else { {describe(proposal)} }
  </p>
  if not proposal.tests.is_empty() { <Bookings proposal={proposal}/> }
}

// The hours left as a bar, with a block for each rerun.
view Bookings(proposal: Proposal) {
  <div
    class="bookings"
    role="img"
    aria-label="{proposal.hours} of {logbook.hours_left} hours booked"
  >
    for test in proposal.tests.sorted_by(test => test.number) {
      <span
        style.width="{percent_of(test.hours, logbook.hours_left)}%"
        data-tip="{test.id()} {test.title}, {test.hours} h"
      >
        <span>{test.id()}</span>
      </span>
    }
  </div>
}

fn describe(proposal: Proposal) -> Text {
  reruns = proposal.tests.size.with_noun("rerun", "reruns")
  restored = proposal.restored.size.with_noun("requirement", "requirements")
  words = "{reruns} would prove {restored}, in {proposal.hours} of the {logbook.hours_left} h left."
  saved = proposal.hours_saved()
  if saved == 0 { words } else { "{words} Running shared tests once saves {saved} h." }
}

fn why_nothing() -> Text {
  if review.in_view.is_empty() { return "There are no requirements to plan for." }
  if planning.left_over.is_empty() {
    return "Everything here is proven, so nothing needs a rerun."
  }

  match reruns.quickest_gain(planning.left_over) {
    some(hours) =>
      "No requirement can be proven in {logbook.hours_left} h. The quickest takes {hours} h."
    none => "Reruns can't prove anything more. The reasons are below."
  }
}
