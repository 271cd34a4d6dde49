// What the build in the form would cost. It's none until a module is chosen.
import ./cost { Cost, Loss }
import ./logbook
import ./mission { Test }
import ./wording

pub view CostPreview(shown: Cost?) {
  <div class="cost" role="status">
    <h3>"What it would cost, against build {logbook.latest}"</h3>
    if shown is some(Cost { loss, unblocked }) {
      <p>{describe_loss(loss)}</p>
      if not loss.requirements.is_empty() {
        <ul>
          for requirement in loss.requirements { <li>{requirement.id}</li> }
        </ul>
      }
      <p>{describe_unblocked(unblocked)}</p>
    } else {
      <p class="muted">"Choose a module to see."</p>
    }
  </div>
}

fn describe_loss(loss: Loss) -> Text {
  if loss.requirements.is_empty() { return "Nothing would turn stale." }
  lost = loss.requirements.size.with_noun("proven requirement", "proven requirements")
  "{lost} would turn stale, and take {loss.hours} h of reruns to prove again:"
}

fn describe_unblocked(tests: [Test]) -> Text {
  if tests.is_empty() { return "It brings no fix that a failed test awaits." }
  "{wording.listed(tests.map(test => test.id()))} would no longer await a fix."
}
