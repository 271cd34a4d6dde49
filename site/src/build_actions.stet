// The buttons that add a build and withdraw one.
import icons { Icon }
import ./build_form { BuildForm, no_room }
import ./builds { last_number }
import ./logbook

pub view BuildActions() {
  var is_adding = false

  <div class="build-actions" tabindex="-1">
    if logbook.latest < last_number {
      <button class="small" on.click={@is_adding = true}>
        <Icon name={icons.plus}/>"Add a build"
      </button>
    } else {
      <p class="note">{no_room}</p>
    }
  </div>
  if @is_adding { <BuildForm on.close={@is_adding = false}/> }
}
