// The buttons that add a build and withdraw one.
import icons { Icon }
import widgets/dialog
import widgets/toasts
import ./build_form { BuildForm, no_room }
import ./builds { BuildId, last_number }
import ./logbook

pub view BuildActions() {
  var is_adding = false

  <div class="build-actions" tabindex="-1">
    if logbook.latest < last_number {
      <button class="small" on.click={@is_adding = true}>
        <Icon name={icons.plus}/>"Add a build"
      </button>
    } else {
      <p class="note">{no_room}</p>
    }
    if logbook.added.last() is some(build) {
      <button class="small ghost" key={build.stamp} on.click={await withdraw(build.id())}>
        "Withdraw build {build.number}"
      </button>
    }
  </div>
  if @is_adding { <BuildForm on.close={@is_adding = false}/> }
}

// Another tab may record on the build, add a later one or withdraw it while the question is open.
fn withdraw(build: BuildId) {
  if logbook.results_on(build) > 0 { return refuse(build) }
  if not await dialog.confirm(
    "Withdraw build {build.number}?",
    detail: "This forgets the build and its changes, and frees their numbers.",
    accept: "Withdraw it",
    is_destructive: true,
  ) {
    return
  }

  if not logbook.withdraw(build) { return refuse(build) }
  toasts.show("Build {build.number} is withdrawn.", duration: 3s)
}

fn refuse(build: BuildId) {
  reason = if not logbook.has_build(build) {
    "Nothing was withdrawn, since the build {build.number} that you meant has gone already."
  } else if build.number < logbook.latest {
    "Build {build.number} can't be withdrawn, since it's no longer the latest."
  } else {
    count = logbook.results_on(build).with_noun("result", "results")
    "Build {build.number} can't be withdrawn. Take back its {count} first, under Reruns."
  }

  toasts.show(reason, kind: :error)
}
