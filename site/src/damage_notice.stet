// Tells the board what couldn't be read from the browser's storage, until they dismiss it.
import json { Json }
import ./logbook
import ./mission { Build }
import ./rig { Part, Result, Unread }
import ./wording

table explain(part: Part) -> Str {
  :results    => "A result is left out. If it was a failure, the statuses may look too good."
  :hours      => "The hours left have been reset, so enter them again."
  :set_aside  => "A test that was set aside may be proposed again."
  :notices    => "An earlier notice of damage is lost."
  :builds     => "An added build is left out, and so is every later one."
  :marks      => "A “Must prove” mark is left out, so the plan may pass over its requirement."
  :unknown    => "A part with an unknown name is left out. It may have held results, builds or marks."
  :everything => "Your builds, results, marks, hours and the tests that you set aside are all left out."
}

data Numbered is Json { number: Build }

// Names the build, the result or the test, if that much of it can be read.
fn describe(unread: Unread) -> Text {
  if unread.part == :builds and json.try_decode<Numbered>(unread.text) is some(build) {
    return "Build {build.number} is left out, since it or an earlier one is damaged."
  }

  if unread.part == :results and json.try_decode<Result>(unread.text) is some(result) {
    left_out = "“{wording.of_run(result.run)}” is left out, since"
    if rig.is_test(result.run.test) { return "{left_out} the build that it was for is gone." }
    return "{left_out} Kestrel has no such test. If it was a failure, the statuses may look too good."
  }

  if unread.part == :set_aside and json.try_decode<Int>(unread.text) is some(number) {
    return "The set-aside {mission.test_id(number)} is left out, since Kestrel has no such test. "
      + "The one that was meant may be proposed again."
  }

  explain(unread.part)
}

pub view DamageNotice() {
  if not logbook.unread.is_empty() {
    <div class="damage alert warning" role="alert">
      <div class="stack">
        <b>"Some of what this browser had saved can't be read."</b>
        <ul>
          for at, unread in logbook.unread key at {
            <li>
              <span>{describe(unread)}</span>
              <code tabindex="0">{unread.text}</code>
            </li>
          }
        </ul>
      </div>
      <button class="small" on.click={logbook.dismiss(logbook.unread)}>
        "Dismiss this notice"
      </button>
    </div>
  }
}
