// Tells the board what couldn't be read from the browser's storage, until they dismiss it.
import ./logbook
import ./rig { Part }

table explain(part: Part) -> Str {
  :results    => "A result is left out. If it was a failure, the statuses may look too good."
  :hours      => "The hours left have been reset, so enter them again."
  :set_aside  => "A test that was set aside may be proposed again."
  :notices    => "An earlier notice of damage is lost."
  :everything => "Your results, your hours and the tests that you set aside are all left out."
}

pub view DamageNotice() {
  if not logbook.unread.is_empty() {
    <div class="damage alert warning" role="alert">
      <div class="stack">
        <b>"Some of what this browser had saved can't be read."</b>
        <ul>
          for at, unread in logbook.unread key at {
            <li>
              <span>{explain(unread.part)}</span>
              <code tabindex="0">{unread.text}</code>
            </li>
          }
        </ul>
      </div>
      <button class="small" on.click={logbook.dismiss(logbook.unread)}>
        "Dismiss this notice"
      </button>
    </div>
  }
}
