// The form that adds a build, and says first what that would cost.
import icons { Icon }
import locale
import page
import unicode
import widgets/combobox { MultiSelect, Option }
import widgets/dialog
import widgets/toasts
import ./builds { NewChange, last_number, longest_title, most_changes }
import ./cost_preview { CostPreview }
import ./kestrel
import ./logbook
import ./review
import ./rig { Order }

pub const no_room = "No more builds can be added, since {last_number} is the last."

const module_names = kestrel.records.uses.keys().sorted()

// `id` keeps a row's fields with it when an earlier row is removed. `search` is what has been
// typed in its field of modules, and not yet picked.
data Row {
  key id: Int,
  change: NewChange = NewChange { title: "", touches: [] },
  search: Text = "",
}

pub view BuildForm(on.close) {
  var stamp = page.uuid()
  var rows: List<Row> = [Row { id: 0 }]
  var rows_made = 1
  var shows_faults = false
  var refusal: Text? = none

  live changes = @rows.map(row => NewChange { ..row.change, title: unicode.trim(row.change.title) })
  live touched = builds.touched_by(@changes)
  live shown = rig.cost_of(logbook.added, logbook.results, @touched)

  fn add_row() {
    @rows.push(Row { id: @rows_made })
    @rows_made += 1
  }

  fn submit() {
    @refusal = none
    if @rows.filter_map(faulty_field).first() is some(field) {
      @shows_faults = true
      Window.focus(field)
      return
    }

    day = locale.local_date(Clock.now()) else panic("today has a date")
    if logbook.add_build(Order { stamp: @stamp, day, changes: @changes, shown: @shown }) {
      review.choose_build(logbook.latest)
      toasts.show("Build {logbook.latest} is added.", duration: 3s)
      on.close()
    } else if logbook.latest == last_number {
      @refusal = no_room
    } else {
      @refusal =
        "Nothing was added, since another tab has changed the cost. Check it, and try again."
    }
  }

  // A stray click outside mustn't throw away what was typed.
  <dialog.AlertDialog
    class="build-form"
    role="dialog"
    aria-label="Add a build"
    on.close={on.close()}
  >
    <form on.submit={submit()}>
      <h2>
        if logbook.latest < last_number { "Add build {logbook.latest + 1}" } else { {no_room} }
      </h2>
      <div class="entries" tabindex="-1">
        for at, row in @rows {
          // allow(old-index): `place` is only drawn, and never used to find a row.
          <ChangeFields
            row={edit @rows[at]}
            place={at + 1}
            shows_faults={@shows_faults}
            can_remove={@rows.size > 1}
            on.remove={@rows.retain(it => it.id != row.id)}
          />
        }
        if @rows.size < most_changes {
          <button type="button" class="small" on.click={add_row()}>
            <Icon name={icons.plus}/>"Add another change"
          </button>
        } else {
          <p class="note">"A build has at most {most_changes} changes."</p>
        }
      </div>
      <CostPreview shown={if @touched.is_empty() { none } else { @shown }}/>
      if @refusal is some(words) { <p class="alert danger" role="alert">{words}</p> }
      <footer>
        <button type="button" on.click={on.close()}>"Cancel"</button>
        <button class="primary">"Add the build"</button>
      </footer>
    </form>
  </dialog.AlertDialog>
}

view ChangeFields(edit row: Row, place: Int, shows_faults: Bool, can_remove: Bool, on.remove) {
  live title_fault = if shows_faults { @row.title_fault() } else { none }
  live modules_fault = if shows_faults { @row.modules_fault() } else { none }
  live wanted = @row.search.trim().lower_ascii().replace(" ", "_")

  <fieldset>
    <legend>"Change {place}"</legend>
    <label for="title-{@row.id}">"Title"</label>
    <input
      id="title-{@row.id}"
      aria-label="Title of change {place}"
      aria-invalid={@title_fault is not none}
      aria-describedby="title-fault-{@row.id}"
      autocomplete="off"
      autofocus
      value={edit @row.change.title}
    />
    if @title_fault is some(words) {
      <p class="fault" id="title-fault-{@row.id}" role="alert">{words}</p>
    }
    <label for="modules-{@row.id}">"Modules"</label>
    <MultiSelect
      id="modules-{@row.id}"
      aria-label="Modules of change {place}"
      aria-invalid={@modules_fault is not none}
      aria-describedby="modules-fault-{@row.id}"
      placeholder={if @row.change.touches.is_empty() { "Type or choose" } else { "" }}
      no_options="No other module has that name."
      chosen={@row.change.touches.map(option)}
      options={module_names.filter(name => name.contains(@wanted)).map(option)}
      on.search={@row.search = value}
      on.change={@row.change.touches = value.map(it => it.value)}
    />
    if @modules_fault is some(words) {
      <p class="fault" id="modules-fault-{@row.id}" role="alert">{words}</p>
    }
    if can_remove {
      <button
        type="button"
        class="small ghost icon remove"
        aria-label="Remove change {place}"
        on.click={on.remove()}
      >
        <Icon name={icons.trash_2}/>
      </button>
    }
  </fieldset>
}

fn option(module: Text) -> Option { Option { value: module, label: module } }

fn Row.title_fault(self) -> Text? {
  if @change.has_good_title() { return none }
  if @change.title_length() == 0 { return "Give the change a title." }
  "A title can have {longest_title} characters, and this has {@change.title_length()}."
}

// A name that's only typed looks chosen, and a build without it would leave too much proven.
fn Row.modules_fault(self) -> Text? {
  if not @search.is_blank() {
    return "Pick “{@search.trim()}” from the list, or delete it."
  }

  if @change.has_good_modules() { none } else { "Choose at least one module." }
}

// Returns the id of the row's first field that's wrong.
fn faulty_field(row: Row) -> Text? {
  if row.title_fault() is not none { return "title-{row.id}" }
  if row.modules_fault() is not none { return "modules-{row.id}" }
  none
}
