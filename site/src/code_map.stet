// A map of the modules, which shows how far a change spreads.
import ./cost
import ./kestrel
import ./layers { Spot }
import ./logbook
import ./modules
import ./review
import ./wording

const columns = layers.columns(kestrel.records.uses)
const row_count = columns.map(names => names.size).max() else 1
const spots = layers.spots(columns, row_count)

// These are percents of the map's size.
const box_width = 16.0
const column_step = (100.0 - box_width) / F64(columns.size - 1)
const row_step = 100.0 / F64(row_count)

live touched = review.filter.source?.modules() else []

// The touched modules, and all that depend on them.
live affected = spots.keys().filter(name => {
  modules.reach(kestrel.records.uses, [name]).any(used => @touched.has(used))
})

pub view CodeMap() {
  <p class="map-caption" role="status">{caption()}</p>
  <div class="scroller">
    <div class="map" class.has-source={not @touched.is_empty()}>
      <svg viewBox="0 0 100 100" preserveAspectRatio="none" aria-hidden="true">
        for user, used_names in kestrel.records.uses {
          for used in used_names {
            <path class.lit={@affected.has(used)} d={wire(spot_of(used), spot_of(user))}/>
          }
        }
      </svg>
      for name, spot in spots { <Module name={name} spot={spot}/> }
    </div>
  </div>
  <p class="note">
    "Changes spread from left to right, to each module that uses the one that changed. "
    "The number is the build in which a module last changed."
  </p>
}

view Module(name: Str, spot: Spot) {
  live last_changed = logbook.records.changes
    .filter(change => change.build <= review.build and change.touches.has(name))
    .map(change => change.build)
    .max()

  <button
    class="module plain"
    class.touched={@touched.has(name)}
    class.affected={@affected.has(name)}
    style.left="{left_of(spot)}%"
    style.top="{middle_of(spot)}%"
    style.width="{box_width}%"
    aria-label="Module {name}"
    aria-pressed={review.filter.source == some(:module(name))}
    on.click={review.toggle_source(:module(name))}
  >
    <span class="module-name">{name}</span>
    if @last_changed is some(build) { <small>"{build}"</small> }
  </button>
}

fn spot_of(name: Str) -> Spot { spots.get(name) else panic("every module has a spot") }

fn left_of(spot: Spot) -> F64 { F64(spot.column) * column_step }

fn middle_of(spot: Spot) -> F64 { (F64(spot.row) + 0.5) * row_step }

// A wire that skips a column runs between the rows, or it would seem to join the boxes on its way.
fn wire(from: Spot, to: Spot) -> Text {
  start = "M{left_of(from) + box_width} {middle_of(from)}"
  if to.column == from.column + 1 { return start + bend(middle_of(from), middle_of(to)) }
  lane = middle_of(from) + (if to.row > from.row { row_step } else { -row_step }) / 2.0
  level = "H{left_of(to) - column_step + box_width}"
  start + bend(middle_of(from), lane) + level + bend(lane, middle_of(to))
}

// A curve across the gap between two columns, from one height to another.
fn bend(from: F64, to: F64) -> Text {
  gap = column_step - box_width
  "c{gap / 2.0} 0 {gap / 2.0} {to - from} {gap} {to - from}"
}

fn caption() -> Text {
  match review.filter.source {
    none =>
      "Choose a change to see how far it spreads, or a module to see what changing it would cost."
    some(:change(change)) => {
      others =
        @affected.count(name => not @touched.has(name)).with_noun("other module", "other modules")
      "{change.id} touches {wording.listed(change.touches)}, and spreads to {others}."
    }
    some(:module(name)) => price_of(name)
  }
}

fn price_of(module: Str) -> Text {
  proven = review.in_subsystem.filter(it => it.status == :proven).map(it => it.requirement)
  loss = cost.of_changing(logbook.records, [module], proven)
  kind = if review.filter.subsystem is some(it) { "proven {it.label}" } else { "proven" }
  opening = "Changing {module} now would turn"
  if loss.requirements.is_empty() { return "{opening} no {kind} requirement stale." }
  lost = loss.requirements.size.with_noun("{kind} requirement", "{kind} requirements")
  "{opening} {lost} stale, and take {loss.hours} h of reruns to make good."
}
