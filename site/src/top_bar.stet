// The bar that stays in view, and says what the page is showing.
import icons { Icon }
import ./logbook
import ./review

pub view TopBar() {
  <header class="top-bar dark">
    <Icon name={icons.rocket}/>
    <h1>"Test Evidence Gone Stale"</h1>
    <p class="mission-name">"Kestrel lunar lander · release board"</p>
    <div class="chips">
      if review.filter.subsystem is some(subsystem) {
        <Chip label={subsystem.label} on.remove={review.toggle_subsystem(subsystem)}/>
      }
      if review.filter.source is some(source) {
        <Chip label={source.label()} on.remove={review.toggle_source(source)}/>
      }
    </div>
    <BuildPicker/>
  </header>
}

view Chip(label: Str, on.remove) {
  <button class="primary small" aria-label="Remove the filter {label}" on.click={on.remove()}>
    {label}
    <Icon name={icons.x}/>
  </button>
}

view BuildPicker() {
  <div class="build-picker">
    <button
      class="icon ghost"
      aria-label="Earlier build"
      disabled={review.build == 1}
      on.click={review.choose_build(review.build - 1)}
    >
      <Icon name={icons.chevron_left}/>
    </button>
    <select aria-label="Build" value={review.build} on.change={review.choose_build(value)}>
      for build in 1..=logbook.latest {
        <option value="{build}">"Build {build} · {logbook.day_of(build)}"</option>
      }
    </select>
    <button
      class="icon ghost"
      aria-label="Later build"
      disabled={review.build == logbook.latest}
      on.click={review.choose_build(review.build + 1)}
    >
      <Icon name={icons.chevron_right}/>
    </button>
  </div>
}
