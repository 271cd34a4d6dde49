// The bar of statuses, and the lengths of all the charts' bars.
import ./board { Tally }
import ./evidence { Status }

// The bar is full at `scale` requirements.
pub view StatusBar(tally: Tally, scale: Int) {
  <span class="status-bar" role="img" aria-label={tally.summary()}>
    for status in Status.all if tally.of(status) > 0 {
      <span
        class="fill"
        data-status={status.name}
        style.width="{percent_of(tally.of(status), scale)}%"
      ></span>
    }
  </span>
}

pub fn percent_of(part: Int, whole: Int) -> F64 {
  if whole == 0 { 0.0 } else { F64(part) * 100.0 / F64(whole) }
}
