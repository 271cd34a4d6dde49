// A chart of the confidence that each number of hours could buy, which the slider runs under.
import ./bars { percent_of }
import ./logbook
import ./planning { charted_hours }

// A browser has decided whether to scroll by the time that a finger has moved this many pixels.
const least_drag = 16.0

pub view Payoff() {
  live line = staircase(planning.payoff)
  live x = percent_of(min(logbook.hours_left, charted_hours), charted_hours)

  <div class="payoff">
    <div class="plot">
      <svg
        viewBox="0 0 {charted_hours} 100"
        preserveAspectRatio="none"
        role="img"
        aria-label="The confidence that each number of hours could buy"
      >
        <path class="grid" d="M0 0H{charted_hours}M0 50H{charted_hours}M0 100H{charted_hours}"/>
        <polygon points="0,100 {@line} {charted_hours},100"/>
        <polyline points={@line}/>
      </svg>
      <span
        class="marker"
        style.left="{@x}%"
        style.height="{planning.confidence_after.percent()}%"
      ></span>
      for percent in [0, 50, 100] { <small style.bottom="{percent}%">"{percent}%"</small> }
    </div>
    <Slider/>
    <div class="ticks" aria-hidden="true">
      for hours in 0..=charted_hours by 24 { <small>"{hours} h"</small> }
    </div>
  </div>
}

// The browser moves the knob to a finger as soon as it lands, though it may only be scrolling. So a
// finger counts only once it has dragged sideways.
view Slider() {
  var start = (0.0, 0.0)
  var may_be_scrolling = false

  fn follow(x: F64, y: F64) {
    across = (x - @start.0).abs()
    if across >= least_drag and across > (y - @start.1).abs() { @may_be_scrolling = false }
  }

  <input
    type="range"
    aria-label="Slide the hours left"
    min="0"
    max={charted_hours}
    value={logbook.hours_left}
    on.pointerdown={@start = (event.client_x, event.client_y)}
    on.touchstart={@may_be_scrolling = true}
    on.pointermove={follow(event.client_x, event.client_y)}
    on.touchend={@may_be_scrolling = false}
    on.touchcancel={@may_be_scrolling = false}
    on.input={if not @may_be_scrolling { logbook.set_hours(value) }}
  />
}

// Confidence stays level until there's time for a better plan, so the line rises in steps.
fn staircase(percents: [Int]) -> Text {
  var points = "0,{100 - percents[0]}"
  for hours in 1..percents.size {
    if percents[hours] == percents[hours - 1] { continue }
    points.add(" {hours},{100 - percents[hours - 1]} {hours},{100 - percents[hours]}")
  }

  "{points} {percents.size - 1},{100 - percents[percents.size - 1]}"
}

expect staircase([40, 40, 55, 55]) == "0,60 2,60 2,45 3,45"
