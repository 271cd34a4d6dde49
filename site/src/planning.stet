// The plan for the requirements in view.
import ./forecast { Forecaster, Question }
import ./logbook
import ./review
import ./rig

// This is enough to run every test once.
pub const charted_hours = 120

live forecaster = Forecaster(Question {
  mission: logbook.records,
  build: review.build,
  focus: review.filter,
  set_aside: logbook.set_aside,
  marked: logbook.marked,
})

live shown = @forecaster.forecast(logbook.hours_left)

pub live proposal = @shown.proposal
pub live confidence_now = @shown.now
pub live confidence_after = @shown.after
pub live left_over = @shown.left_over
pub live missed_marks = @forecaster.missed_marks(logbook.hours_left)
pub live hours_for_marks = @forecaster.hours_for_marks()
pub live next_step = @forecaster.next_step(logbook.hours_left, rig.most_hours)

// The percent of confidence that the best plan reaches, for each number of hours from 0.
pub live payoff =
  List.filled_by(charted_hours + 1, hours => @forecaster.forecast(hours).after.percent())
