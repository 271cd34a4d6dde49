// The plan for the requirements in view.
import ./board { Confidence }
import ./logbook
import ./reruns { Planner, Prospect }
import ./review

// This is enough to run every test once.
pub const charted_hours = 120

pub live planner = Planner(review.in_view.map(verdict => {
  outlook = reruns.outlook(logbook.records, verdict.requirement, review.build, logbook.set_aside)
  Prospect { requirement: verdict.requirement, outlook }
}))

pub live proposal = @planner.propose(logbook.hours_left)

pub live confidence_now = board.confidence(review.in_view)
pub live confidence_after = @confidence_now.plus(@proposal.points)

// The percent of confidence that the best plan reaches, for each number of hours from 0.
pub live payoff = List.filled_by(charted_hours + 1, hours => {
  @confidence_now.plus(@planner.propose(hours).points).percent()
})

// The fewest hours that would beat the proposal, and the percent that they'd reach.
pub live next_step = @payoff
  .find_where(percent => percent > @confidence_after.percent())
  .map(hours => (hours, @payoff[hours]))

// The requirements that would still be unproven if every proposed rerun passed.
pub live left_over = @planner.prospects.filter(prospect => {
  prospect.outlook is not :proven and not prospect.is_restored_by(@proposal.tests)
})
