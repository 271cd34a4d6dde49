// The plan for the requirements in view.
import ./board { Confidence }
import ./kestrel
import ./logbook
import ./reruns { Planner, Prospect }
import ./review

pub live planner = Planner(review.in_view.map(verdict => {
  outlook = reruns.outlook(kestrel.records, verdict.requirement, review.build, logbook.set_aside)
  Prospect { requirement: verdict.requirement, outlook }
}))

pub live proposal = @planner.propose(logbook.hours_left)

pub live confidence_now = board.confidence(review.in_view)
pub live confidence_after = @confidence_now.plus(@proposal.points)

// The requirements that would still be unproven if every proposed rerun passed.
pub live left_over = @planner.prospects.filter(prospect => {
  prospect.outlook is not :proven and not prospect.is_restored_by(@proposal.tests)
})
