// Sentences that more than one part of the page uses.
import ./evidence { Evidence }
import ./mission { Run }
import ./reruns { Outlook }

// A test can miss hundreds of changes, which would bury the plan. Its evidence sheet has them all.
const most_named = 5

pub fn history_of(found: Evidence) -> Text {
  run = found.failure else found.last_run else return "Hasn't been run"
  result = if run.outcome == :passed { "Passed" } else { "Failed" }
  if found.missed.is_empty() { return "{result} on build {run.build}, with no change since" }
  named = found.missed[..min(found.missed.size, most_named)].map(change => change.id)
  more = if found.missed.size > most_named {
    " and {found.missed.size - most_named} more"
  } else {
    ""
  }

  "{result} on build {run.build}, before {named.join(", ")}{more}"
}

pub fn of_run(run: Run) -> Text {
  "{mission.test_id(run.test)} {run.outcome.name} on build {run.build}"
}

pub fn of_outlook(outlook: Outlook) -> Text {
  match outlook {
    :proven => "Already proven"
    :restorable(_) => "More hours are needed"
    :has_no_tests => "No test has been written"
    :needs_fix(test) => "{test.id()} failed, and has no fix yet"
    :set_aside(test) => "{test.id()} is set aside"
  }
}

pub fn listed(names: [Text]) -> Text {
  if names.size <= 2 { return names.join(" and ") }
  "{names[..names.size - 1].join(", ")} and {names[names.size - 1]}"
}

expect listed(["math", "clock", "radio"]) == "math, clock and radio"
