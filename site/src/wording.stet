// Sentences that more than one part of the page uses.
import ./evidence { Evidence }
import ./mission { Run }

pub fn history_of(found: Evidence) -> Text {
  run = found.failure else found.last_run else return "Hasn't been run"
  result = if run.outcome == :passed { "Passed" } else { "Failed" }
  if found.missed.is_empty() { return "{result} on build {run.build}, with no change since" }
  "{result} on build {run.build}, before {found.missed.map(change => change.id).join(", ")}"
}

pub fn of_run(run: Run) -> Text {
  "{mission.test_id(run.test)} {run.outcome.name} on build {run.build}"
}

pub fn listed(names: [Text]) -> Text {
  if names.size <= 2 { return names.join(" and ") }
  "{names[..names.size - 1].join(", ")} and {names[names.size - 1]}"
}

expect listed(["math", "clock", "radio"]) == "math, clock and radio"
