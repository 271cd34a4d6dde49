import ./kestrel
import ./samples { call, failure, fix, flight, mission_with, needing, pass }

fn words(cost: Cost) -> Text {
  lost = cost.loss.requirements.map(it => it.id).join(" ")
  "{lost} | {cost.loss.hours} h | {cost.unblocked.map(test => test.id()).join(" ")}"
}

fn on_kestrel(touched: [Text]) -> Text { words(of_build(kestrel.records, 12, touched)) }

expect on_kestrel([]) == " | 0 h | "
expect on_kestrel(["solar_array"]) == " | 0 h | T-16"
expect on_kestrel(["commands", "files"]) == "COM-02 COM-05 COM-06 PLD-03 PLD-05 | 10 h | "

expect on_kestrel(["gyros", "valves", "math", "math"])
  == "GNC-05 GNC-06 GNC-10 PRP-01 PRP-02 PRP-03 PWR-05 PLD-07 | 13 h | T-16"

// T-31 has failed too, but CHG-116 has already let it be rerun.
expect on_kestrel(["drill"]) == "PLD-01 | 6 h | "

test "the hours count a shared test once, and leave out one that wouldn't win anything back" {
  requirements = [
    needing([fix], id: "fix"),
    needing([fix, call], id: "both"),
    needing([flight, call], id: "bad"),
  ]
  mission = Mission {
    ..mission_with([pass(fix, 1), pass(call, 1), failure(flight, 1)]),
    requirements,
  }

  expect words(of_build(mission, 1, ["clock"])) == "fix both | 2 h | T-01"
  expect words(of_build(mission, 1, ["radio"])) == "both | 3 h | "
}
