import ./samples { call, change_to, fix, flight, mission_with, needing, pass }

const records =
  mission_with([pass(flight, 1), pass(fix, 2), pass(call, 1)], changes: [change_to("clock", 2)])

const verdicts: List<Verdict> = [
  Verdict { requirement: needing([call, flight], id: "both"), status: :stale },
  Verdict { requirement: needing([fix], id: "fix"), status: :proven },
  Verdict {
    requirement: Requirement { ..needing([call], id: "call"), subsystem: :comms },
    status: :proven,
  },
  Verdict { requirement: needing([], id: "bare"), status: :untested },
]

fn kept_by(focus: Focus) -> Text {
  focus.narrow(records, verdicts).map(it => it.requirement.id).join(" ")
}

fn touching(touches: List<Text>) -> Source { :change(Change { ..change_to("", 1), touches }) }

test "any one test, and any one of a change's modules, brings a requirement in" {
  expect kept_by(Focus { source: :module("clock") }) == "both fix"
  expect kept_by(Focus { source: :module("pilot") }) == "both"
  expect kept_by(Focus { source: touching(["unheard of", "radio"]) }) == "both call"
  expect kept_by(Focus { source: touching([]) }) == ""
}

test "a requirement has to pass both filters, and one with no tests rests on no code" {
  expect kept_by(Focus { subsystem: :guidance }) == "both fix bare"
  expect kept_by(Focus { subsystem: :guidance, source: :module("radio") }) == "both"
}

test "a change isn't blamed for a test that ran on its build" {
  expect impact(records, records.changes[0], verdicts, 2) == Impact { reached: 2, left_stale: 1 }
}
