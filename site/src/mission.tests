import ./samples { call, fix, flight, needing }

test "records may retitle a test, and share it" {
  retitled = Test { ..fix, title: "Where are we?" }
  expect agree_on_tests([flight, fix], [needing([flight, fix]), needing([retitled]), needing([])])
}

test "records may not contradict, repeat or leave out a test" {
  expect not agree_on_tests([flight, Test { ..fix, number: flight.number }], [])
  expect not agree_on_tests([flight, fix], [needing([Test { ..fix, hours: 5 }])])
  expect not agree_on_tests([flight, fix], [needing([Test { ..fix, exercises: ["radio"] }])])
  expect not agree_on_tests([flight, fix], [needing([fix, flight, fix])])
  expect not agree_on_tests([flight, fix], [needing([fix]), needing([call])])
}
