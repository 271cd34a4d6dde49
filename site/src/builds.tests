import ./samples { added, touching }

fn is_taken(changes: List<NewChange>) -> Bool { added(13, changes).can_follow(12) }

fn titled(title: Str) -> NewChange { NewChange { title, touches: ["radio"] } }

test "a title has 1 to 80 characters once it's trimmed, however many bytes those take" {
  letter = each("x", "é", "🚀")
  for title in [letter, letter.repeat(80), " \u{a0}{letter.repeat(80)}\t"] {
    expect is_taken([titled(title)])
  }

  for title in ["", "   ", "\u{a0}\u{3000}", letter.repeat(81)] {
    expect not is_taken([titled("Fine"), titled(title)])
  }
}

test "each change touches a module, and only those on the map" {
  expect is_taken([touching(kestrel.records.uses.keys())])
  expect not is_taken([touching(["radio"]), touching(each([], ["radi0"], ["radio", "Radio"]))])
}

test "a build has one to ten changes" {
  count = each(0, 1, 10, 11)
  expect is_taken(List.filled(count, titled("Fix"))) == (count is 1 | 10)
}

test "a build has the next number, up to 40" {
  (number, previous) = (each(13, 14, 40, 41), each(12, 39, 40))
  expect added(number, [titled("Fix")]).can_follow(previous)
    == [(13, 12), (40, 39)].has((number, previous))
}

test "changes are numbered on from Kestrel's, in the order that they were entered" {
  records = with_builds(kestrel.records, [
    added(13, [titled("Z"), titled("A")]),
    added(14, [touching(["math", "clock"])]),
  ])
  expect records.changes
    == kestrel.records.changes + [
      Change { id: "CHG-121", title: "Z", build: 13, touches: ["radio"] },
      Change { id: "CHG-122", title: "A", build: 13, touches: ["radio"] },
      Change { id: "CHG-123", title: "Fix", build: 14, touches: ["math", "clock"] },
    ]
}
