fn graph(links: [(Str, Str)]) -> Uses {
  var uses = Uses()
  for (user, used) in links { uses.get_or_insert(user, []).push(used) }
  uses
}

test "a module depends on what its modules use, and not on its users" {
  uses = graph([("pilot", "nav"), ("nav", "clock"), ("radio", "clock")])
  expect reach(uses, ["pilot"]) == ["pilot", "nav", "clock"]
  expect reach(uses, ["clock"]) == ["clock"]
  expect reach(uses, []).is_empty()
}

test "modules that use each other are each found once" {
  uses = graph([("a", "b"), ("b", "c"), ("c", "a")])
  expect reach(uses, ["b"]) == ["b", "c", "a"]
  expect route(uses, ["b"], ["a"]) == some(["b", "c", "a"])
}

test "a route takes the short way" {
  uses = graph([("pilot", "nav"), ("nav", "imu"), ("imu", "clock"), ("nav", "clock")])
  expect route(uses, ["pilot"], ["clock"]) == some(["pilot", "nav", "clock"])
  expect route(uses, ["pilot"], ["clock", "pilot"]) == some(["pilot"])
  expect route(uses, ["imu"], ["nav"]) is none
}

type Name = a | b | c | d | e

test "a route follows real links" (links: List<(Name, Name)>, from: Name, to: Name) {
  uses = graph(links.map(((user, used)) => (user.name, used.name)))
  found = route(uses, [from.name], [to.name])
  expect (found is not none) == reach(uses, [from.name]).has(to.name)
  if found is some(chain) {
    expect chain.first() == from.name and chain.last() == to.name
    for at in 1..chain.size { expect used_by(uses, chain[at - 1]).has(chain[at]) }
  }
}
