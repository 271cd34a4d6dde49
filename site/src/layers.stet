// Lays the modules out in columns, so that each stands to the right of those that it uses.
import ./modules { Uses }

pub data Spot { column: Int, row: Int }

pub fn columns(uses: Uses) -> List<List<Text>> {
  var found = List<List<Text>>(), waiting = uses.keys()
  while not waiting.is_empty() {
    ready = waiting.filter(name => modules.used_by(uses, name).all(used => not waiting.has(used)))

    // If none is ready, the rest have a cycle among them, and share the last column.
    column = if ready.is_empty() { copy waiting } else { ready }
    waiting.retain(name => not column.has(name))
    found.push(column)
  }

  found
}

// Every column is spread over the same rows, which leaves clear lanes between the rows for wires.
pub fn spots(all_columns: [List<Text>], row_count: Int) -> Map<Text, Spot> {
  var found = Map<Text, Spot>()
  for column, names in all_columns {
    for at, name in names {
      found[name] = Spot { column, row: (2 * at + 1) * row_count / (2 * names.size) }
    }
  }

  found
}

expect spots([["a"], ["b", "c", "d"]], 3).values().map(spot => spot.row) == [1, 0, 1, 2]

test "a module is one column past the furthest that it uses, unless it's in a cycle" {
  var uses = Uses()
  uses["pilot"] = ["nav", "clock"]
  uses["nav"] = ["clock"]
  uses["clock"] = []
  expect columns(uses) == [["clock"], ["nav"], ["pilot"]]
  uses["nav"] = ["pilot"]
  expect columns(uses) == [["clock"], ["pilot", "nav"]]
}
