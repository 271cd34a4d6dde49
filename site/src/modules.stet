// Which software modules a test depends on. It depends on those that it exercises, on those that
// they use, and so on all the way down.

// Each module's name, with the names of the modules that it uses. It may have cycles.
pub type Uses = Map<Text, List<Text>>

pub fn used_by(uses: Uses, module: Str) -> List<Text> { uses.get(module) else [] }

// Returns the roots and everything beneath them, nearest first.
pub fn reach(uses: Uses, roots: [Text]) -> List<Text> {
  // Nothing is missed.
  claim every root in roots { result.has(root) }
  claim every module in result {
    every used in used_by(uses, module) { result.has(used) }
  }

  // Nothing is there without a reason.
  claim every at in 0..result.size { has_reason(uses, roots, result, at) }

  var found = roots.list(), next = 0
  while next < found.size {
    for used in used_by(uses, found[next]) {
      if not found.has(used) { found.push(used) }
    }

    next += 1
  }

  found
}

spec fn has_reason(uses: Uses, roots: [Text], found: [Text], at: Int) -> Bool {
  require 0 <= at < found.size

  roots.has(found[at]) or any earlier in 0..at { used_by(uses, found[earlier]).has(found[at]) }
}

// Whether `chain` starts at a root, and each module in it uses the next.
pub spec fn is_chain(uses: Uses, roots: [Text], chain: [Text]) -> Bool {
  chain.size > 0
    and roots.has(chain[0])
    and every at in 1..chain.size { used_by(uses, chain[at - 1]).has(chain[at]) }
}

// However long a chain is, the module at its end is reached.
pub proof fn reaches_end_of_chain(uses: Uses, roots: [Text], chain: [Text]) {
  require is_chain(uses, roots, chain)
  claim reach(uses, roots).has(chain[chain.size - 1])

  if chain.size > 1 { reaches_end_of_chain(uses, roots, chain[..chain.size - 1]) }
}

// Returns a shortest chain from a root to one of the targets, or none if there isn't one.
pub fn route(uses: Uses, roots: [Text], targets: [Text]) -> List<Text>? {
  found = reach(uses, roots)
  var chain: List<Text> = [try found.first_where(module => targets.has(module))]
  while not roots.has(chain[0]) {
    user = found.first_where(module => used_by(uses, module).has(chain[0]))
      else panic("a module that isn't a root was found through one that uses it")
    chain.insert(0, user)
  }

  chain
}
