// Which software modules a test depends on. It depends on those that it exercises, on those that
// they use, and so on all the way down.
part proofs/lemmas/modules

// Each module's name, with the names of the modules that it uses. It may have cycles.
pub type Uses = Map<Text, List<Text>>

pub fn used_by(uses: Uses, module: Str) -> List<Text> { uses.get(module) else [] }

spec fn is_link(uses: Uses, user: Text, used: Text) -> Bool {
  uses.get(user) is some(names) and names.has(used)
}

// Whether `chain` starts at a root, and each module in it uses the next.
pub spec fn is_chain(uses: Uses, roots: [Text], chain: [Text]) -> Bool {
  chain.size > 0
    and roots.has(chain[0])
    and every at in 1..chain.size { is_link(uses, chain[at - 1], chain[at]) }
}

// `any` over this covers chains of every length, which `any` over a List wouldn't.
spec data Chain { modules: List<Text> }

spec fn leads_to(uses: Uses, roots: [Text], chain: Chain, module: Text) -> Bool {
  is_chain(uses, roots, chain.modules) and chain.modules[chain.modules.size - 1] == module
}

// Whether some chain leads from a root to the module. The other rules are put in these words, so
// they don't lean on the search below.
pub spec fn is_beneath(uses: Uses, roots: [Text], module: Text) -> Bool {
  opaque
  any chain: Chain { leads_to(uses, roots, chain, module) }
}

// Returns the roots and everything beneath them, nearest first.
pub fn reach(uses: Uses, roots: [Text]) -> List<Text> {
  claim terminates
  claim never panics
  claim every module: Text { result.has(module) == is_beneath(uses, roots, module) }

  // Nothing is missed.
  claim every root in roots { result.has(root) }
  claim every module in result {
    every used in used_by(uses, module) { result.has(used) }
  }

  // Nothing is there without a reason.
  claim every at in 0..result.size { has_reason(uses, roots, result, at) }

  var found = roots.list(), next = 0
  while next < found.size {
    decreases unfound(uses, found) + found.size - next

    for used in used_by(uses, found[next]) {
      if not found.has(used) { found.push(used) }
    }

    next += 1
  }

  proof has_just_what_is_beneath(uses, roots, found)
  found
}

// However long a chain is, the module at its end is beneath the roots.
pub proof fn end_of_chain_is_beneath(uses: Uses, roots: [Text], chain: [Text]) {
  require is_chain(uses, roots, chain)
  claim is_beneath(uses, roots, chain[chain.size - 1])
}

// Returns a shortest chain from a root to one of the targets, or none if there isn't one.
pub fn route(uses: Uses, roots: [Text], targets: [Text]) -> List<Text>? {
  claim terminates
  claim never panics
  claim (result is none) == not any target in targets { is_beneath(uses, roots, target) }
  claim if result is some(chain) {
    is_chain(uses, roots, chain) and targets.has(chain[chain.size - 1])
  }

  found = reach(uses, roots)
  var chain: List<Text> = [try found.first_where(module => targets.has(module))]
  while not roots.has(chain[0]) {
    invariant chain.size > 0 and found.has(chain[0]) and targets.has(chain[chain.size - 1])
    invariant every at in 1..chain.size { is_link(uses, chain[at - 1], chain[at]) }
    decreases found.find(chain[0]) else 0

    user = found.first_where(module => used_by(uses, module).has(chain[0]))
      else panic("a module that isn't a root was found through one that uses it")

    // The user was found earlier, so each step is nearer to a root.
    spec at = found.find(chain[0]) else 0
    prove has_reason(uses, roots, found, at)
    prove (found.find(user) else 0) < at
    chain.insert(0, user)
  }

  chain
}
