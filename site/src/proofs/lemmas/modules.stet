// Why `reach` ends, and why it finds just the modules that a chain leads to.
part of modules

// How many of the links lead to a module that hasn't been found.
spec fn unfound(uses: Uses, found: [Text]) -> Int {
  uses.values().flat_map(names => names).count(name => not found.has(name))
}

spec fn has_reason(uses: Uses, roots: [Text], found: [Text], at: Int) -> Bool {
  require 0 <= at < found.size

  roots.has(found[at]) or any earlier in 0..at { is_link(uses, found[earlier], found[at]) }
}

// Whether `found` has the roots, and all that its own modules use.
spec fn is_closed(uses: Uses, roots: [Text], found: [Text]) -> Bool {
  (every root in roots { found.has(root) }) and every module in found {
    if uses.get(module) is some(names) {
      every used in names { found.has(used) }
    }
  }
}

proof fn has_just_what_is_beneath(uses: Uses, roots: [Text], found: [Text]) {
  require is_closed(uses, roots, found)
  require every at in 0..found.size { has_reason(uses, roots, found, at) }
  claim every module: Text { found.has(module) == is_beneath(uses, roots, module) }

  prove every at in 0..found.size { is_beneath(uses, roots, found[at]) } by {
    reasons_form_a_chain(uses, roots, found, at)
  }
}

// A module's chain is that of the earlier module that uses it, with one more link.
proof fn reasons_form_a_chain(uses: Uses, roots: [Text], found: [Text], at: Int) {
  require 0 <= at < found.size
  require every i in 0..found.size { has_reason(uses, roots, found, i) }
  claim is_beneath(uses, roots, found[at])
  decreases at

  if roots.has(found[at]) {
    end_of_chain_is_beneath(uses, roots, [found[at]])
    return
  }

  prove every earlier in 0..at {
    if is_link(uses, found[earlier], found[at]) { is_beneath(uses, roots, found[at]) }
  } by {
    reasons_form_a_chain(uses, roots, found, earlier)
    prove every chain: Chain {
      if leads_to(uses, roots, chain, found[earlier]) { is_beneath(uses, roots, found[at]) }
    } by {
      end_of_chain_is_beneath(uses, roots, chain.modules + [found[at]])
    }
  }
}
