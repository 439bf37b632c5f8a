// Tries items against the set that a search has chosen, by the quickest way that each rule has.

part of rule

// The chosen set as one rule sees it, for one round of a search. `n` is the number of items.
internal type Selection {
  pub readonly rule: read Rule,
  pub readonly chosen: [Int],
  pub readonly n: ProofOnly<Size>,
  view: View,
}
  claim @rule.is_for(@n) and is_set(@chosen, @n) and @view.is_of(@rule, @chosen)

// The rule's kind, with whatever that kind works out ahead of the items that are tried.
type View = quotas(read Quotas) | nested(read NestedQuotas, Tally) | acyclic(read Forest) | custom

internal fn Rule.select(self, chosen: [Int], n: ProofOnly<Size>) -> Selection {
  proved require @is_for(n) and is_set(chosen, n)
  claim identical(result.rule, self) and result.chosen == chosen and result.n == n

  view: View = match @kind {
    :quotas(quotas) => :quotas(quotas)
    :nested(quotas) => :nested(quotas, quotas.tally(chosen))
    :acyclic(forest) => :acyclic(forest)
    :custom(_) => :custom
  }

  Selection { rule: self, chosen, n, view }
}

// Says whether an item can be added. The answer means nothing unless the chosen set is allowed.
internal fn Selection.has_room(self, item: Int) -> Bool {
  proved require is_set(@chosen + [item], @n)
  claim if @rule.permits(@chosen, @n) { result == @rule.permits(@chosen + [item], @n) } by {
    pigeonhole_in_range(@chosen + [item], each => each, 0, @n)
  }

  claim Rule.ask.calls.size <= 1

  match @view {
    :nested(quotas, tally) => quotas.has_room(tally, item, proof_only(@chosen))
    :quotas(_) | :acyclic(_) | :custom => @rule.allows_with(@chosen, item, @n)
  }
}

// For an item that can't be added, the items that it could replace. It's none for a custom rule,
// which can only be tested.
internal fn Selection.known_blockers(self, item: Int) -> List<Int>? {
  spec is_blocked = @rule.permits(@chosen, @n) and not @rule.permits(@chosen + [item], @n)
  proved require is_set(@chosen + [item], @n)
  claim if result is some(blockers) { is_subset(blockers, @chosen) }
  claim if result is some(blockers) and is_blocked { @rule.is_circuit(blockers, item, @n) } by {
    if result is some(blockers) { @rule.circuit_carries_over(@chosen, blockers, item, @n) }
  }

  match @view {
    :quotas(quotas) => quotas.blockers(@chosen, item)
    :nested(quotas, tally) => quotas.blockers(tally, item, proof_only(@chosen))
    :acyclic(forest) => forest.blockers(@chosen, item)
    :custom => none
  }
}

// The terms below are for claims, and are never compiled.

spec fn View.is_of(self, rule: Rule, chosen: [Int]) -> Bool {
  match self {
    :quotas(quotas) => rule.kind is :quotas(own) and identical(own, quotas)
    :nested(quotas, tally) =>
      rule.kind is :nested(own) and identical(own, quotas) and quotas.is_tally_of(tally, chosen)
    :acyclic(forest) => rule.kind is :acyclic(own) and identical(own, forest)
    :custom => rule.is_custom()
  }
}
