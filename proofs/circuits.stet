// Facts about the circuits of any matroid.

import ../rule { Rule }
import ../sets { is_set, is_subset }

// An item that fits with a part of the chosen set, but not with all of it, can replace one of the
// rest. This is that one's position.
pub spec fn room_for(rule: Rule, n: Size, chosen: [Int], some_of: [Int], item: Int) -> Int {
  opaque

  require rule.is_matroid(n), rule.permits(chosen, n), rule.permits(some_of + [item], n)
  require is_subset(some_of, chosen), not chosen.has(item), not rule.permits(chosen + [item], n)
  decreases max(chosen.size - some_of.size, 0)
  claim 0 <= result < chosen.size and not some_of.has(chosen[result])
  claim rule.permits(chosen.without(result) + [item], n)

  if some_of.size + 1 < chosen.size {
    next = rule.addable(n, some_of + [item], chosen)
    rule.shrink(n, some_of + [next] + [item], some_of + [item] + [next])
    return room_for(rule, n, chosen, some_of + [next], item)
  }

  prove is_set(some_of, n) and is_set(chosen + [item], n)
  if is_subset(chosen, some_of) { rule.shrink(n, chosen + [item], some_of + [item]) }
  at = chosen.find_where(each => not some_of.has(each)) else 0
  prove is_subset(some_of, chosen.without(at))
  pigeonhole(some_of, each => each, chosen.without(at))
  rule.shrink(n, chosen.without(at) + [item], some_of + [item])
  at
}

// These are just the chosen items, up to a position, that the item could replace.
pub spec fn are_replaceable(
  rule: Rule,
  n: Size,
  chosen: [Int],
  item: Int,
  blockers: [Int],
  done: Int,
) -> Bool {
  every at, each in chosen {
    at >= done or blockers.has(each) == rule.permits(chosen.without(at) + [item], n)
  }
}

pub proof fn replaceable_are_a_circuit(
  rule: Rule,
  n: Size,
  chosen: [Int],
  item: Int,
  blockers: [Int],
) {
  require rule.is_matroid(n), rule.permits(chosen, n), not rule.permits(chosen + [item], n)
  require is_set(chosen + [item], n), is_set(blockers, n), is_subset(blockers, chosen)
  require are_replaceable(rule, n, chosen, item, blockers, chosen.size)
  claim rule.is_circuit(blockers, item, n)

  prove not chosen.has(item)

  if rule.permits(blockers + [item], n) {
    at = room_for(rule, n, chosen, blockers, item)
    prove blockers.has(chosen[at])
  }

  prove every k in 0..blockers.size { rule.permits(blockers.without(k) + [item], n) } by {
    prove chosen.has(blockers[k])
    if chosen.find(blockers[k]) is some(at) {
      rule.shrink(n, blockers.without(k) + [item], chosen.without(at) + [item])
    }
  }
}

// If dropping a whole range makes no room for the item, nor does dropping one of them.
pub proof fn range_has_no_blocker(
  rule: Rule,
  n: Size,
  chosen: [Int],
  item: Int,
  from: Int,
  to: Int,
) {
  require 0 <= from <= to <= chosen.size, is_set(chosen + [item], n)
  claim is_set(chosen[..from] + chosen[to..] + [item], n)
  claim if rule.is_matroid(n) and not rule.permits(chosen[..from] + chosen[to..] + [item], n) {
    every at in from..to { not rule.permits(chosen.without(at) + [item], n) }
  }
}
