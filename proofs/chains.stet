// Why a whole chain of swaps can be made at once under one matroid, if it has no shortcut.

import ../exchange { blocks }
import ../fit { Fit }
import ../rule { Rule }
import ../sets { is_set, is_subset, same_items_same_sum }
import ../terms { weight_of }
import ./swaps { is_optimal, part_of, swap_is_allowed }

// Each item that the chain adds replaces the next, which blocks it and weighs the same. The last is
// free, and weighs nothing.
pub spec fn is_chain(
  rule: Rule,
  n: Size,
  parts: [Int],
  chosen: [Int],
  fits: [Fit],
  chain: [Int],
) -> Bool {
  chain.size > 0
    and is_set(chain, n)
    and rule.permits(chosen + [chain[chain.size - 1]], n)
    and part_of(parts, chain[chain.size - 1]) == 0
    and not chosen.has(chain[0])
    and (every at in 1..chain.size { chosen.has(chain[at]) != chosen.has(chain[at - 1]) })
    and every at in 0..chain.size - 1 {
      chosen.has(chain[at]) or is_swap(rule, n, parts, chosen, fits, chain, at)
    }
}

// Of the item's blockers, none is lighter than the next in the chain, and any later one is heavier.
pub spec fn is_swap(
  rule: Rule,
  n: Size,
  parts: [Int],
  chosen: [Int],
  fits: [Fit],
  chain: [Int],
  at: Int,
) -> Bool {
  0 <= at < chain.size - 1
    and blocks(fits, chain[at + 1], chain[at])
    and rule.is_circuit(fits[chain[at]].blockers(), chain[at], n)
    and fits[chain[at]].is_among(chosen)
    and part_of(parts, chain[at]) == part_of(parts, chain[at + 1])
    and every other, blocker in chain {
      not blocks(fits, blocker, chain[at])
        or part_of(parts, blocker) >= part_of(parts, chain[at]) + Int(other > at + 1)
    }
}

// The set has the chain's free item, and some of its swaps have been made.
spec fn is_partway(n: Size, chosen: [Int], chain: [Int], set: [Int]) -> Bool {
  chain.size > 0
    and is_set(set, n)
    and set.has(chain[chain.size - 1])
    and (every item in 0..n { chain.has(item) or set.has(item) == chosen.has(item) })
    and every at in 0..chain.size - 1 {
      chosen.has(chain[at]) or set.has(chain[at]) != set.has(chain[at + 1])
    }
}

spec fn is_made(chosen: [Int], chain: [Int], set: [Int], at: Int) -> Bool {
  0 <= at < chain.size - 1 and set.has(chain[at]) and not chosen.has(chain[at])
}

// Of the swaps before this position that have been made, the first of the heaviest.
spec fn heaviest_made(parts: [Int], chosen: [Int], chain: [Int], set: [Int], before: Int) -> Int? {
  opaque

  require 0 <= before <= chain.size
  decreases before
  claim if result is some(best) {
    best < before and is_made(chosen, chain, set, best) and every at in 0..before {
      not is_made(chosen, chain, set, at)
        or part_of(parts, chain[at]) + Int(at < best) <= part_of(parts, chain[best])
    }
  } else {
    every at in 0..before { not is_made(chosen, chain, set, at) }
  }

  if before == 0 { return none }
  last = before - 1
  earlier = heaviest_made(parts, chosen, chain, set, last)
  if not is_made(chosen, chain, set, last) { return earlier }
  best = earlier else return last
  if part_of(parts, chain[last]) > part_of(parts, chain[best]) { last } else { best }
}

// Any swap that drops one of this item's blockers is heavier, or as heavy and earlier.
proof fn heaviest_keeps_its_blockers(
  rule: Rule,
  n: Size,
  parts: [Int],
  chosen: [Int],
  fits: [Fit],
  chain: [Int],
  set: [Int],
  at: Int,
  blocker: Int,
) {
  require is_chain(rule, n, parts, chosen, fits, chain), is_partway(n, chosen, chain, set)
  require heaviest_made(parts, chosen, chain, set, chain.size) == at
  require blocks(fits, blocker, chain[at]), blocker != chain[at + 1]
  claim set.has(blocker)

  prove is_swap(rule, n, parts, chosen, fits, chain, at)

  if chain.find(blocker) is some(other) { prove other > 0 and not chosen.has(chain[other - 1]) }
}

proof fn undoing_is_partway(n: Size, chosen: [Int], chain: [Int], set: [Int], at: Int, place: Int) {
  require is_partway(n, chosen, chain, set), is_made(chosen, chain, set, at), is_set(chain, n)
  require 0 <= place < set.size, set[place] == chain[at]
  require every k in 1..chain.size { chosen.has(chain[k]) != chosen.has(chain[k - 1]) }
  claim is_partway(n, chosen, chain, set.without(place) + [chain[at + 1]])

  undone = set.without(place) + [chain[at + 1]]
  prove every item in 0..n {
    undone.has(item) == (item == chain[at + 1] or (item != chain[at] and set.has(item)))
  }
}

// The heaviest swap can be made last, since the others leave its blockers alone.
proof fn partway_is_allowed(
  rule: Rule,
  n: Size,
  parts: [Int],
  chosen: [Int],
  fits: [Fit],
  chain: [Int],
  set: [Int],
) {
  require rule.is_matroid(n), is_chain(rule, n, parts, chosen, fits, chain)
  require is_partway(n, chosen, chain, set)
  decreases set.count(item => not chosen.has(item))
  claim rule.permits(set, n) and weight_of(parts, set) == weight_of(parts, chosen)

  if heaviest_made(parts, chosen, chain, set, chain.size) is some(at) {
    item = chain[at]
    blockers = fits[item].blockers()
    prove is_swap(rule, n, parts, chosen, fits, chain, at)
    if set.find(item) is some(place) {
      undone = set.without(place) + [chain[at + 1]]
      undoing_is_partway(n, chosen, chain, set, at, place)
      partway_is_allowed(rule, n, parts, chosen, fits, chain, undone)
      prove every blocker in blockers { undone.has(blocker) } by {
        if blocker != chain[at + 1] {
          heaviest_keeps_its_blockers(rule, n, parts, chosen, fits, chain, set, at, blocker)
        }
      }

      swap_is_allowed(rule, n, undone, blockers, item, undone.size - 1)
      prove undone.without(undone.size - 1) == set.without(place)
      rule.shrink(n, set, set.without(place) + [item])
    }
  } else {
    start = chosen + [chain[chain.size - 1]]
    no_swap_is_the_start(n, chosen, chain, set)
    rule.shrink(n, set, start)
    same_items_same_sum(set, start, item => parts.get(item) else 0)
  }
}

proof fn no_swap_is_the_start(n: Size, chosen: [Int], chain: [Int], set: [Int]) {
  require is_partway(n, chosen, chain, set), is_set(chosen + [chain[chain.size - 1]], n)
  require every at in 0..chain.size { not is_made(chosen, chain, set, at) }
  require not chosen.has(chain[0])
  require every at in 1..chain.size { chosen.has(chain[at]) != chosen.has(chain[at - 1]) }
  claim is_subset(set, chosen + [chain[chain.size - 1]])
  claim is_subset(chosen + [chain[chain.size - 1]], set)

  prove every item in set { item == chain[chain.size - 1] or chosen.has(item) }
}

pub proof fn chain_stays_optimal(
  rule: Rule,
  n: Size,
  parts: [Int],
  chosen: [Int],
  fits: [Fit],
  chain: [Int],
  next: [Int],
) {
  require rule.is_matroid(n), is_optimal(rule, n, parts, chosen)
  require is_chain(rule, n, parts, chosen, fits, chain), is_set(next, n)
  require every item in 0..n { next.has(item) == (chosen.has(item) != chain.has(item)) }
  claim is_optimal(rule, n, parts, next)

  partway_is_allowed(rule, n, parts, chosen, fits, chain, next)
}
