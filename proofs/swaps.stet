// What it takes for a set to be the best under one matroid, and which swaps keep it so.

import ../fit { Fit }
import ../rule { Rule }
import ../sets { is_set, is_subset }
import ../terms { is_best_under, weight_of }
import ./circuits { room_for }

pub spec fn part_of(parts: [Int], item: Int) -> Int { parts.get(item) else 0 }

pub spec fn is_optimal(rule: Rule, n: Size, parts: [Int], items: [Int]) -> Bool {
  opaque
  parts.size == n and rule.permits(items, n) and is_best_under(rule, parts, items)
}

proof fn optimal_is_unbeaten(rule: Rule, n: Size, parts: [Int], items: [Int], other: [Int]) {
  require is_optimal(rule, n, parts, items), rule.permits(other, n)
  claim weight_of(parts, other) <= weight_of(parts, items)
}

// An item can replace any of its blockers.
pub proof fn swap_is_allowed(
  rule: Rule,
  n: Size,
  chosen: [Int],
  blockers: [Int],
  item: Int,
  at: Int,
) {
  require rule.is_matroid(n), rule.permits(chosen, n), rule.is_circuit(blockers, item, n)
  require is_subset(blockers, chosen), 0 <= at < chosen.size, blockers.has(chosen[at])
  claim rule.permits(chosen.without(at) + [item], n)

  if rule.permits(chosen + [item], n) { rule.shrink(n, blockers + [item], chosen + [item]) }
  if blockers.find(chosen[at]) is some(k) {
    room = room_for(rule, n, chosen, blockers.without(k), item)
    if room != at {
      rule.shrink(n, blockers + [item], chosen.without(room) + [item])
    }
  }
}

// No one item could join the chosen set, or replace one of its blockers, and make it heavier.
pub spec fn gains_nothing(parts: [Int], fit: Fit, item: Int) -> Bool {
  (fit is not :free or part_of(parts, item) <= 0)
    and every blocker in fit.blockers() { part_of(parts, item) <= part_of(parts, blocker) }
}

pub proof fn optimal_gains_nothing(
  rule: Rule,
  n: Size,
  parts: [Int],
  chosen: [Int],
  fit: Fit,
  item: Int,
) {
  require rule.is_matroid(n), is_optimal(rule, n, parts, chosen)
  require fit.is_true(rule, chosen, item, n), fit.is_among(chosen)
  claim gains_nothing(parts, fit, item)

  if fit is :blocked_by(blockers) {
    prove every blocker in blockers { part_of(parts, item) <= part_of(parts, blocker) } by {
      if chosen.find(blocker) is some(at) {
        swap_is_allowed(rule, n, chosen, blockers, item, at)
        optimal_is_unbeaten(rule, n, parts, chosen, chosen.without(at) + [item])
      }
    }
  }
}

pub proof fn optimal_has_nothing_negative(rule: Rule, n: Size, parts: [Int], chosen: [Int]) {
  require rule.is_matroid(n), is_optimal(rule, n, parts, chosen)
  claim every item in chosen { part_of(parts, item) >= 0 }

  prove every at, item in chosen { part_of(parts, item) >= 0 } by {
    rule.shrink(n, chosen.without(at), chosen)
  }
}

// Each item that's left out either has nothing to offer, or is blocked by ones that are as heavy.
pub spec fn is_locally_optimal(
  rule: Rule,
  n: Size,
  parts: [Int],
  chosen: [Int],
  fits: [Fit],
) -> Bool {
  parts.size == n and fits.size == n and rule.permits(chosen, n) and every item, fit in fits {
    if chosen.has(item) {
      parts[item] >= 0
    } else {
      parts[item] <= 0
        or (fit.is_true(rule, chosen, item, n)
          and fit.is_among(chosen)
          and gains_nothing(parts, fit, item))
    }
  }
}

// In any allowed set, one of an item's blockers can take its place. `grown` starts as the blockers,
// and takes items from that set until it's as large.
pub spec fn stand_in(
  rule: Rule,
  n: Size,
  blockers: [Int],
  other: [Int],
  at: Int,
  grown: [Int],
) -> Int {
  opaque

  require rule.is_matroid(n), rule.permits(other, n), 0 <= at < other.size
  require is_set(blockers + [other[at]], n), not rule.permits(blockers + [other[at]], n)
  require rule.permits(grown, n), is_subset(blockers, grown)
  require every item in grown { blockers.has(item) or other.has(item) }
  decreases max(other.size - grown.size, 0)
  claim blockers.has(result) and rule.permits(other.without(at) + [result], n)

  if grown.size < other.size {
    return stand_in(rule, n, blockers, other, at, grown + [rule.addable(n, grown, other)])
  }

  if grown.has(other[at]) { rule.shrink(n, blockers + [other[at]], grown) }
  rule.shrink(n, other.without(at), other)
  rule.addable(n, other.without(at), grown)
}

proof fn subset_is_lighter(parts: [Int], small: [Int], large: [Int]) {
  require small.all_distinct(item => item), is_subset(small, large)
  require every item in large { part_of(parts, item) >= 0 }
  decreases small.size
  claim weight_of(parts, small) <= weight_of(parts, large)

  if small.last() is some(last) {
    if large.find(last) is some(at) {
      subset_is_lighter(parts, small[..small.size - 1], large.without(at))
    }
  }
}

// The other set turns into a part of the chosen one an item at a time, and never gets lighter.
proof fn locally_optimal_outweighs(
  rule: Rule,
  n: Size,
  parts: [Int],
  chosen: [Int],
  fits: [Fit],
  other: [Int],
) {
  require rule.is_matroid(n),
    is_locally_optimal(rule, n, parts, chosen, fits),
    rule.permits(other, n)
  decreases other.count(item => not chosen.has(item))
  claim weight_of(parts, other) <= weight_of(parts, chosen)

  if other.find_where(item => not chosen.has(item)) is some(at) {
    item = other[at]
    if parts[item] <= 0 {
      rule.shrink(n, other.without(at), other)
      locally_optimal_outweighs(rule, n, parts, chosen, fits, other.without(at))
    } else {
      blockers = fits[item].blockers()
      prove rule.is_circuit(blockers, item, n) and is_subset(blockers, chosen)
      rule.shrink(n, blockers, chosen)
      blocker = stand_in(rule, n, blockers, other, at, blockers)
      prove chosen.has(blocker) and part_of(parts, item) <= part_of(parts, blocker)
      locally_optimal_outweighs(rule, n, parts, chosen, fits, other.without(at) + [blocker])
    }
  } else {
    subset_is_lighter(parts, other, chosen)
  }
}

pub proof fn locally_optimal_is_optimal(
  rule: Rule,
  n: Size,
  parts: [Int],
  chosen: [Int],
  fits: [Fit],
) {
  require rule.is_matroid(n), is_locally_optimal(rule, n, parts, chosen, fits)
  claim is_optimal(rule, n, parts, chosen)

  prove every other: List<Int> {
    if rule.permits(other, n) { weight_of(parts, other) <= weight_of(parts, chosen) }
  } by {
    locally_optimal_outweighs(rule, n, parts, chosen, fits, other)
  }
}
