// Confirms that a set is the heaviest of the largest, by the greedy algorithm. Like checker.stet,
// it shares nothing with the search apart from the rules themselves.

import ./checker {
  Flaw, are_matroids, check_is_set, is_split, parts_add_up, total_weight, weight_of,
}
import ./proofs/circuits { room_for }
import ./proofs/swaps { part_of, stand_in }
import ./requirements { can_be_met }
import ./rule { Rule, Side }
import ./sets { is_set, is_subset, same_items_same_sum }

part proofs/best_of_size, proofs/ranks

// A set of items, with the certificate that it can't be beaten: of the sets that have the required
// items and obey both rules, none is larger, and none as large is heavier.
pub data Filling {
  // The numbers of the chosen items, including the required ones.
  items: List<Int>,
  // Their total weight.
  weight: i128,
  // Some items that aren't required. Take the required items, the most of these that the first rule
  // lets you add to them, and the most of the others that the second does. That's the set's size.
  bottleneck: List<Int>,
  // For each item, these two add up to its weight. By `first_weights`, no set of the same size that
  // has the required items and obeys the first rule is heavier than `items`, and likewise for the
  // second. They may have to be too large for an Int.
  first_weights: List<i128>,
  second_weights: List<i128>,
}

internal fn check(weights: [Int], first: Rule, second: Rule, required: [Int], filling: Filling)
    fails Flaw {
  spec is_promised =
    are_matroids(weights, first, second) and can_be_met(weights.size, first, second, required)
  proved require first.is_for(weights.size) and second.is_for(weights.size)
  proved require is_set(required, weights.size)
  claim if succeeds { filling.is_well_formed(weights, first, second, required) }
  claim if is_promised {
    succeeds == filling.is_certified(weights, first, second, required)
  }

  claim if succeeds and is_promised { filling.is_unbeaten(weights, first, second, required) } by {
    filling.certified_is_unbeaten(weights, first, second, required)
  }

  claim before Rule.ask(_, items, _) { is_set(items, weights.size) }
  claim Rule.ask.calls.size <= 3 * weights.size + 2

  n = weights.size
  check_is_set(filling.items, n)
  if required.first_where(item => not filling.items.has(item)) is some(item) {
    fail :missing_required(item)
  }

  if filling.weight != total_weight(weights, filling.items) { fail :wrong_total }
  check_split(weights, filling.first_weights, filling.second_weights)
  check_is_bottleneck_list(n, required, filling.bottleneck)
  if not first.ask(filling.items, proof_only(n)) { fail :not_allowed(:first) }
  if not second.ask(filling.items, proof_only(n)) { fail :not_allowed(:second) }
  check_bottleneck(n, first, second, required, filling.bottleneck, filling.items.size)
  check_is_best(first, :first, filling.first_weights, required, filling.items)
  check_is_best(second, :second, filling.second_weights, required, filling.items)
}

fn check_split(weights: [Int], first_weights: [i128], second_weights: [i128]) fails Flaw {
  claim succeeds == is_split(weights, first_weights, second_weights)

  if first_weights.size != weights.size or second_weights.size != weights.size {
    fail :wrong_certificate_size
  }

  for item, weight in weights {
    sum = first_weights[item].checked_add(second_weights[item]) else fail :wrong_split(item)
    if sum != weight { fail :wrong_split(item) }
  }
}

fn check_is_bottleneck_list(n: Size, required: [Int], bottleneck: [Int]) fails Flaw {
  proved require is_set(required, n)
  claim succeeds == is_set(required + bottleneck, n)

  var is_seen = marks(n, required)
  for at, item in bottleneck {
    invariant every other, is_in in is_seen { is_in == (required + bottleneck[..at]).has(other) }

    if not 0 <= item < n or is_seen[item] { fail :wrong_bottleneck_item(item) }
    is_seen[item] = true
  }
}

fn check_bottleneck(
  n: Size,
  first: Rule,
  second: Rule,
  required: [Int],
  bottleneck: [Int],
  size: Size,
) fails Flaw {
  spec is_promised =
    first.is_matroid(n) and second.is_matroid(n) and can_be_met(n, first, second, required)
  proved require first.is_for(n) and second.is_for(n) and is_set(required + bottleneck, n)
  claim if is_promised {
    succeeds == is_bottleneck(n, first, second, required, bottleneck, size)
  }

  claim Rule.ask.calls.size <= n

  others = all_but(n, required + bottleneck)
  proof pigeonhole_in_range(bottleneck + others, item => item, 0, n)
  inside = fill_from(first, required, bottleneck, proof_only(n))
  outside = fill_from(second, required, others, proof_only(n))
  proof if is_promised {
    full_sets_add_up(n, first, second, required, bottleneck, inside, outside, size)
  }

  // Both of those have the required items, which only count once.
  if inside.size + outside.size - required.size != size { fail :wrong_bottleneck }
}

// Adds each item of the pool that's still allowed. Under a matroid, no other choice adds more.
fn fill_from(rule: Rule, required: [Int], pool: [Int], n: ProofOnly<Size>) -> List<Int> {
  spec is_promised = rule.is_matroid(n) and rule.permits(required, n)
  proved require rule.is_for(n) and is_set(required + pool, n)
  claim if is_promised { is_full(rule, n, required, pool, result) }
  claim Rule.ask.calls.size <= pool.size

  var picks = copy required
  for at, item in pool {
    invariant is_set(picks, n) and is_subset(picks, required + pool[..at])
    invariant if is_promised { is_full(rule, n, required, pool[..at], picks) }

    prove item == (required + pool)[required.size + at]
    prove not required.has(item) and not pool[..at].has(item)
    if rule.allows_with(picks, item, n) {
      proof if is_promised { taking_stays_full(rule, n, required, pool, picks, at) }
      picks.push(item)
    }
  }

  picks
}

// Goes from the heaviest item to the lightest, and adds each one that's allowed to the required
// ones until there are enough. Chosen items go first in a tie, so under a matroid the set is best
// just if no other item gets in. That needs no totals, which could overflow.
fn check_is_best(rule: Rule, side: Side, parts: [i128], required: [Int], items: [Int]) fails Flaw {
  spec is_promised = rule.is_matroid(parts.size) and rule.permits(items, parts.size)
  proved require rule.is_for(parts.size) and is_set(required, parts.size)
  proved require is_set(items, parts.size) and is_subset(required, items)
  claim if is_promised { succeeds == is_best_of_size(rule, parts, required, items) }
  claim Rule.ask.calls.size <= parts.size

  is_chosen = marks(parts.size, items)
  var order = all_but(parts.size, required), picks = copy required
  order.sort_with((a, b) => (parts[a], is_chosen[a]) > (parts[b], is_chosen[b]))
  prove is_set(order, parts.size)
  prove is_greedy_order(parts, required, items, order)
  for at, item in order {
    invariant is_set(picks, parts.size) and are_picks(required, items, order[..at], picks)
    invariant if is_promised {
      every seen in order[..at] {
        items.has(seen) or is_kept_out(rule, parts, required, items, seen)
      }
    }

    prove not order[..at].has(item) and not required.has(item) and not picks.has(item)
    proof if is_promised and not is_chosen[item] {
      picks_are_ahead(rule, parts, required, items, order, at, picks)
    }

    if is_chosen[item] {
      picks.push(item)
    } else if picks.size < items.size and rule.allows_with(picks, item, proof_only(parts.size)) {
      proof if is_promised { getting_in_is_better(rule, parts, required, items, item) }
      fail :not_best(side)
    }
  }

  proof if is_promised { keeping_out_is_best(rule, parts, required, items) }
}

// Says of each of the `n` items whether it's one of these.
fn marks(n: Size, items: [Int]) -> List<Bool> {
  proved require every item in items { 0 <= item < n }
  claim result.size == n and every item, is_in in result { is_in == items.has(item) }

  var is_marked = List.filled(n, false)
  for item in items { is_marked[item] = true }
  is_marked
}

fn all_but(n: Size, items: [Int]) -> List<Int> {
  proved require every item in items { 0 <= item < n }
  claim result == rest_of(n, items) and is_set(result, n) and result.size <= n

  is_left_out = marks(n, items)
  List.filled_by(n, item => item).filter(item => not is_left_out[item])
}

// The terms below are for claims, and are never compiled.

// The items are a set that obeys the rule, and has every required item.
pub spec fn is_around(rule: Rule, n: Int, required: [Int], items: [Int]) -> Bool {
  rule.permits(items, n) and is_subset(required, items)
}

// Its other items also all come from the pool.
pub spec fn is_drawn_from(rule: Rule, n: Int, required: [Int], pool: [Int], items: [Int]) -> Bool {
  is_around(rule, n, required, items)
    and every item in items { required.has(item) or pool.has(item) }
}

// The rule lets you add this many of the pool's items to the required ones, and no more.
spec fn is_most_addable(rule: Rule, n: Int, required: [Int], pool: [Int], count: Int) -> Bool {
  opaque

  size = required.size + count
  (any items: List<Int> {
    is_drawn_from(rule, n, required, pool, items) and items.size == size
  })
    and every items: List<Int> {
      if is_drawn_from(rule, n, required, pool, items) { items.size <= size }
    }
}

pub spec fn rest_of(n: Int, items: [Int]) -> List<Int> {
  opaque

  claim every item in result { 0 <= item < n and not items.has(item) }
  claim every item in 0..n { items.has(item) or result.has(item) }

  range_list(0, n).filter(item => not items.has(item))
}

// The bottleneck is a set of items that aren't required, and its three numbers add up to this size.
pub spec fn is_bottleneck(
  n: Int,
  first: Rule,
  second: Rule,
  required: [Int],
  bottleneck: [Int],
  size: Int,
) -> Bool {
  opaque

  claim if result { is_set(required + bottleneck, n) }

  others = rest_of(n, required + bottleneck)
  is_set(required + bottleneck, n) and any inside: Int {
    is_most_addable(first, n, required, bottleneck, inside)
      and is_most_addable(second, n, required, others, size - required.size - inside)
  }
}

// No set of the same size that has the required items and obeys the rule is heavier than these.
pub spec fn is_best_of_size(rule: Rule, parts: [Int], required: [Int], items: [Int]) -> Bool {
  opaque

  every other: List<Int> {
    if is_around(rule, parts.size, required, other) and other.size == items.size {
      weight_of(parts, other) <= weight_of(parts, items)
    }
  }
}

// The set has the required items and obeys both rules, and the total and the parts add up.
pub spec fn Filling.is_well_formed(
  self,
  weights: [Int],
  first: Rule,
  second: Rule,
  required: [Int],
) -> Bool {
  is_around(first, weights.size, required, @items)
    and is_around(second, weights.size, required, @items)
    and @weight == weight_of(weights, @items)
    and is_split(weights, @first_weights, @second_weights)
}

// Its bottleneck also adds up, and it's the best of its size under each rule by that rule's parts.
pub spec fn Filling.is_certified(
  self,
  weights: [Int],
  first: Rule,
  second: Rule,
  required: [Int],
) -> Bool {
  @is_well_formed(weights, first, second, required)
    and is_bottleneck(weights.size, first, second, required, @bottleneck, @items.size)
    and is_best_of_size(first, @first_weights, required, @items)
    and is_best_of_size(second, @second_weights, required, @items)
}

// No set that has the required items and obeys both rules is larger, and none as large is heavier.
pub spec fn Filling.is_unbeaten(
  self,
  weights: [Int],
  first: Rule,
  second: Rule,
  required: [Int],
) -> Bool {
  every other: List<Int> {
    if is_around(first, weights.size, required, other) and second.permits(other, weights.size) {
      other.size < @items.size
        or (other.size == @items.size and weight_of(weights, other) <= @weight)
    }
  }
}

// Every bottleneck that adds up has all of this one's items.
pub spec fn Filling.has_least_bottleneck(
  self,
  weights: [Int],
  first: Rule,
  second: Rule,
  required: [Int],
) -> Bool {
  every other: List<Int> {
    if is_bottleneck(weights.size, first, second, required, other, @items.size) {
      is_subset(@bottleneck, other)
    }
  }
}
