// Confirms a filling by the greedy algorithm. It shares no code with the search apart from the
// rules themselves, and asks those only whether a set is allowed.

import ./checks { Flaw, check_is_set, check_split, total_weight }
import ./filling {
  Filling, full_sets_add_up, is_around, is_best_of_size, is_bottleneck, is_full, rest_of,
  taking_stays_full,
}
import ./proofs/circuits { room_for }
import ./proofs/swaps { part_of, stand_in }
import ./requirements { can_be_met }
import ./rule { Rule, Side }
import ./sets { is_set, is_subset, same_items_same_sum }
import ./terms { are_matroids, weight_of }

part proofs/best_of_size

internal fn check(weights: [Int], first: Rule, second: Rule, required: [Int], answer: Filling)
    fails Flaw {
  spec is_promised =
    are_matroids(weights, first, second) and can_be_met(weights.size, first, second, required)
  proved require first.is_for(weights.size) and second.is_for(weights.size)
  proved require is_set(required, weights.size)
  claim if succeeds { answer.is_well_formed(weights, first, second, required) }
  claim if is_promised {
    succeeds == answer.is_certified(weights, first, second, required)
  }

  claim if succeeds and is_promised { answer.is_unbeaten(weights, first, second, required) } by {
    answer.certified_is_unbeaten(weights, first, second, required)
  }

  claim before Rule.ask(_, items, _) { is_set(items, weights.size) }
  claim Rule.ask.calls.size <= 3 * weights.size + 2

  n = weights.size
  check_is_set(answer.items, n)
  if required.first_where(item => not answer.items.has(item)) is some(item) {
    fail :missing_required(item)
  }

  if answer.weight != total_weight(weights, answer.items) { fail :wrong_total }
  check_split(weights, answer.first_weights, answer.second_weights)
  check_is_bottleneck_list(n, required, answer.bottleneck)
  if not first.ask(answer.items, proof_only(n)) { fail :not_allowed(:first) }
  if not second.ask(answer.items, proof_only(n)) { fail :not_allowed(:second) }
  check_bottleneck(n, first, second, required, answer.bottleneck, answer.items.size)
  check_is_best(first, :first, answer.first_weights, required, answer.items)
  check_is_best(second, :second, answer.second_weights, required, answer.items)
}

fn check_is_bottleneck_list(n: Size, required: [Int], bottleneck: [Int]) fails Flaw {
  proved require is_set(required, n)
  claim succeeds == is_set(required + bottleneck, n)

  var is_seen = marks(n, required)
  for at, item in bottleneck {
    invariant every other, is_in in is_seen { is_in == (required + bottleneck[..at]).has(other) }

    if not 0 <= item < n or is_seen[item] { fail :wrong_bottleneck_item(item) }
    is_seen[item] = true
  }
}

fn check_bottleneck(
  n: Size,
  first: Rule,
  second: Rule,
  required: [Int],
  bottleneck: [Int],
  size: Size,
) fails Flaw {
  spec is_promised =
    first.is_matroid(n) and second.is_matroid(n) and can_be_met(n, first, second, required)
  proved require first.is_for(n) and second.is_for(n) and is_set(required + bottleneck, n)
  claim if is_promised {
    succeeds == is_bottleneck(n, first, second, required, bottleneck, size)
  }

  claim Rule.ask.calls.size <= n

  others = all_but(n, required + bottleneck)
  proof pigeonhole_in_range(bottleneck + others, item => item, 0, n)
  inside = fill_from(first, required, bottleneck, proof_only(n))
  outside = fill_from(second, required, others, proof_only(n))
  proof if is_promised {
    full_sets_add_up(n, first, second, required, bottleneck, inside, outside, size)
  }

  // Both of those have the required items, which only count once.
  if inside.size + outside.size - required.size != size { fail :wrong_bottleneck }
}

// Adds each item of the pool that's still allowed. Under a matroid, no other choice adds more.
fn fill_from(rule: Rule, required: [Int], pool: [Int], n: ProofOnly<Size>) -> List<Int> {
  spec is_promised = rule.is_matroid(n) and rule.permits(required, n)
  proved require rule.is_for(n) and is_set(required + pool, n)
  claim if is_promised { is_full(rule, n, required, pool, result) }
  claim Rule.ask.calls.size <= pool.size

  var picks = copy required
  for at, item in pool {
    invariant is_set(picks, n) and is_subset(picks, required + pool[..at])
    invariant if is_promised { is_full(rule, n, required, pool[..at], picks) }

    prove item == (required + pool)[required.size + at]
    prove not required.has(item) and not pool[..at].has(item)
    if rule.allows_with(picks, item, n) {
      proof if is_promised { taking_stays_full(rule, n, required, pool, picks, at) }
      picks.push(item)
    }
  }

  picks
}

// Goes from the heaviest item to the lightest, and adds each one that's allowed to the required
// ones until there are enough. Chosen items go first in a tie, so under a matroid the set is best
// just if no other item gets in. That needs no totals, which could overflow.
fn check_is_best(rule: Rule, side: Side, parts: [i128], required: [Int], items: [Int]) fails Flaw {
  spec is_promised = rule.is_matroid(parts.size) and rule.permits(items, parts.size)
  proved require rule.is_for(parts.size) and is_set(required, parts.size)
  proved require is_set(items, parts.size) and is_subset(required, items)
  claim if is_promised { succeeds == is_best_of_size(rule, parts, required, items) }
  claim Rule.ask.calls.size <= parts.size

  is_chosen = marks(parts.size, items)
  var order = all_but(parts.size, required), picks = copy required
  order.sort_with((a, b) => (parts[a], is_chosen[a]) > (parts[b], is_chosen[b]))
  prove is_set(order, parts.size)
  prove is_greedy_order(parts, required, items, order)
  for at, item in order {
    invariant is_set(picks, parts.size) and are_picks(required, items, order[..at], picks)
    invariant if is_promised {
      every seen in order[..at] {
        items.has(seen) or is_kept_out(rule, parts, required, items, seen)
      }
    }

    prove not order[..at].has(item) and not required.has(item) and not picks.has(item)
    proof if is_promised and not is_chosen[item] {
      picks_are_ahead(rule, parts, required, items, order, at, picks)
    }

    if is_chosen[item] {
      picks.push(item)
    } else if picks.size < items.size and rule.allows_with(picks, item, proof_only(parts.size)) {
      proof if is_promised { getting_in_is_better(rule, parts, required, items, item) }
      fail :not_best(side)
    }
  }

  proof if is_promised { keeping_out_is_best(rule, parts, required, items) }
}

// Says of each of the `n` items whether it's one of these.
fn marks(n: Size, items: [Int]) -> List<Bool> {
  proved require every item in items { 0 <= item < n }
  claim result.size == n and every item, is_in in result { is_in == items.has(item) }

  var is_marked = List.filled(n, false)
  for item in items { is_marked[item] = true }
  is_marked
}

fn all_but(n: Size, items: [Int]) -> List<Int> {
  proved require every item in items { 0 <= item < n }
  claim result == rest_of(n, items) and is_set(result, n) and result.size <= n

  is_left_out = marks(n, items)
  List.filled_by(n, item => item).filter(item => not is_left_out[item])
}
