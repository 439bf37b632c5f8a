// Confirms that a set is the heaviest of the largest, by the greedy algorithm. Like checker.stet,
// it shares nothing with the search apart from the rules themselves.

import ./checker { Flaw, check_is_set, total_weight }
import ./rule { Rule, Side }

// A set of items, with the certificate that it can't be beaten: of the sets that have the required
// items and obey both rules, none is larger, and none as large is heavier.
pub data Filling {
  // The numbers of the chosen items, including the required ones.
  items: List<Int>,
  // Their total weight.
  weight: i128,
  // Some items that aren't required. Take the required items, the most of these that the first rule
  // lets you add to them, and the most of the others that the second does. That's the set's size.
  bottleneck: List<Int>,
  // For each item, these two add up to its weight. By `first_weights`, no set of the same size that
  // has the required items and obeys the first rule is heavier than `items`, and likewise for the
  // second. They may have to be too large for an Int.
  first_weights: List<i128>,
  second_weights: List<i128>,
}

pub fn check(weights: [Int], first: Rule, second: Rule, required: [Int], filling: Filling)
    fails Flaw {
  n = weights.size
  check_is_set(filling.items, n)
  if required.first_where(item => not filling.items.has(item)) is some(item) {
    fail :missing_required(item)
  }

  if filling.weight != total_weight(weights, filling.items) { fail :wrong_total }
  check_split(weights, filling.first_weights, filling.second_weights)
  check_is_bottleneck_list(n, required, filling.bottleneck)
  if not first.ask(filling.items, proof_only(n)) { fail :not_allowed(:first) }
  if not second.ask(filling.items, proof_only(n)) { fail :not_allowed(:second) }
  check_bottleneck(n, first, second, required, filling.bottleneck, filling.items.size)
  check_is_best(first, :first, filling.first_weights, required, filling.items)
  check_is_best(second, :second, filling.second_weights, required, filling.items)
}

fn check_split(weights: [Int], first_weights: [i128], second_weights: [i128]) fails Flaw {
  if first_weights.size != weights.size or second_weights.size != weights.size {
    fail :wrong_certificate_size
  }

  for item, weight in weights {
    sum = first_weights[item].checked_add(second_weights[item]) else fail :wrong_split(item)
    if sum != weight { fail :wrong_split(item) }
  }
}

fn check_is_bottleneck_list(n: Size, required: [Int], bottleneck: [Int]) fails Flaw {
  var is_seen = marks(n, required)
  for item in bottleneck {
    if not 0 <= item < n or is_seen[item] { fail :wrong_bottleneck_item(item) }
    is_seen[item] = true
  }
}

fn check_bottleneck(
  n: Size,
  first: Rule,
  second: Rule,
  required: [Int],
  bottleneck: [Int],
  size: Size,
) fails Flaw {
  inside = most_addable(first, required, bottleneck, proof_only(n))
  outside = most_addable(second, required, all_but(n, required + bottleneck), proof_only(n))
  if required.size + inside + outside != size { fail :wrong_bottleneck }
}

// Takes each item of the pool that's still allowed. Under a matroid, no other choice takes more.
fn most_addable(rule: Rule, required: [Int], pool: [Int], n: ProofOnly<Size>) -> Size {
  var picks = copy required
  for item in pool {
    if rule.allows_with(picks, item, n) { picks.push(item) }
  }

  picks.size - required.size
}

// Goes from the heaviest item to the lightest, and adds each one that's allowed to the required
// ones until there are enough. Chosen items go first in a tie, so under a matroid the set is best
// just if no other item gets in. That needs no totals, which could overflow.
fn check_is_best(rule: Rule, side: Side, parts: [i128], required: [Int], items: [Int]) fails Flaw {
  is_chosen = marks(parts.size, items)
  var order = all_but(parts.size, required), picks = copy required
  order.sort_with((a, b) => (parts[a], is_chosen[a]) > (parts[b], is_chosen[b]))
  for item in order {
    if is_chosen[item] {
      picks.push(item)
    } else if picks.size < items.size and rule.allows_with(picks, item, proof_only(parts.size)) {
      fail :not_best(side)
    }
  }
}

// Says of each of the `n` items whether it's one of these.
fn marks(n: Size, items: [Int]) -> List<Bool> {
  var is_marked = List.filled(n, false)
  for item in items { is_marked[item] = true }
  is_marked
}

fn all_but(n: Size, items: [Int]) -> List<Int> {
  is_left_out = marks(n, items)
  List.filled_by(n, item => item).filter(item => not is_left_out[item])
}
