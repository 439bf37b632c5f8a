// Confirms a solution by the greedy algorithm. It shares nothing with the search apart from the
// rules themselves, and asks those only whether a set is allowed.

import ./rule { Rule, Side, WrongItemCount }

// A set of items, with the certificate that no set which obeys both rules is heavier.
pub data Solution {
  // The numbers of the chosen items.
  items: List<Int>,
  // Their total weight, which may be too large for an Int.
  weight: i128,
  // For each item, chosen or not, these two add up to its weight. By `first_weights`, no set that
  // the first rule allows is heavier than `items`, and likewise for the second.
  first_weights: List<Int>,
  second_weights: List<Int>,
}

// Why the checker refused a solution.
pub type Flaw =
  | unknown_item(Int)
  | repeated_item(Int)
  | wrong_total
  | wrong_certificate_size
  | wrong_split(Int)
  | not_allowed(Side)
  | not_best(Side)

Flaw is Shown {
  fn text(self) -> Text {
    match self {
      :unknown_item(item) => "there is no item {item}"
      :repeated_item(item) => "item {item} is chosen twice"
      :wrong_total => "the total isn't the sum of the chosen items' weights"
      :wrong_certificate_size => "the certificate doesn't have two parts for each item"
      :wrong_split(item) => "the two parts of item {item} don't add up to its weight"
      :not_allowed(side) => "the {side.name} rule doesn't allow the chosen set"
      :not_best(side) =>
        "the {side.name} rule allows a set that's heavier by its part of the weights"
    }
  }
}

pub fn check(weights: [Int], first: Rule, second: Rule, solution: Solution)
    fails Flaw | WrongItemCount {
  first.check_item_count(:first, weights.size)
  second.check_item_count(:second, weights.size)
  check_is_set(solution.items, weights.size)
  if solution.weight != total_weight(weights, solution.items) { fail Flaw.wrong_total }
  check_split(weights, solution.first_weights, solution.second_weights)
  check_is_best(first, :first, solution.first_weights, solution.items)
  check_is_best(second, :second, solution.second_weights, solution.items)
}

fn check_is_set(items: [Int], item_count: Size) fails Flaw {
  var is_seen = List.filled(item_count, false)
  for item in items {
    if not 0 <= item < item_count { fail :unknown_item(item) }
    if is_seen[item] { fail :repeated_item(item) }
    is_seen[item] = true
  }
}

fn check_split(weights: [Int], first_weights: [Int], second_weights: [Int]) fails Flaw {
  if first_weights.size != weights.size or second_weights.size != weights.size {
    fail :wrong_certificate_size
  }

  for item, weight in weights {
    if i128(first_weights[item]) + second_weights[item] != weight { fail :wrong_split(item) }
  }
}

fn check_is_best(rule: Rule, side: Side, weights: [Int], items: [Int]) fails Flaw {
  if not rule.allows(items) { fail :not_allowed(side) }
  best = greedy(rule, weights)
  if total_weight(weights, best) > total_weight(weights, items) { fail :not_best(side) }
}

// Goes from the heaviest item to the lightest, and takes each one that adds weight and is allowed.
// Under a single matroid, no allowed set is heavier than the result.
fn greedy(rule: Rule, weights: [Int]) -> List<Int> {
  var order = List.filled_by(weights.size, item => item), picks = List<Int>()
  order.sort_with((a, b) => weights[a] > weights[b])
  for item in order {
    if weights[item] > 0 and rule.allows_with(picks, item) { picks.push(item) }
  }

  picks
}

pub fn total_weight(weights: [Int], items: [Int]) -> i128 {
  var total: i128 = 0
  for item in items { total += weights[item] }
  total
}
