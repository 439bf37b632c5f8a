// Confirms a solution by the greedy algorithm. It shares nothing with the search apart from the
// rules themselves, and asks those only whether a set is allowed.

import ./rule { Rule, Side, WrongItemCount }
import ./sets { is_set }

part proofs/greedy, proofs/split

// A set of items, with the certificate that no set which obeys both rules is heavier.
pub data Solution {
  // The numbers of the chosen items.
  items: List<Int>,
  // Their total weight, which may be too large for an Int.
  weight: i128,
  // For each item, chosen or not, these two add up to its weight. By `first_weights`, no set that
  // the first rule allows is heavier than `items`, and likewise for the second.
  first_weights: List<Int>,
  second_weights: List<Int>,
}

// Why a checker refused an answer. Only a Filling can have the last three.
pub type Flaw =
  | unknown_item(Int)
  | repeated_item(Int)
  | wrong_total
  | wrong_certificate_size
  | wrong_split(Int)
  | not_allowed(Side)
  | not_best(Side)
  | missing_required(Int)
  | wrong_bottleneck_item(Int)
  | wrong_bottleneck

Flaw is Shown {
  fn text(self) -> Text {
    match self {
      :unknown_item(item) => "there is no item {item}"
      :repeated_item(item) => "item {item} is chosen twice"
      :wrong_total => "the total isn't the sum of the chosen items' weights"
      :wrong_certificate_size => "the certificate doesn't have two parts for each item"
      :wrong_split(item) => "the two parts of item {item} don't add up to its weight"
      :not_allowed(side) => "the {side.name} rule doesn't allow the chosen set"
      :not_best(side) =>
        "the {side.name} rule allows a set that's heavier by its part of the weights"
      :missing_required(item) => "item {item} is required, but isn't chosen"
      :wrong_bottleneck_item(item) =>
        "item {item} of the bottleneck is unknown, repeated or required"
      :wrong_bottleneck => "the bottleneck doesn't add up to the number of chosen items"
    }
  }
}

pub fn check(weights: [Int], first: Rule, second: Rule, solution: Solution)
    fails Flaw | WrongItemCount {
  claim if succeeds { is_well_formed(weights, first, second, solution) }
  claim if are_matroids(weights, first, second) {
    succeeds == is_certified(weights, first, second, solution)
  }

  claim if succeeds and are_matroids(weights, first, second) {
    is_unbeaten(weights, first, second, solution.weight)
  } by {
    certified_is_unbeaten(weights, first, second, solution)
  }

  claim if is_set(solution.items, weights.size) and adds_up(weights, solution) {
    succeeds or fails WrongItemCount | Flaw.not_allowed(_) | Flaw.not_best(_)
  }

  claim Rule.ask.calls.size <= 2 * weights.size + 2

  first.check_item_count(:first, weights.size)
  second.check_item_count(:second, weights.size)
  check_is_set(solution.items, weights.size)
  if solution.weight != total_weight(weights, solution.items) { fail Flaw.wrong_total }
  check_split(weights, solution.first_weights, solution.second_weights)
  check_is_best(first, :first, solution.first_weights, solution.items)
  check_is_best(second, :second, solution.second_weights, solution.items)
}

pub fn check_is_set(items: [Int], item_count: Size) fails Flaw {
  claim succeeds == is_set(items, item_count)

  var is_seen = List.filled(item_count, false)
  for item in items {
    if not 0 <= item < item_count { fail :unknown_item(item) }
    if is_seen[item] { fail :repeated_item(item) }
    is_seen[item] = true
  }
}

fn check_split(weights: [Int], first_weights: [Int], second_weights: [Int]) fails Flaw {
  claim succeeds == is_split(weights, first_weights, second_weights)

  if first_weights.size != weights.size or second_weights.size != weights.size {
    fail :wrong_certificate_size
  }

  for item, weight in weights {
    if i128(first_weights[item]) + second_weights[item] != weight { fail :wrong_split(item) }
  }
}

fn check_is_best(rule: Rule, side: Side, weights: [Int], items: [Int]) fails Flaw {
  proved require rule.is_for(weights.size) and is_set(items, weights.size)
  claim if succeeds { rule.permits(items, weights.size) }
  claim if rule.is_matroid(weights.size) {
    succeeds == (rule.permits(items, weights.size) and is_best_under(rule, weights, items))
  }

  claim succeeds or fails :not_allowed(_) | :not_best(_)
  claim Rule.ask.calls.size <= weights.size + 1

  if not rule.ask(items, proof_only(weights.size)) { fail :not_allowed(side) }
  best = greedy(rule, weights)
  if total_weight(weights, best) > total_weight(weights, items) { fail :not_best(side) }
}

// Goes from the heaviest item to the lightest, and takes each one that adds weight and is allowed.
// Under a single matroid, no allowed set is heavier than the result.
fn greedy(rule: Rule, weights: [Int]) -> List<Int> {
  proved require rule.is_for(weights.size)
  claim is_set(result, weights.size)
  claim if rule.is_matroid(weights.size) {
    rule.permits(result, weights.size) and is_best_under(rule, weights, result)
  }

  claim Rule.ask.calls.size <= weights.size

  var order = List.filled_by(weights.size, item => item), picks = List<Int>()
  order.sort_with((a, b) => weights[a] > weights[b])
  prove is_set(order, weights.size)
  for at, item in order {
    invariant if rule.is_matroid(weights.size) { is_greedy(rule, weights, picks, order[..at]) }
    invariant every pick in picks { order[..at].has(pick) }
    invariant is_set(picks, weights.size)

    if weights[item] > 0 and rule.allows_with(picks, item, proof_only(weights.size)) {
      proof taking_stays_greedy(rule, weights, picks, order, at)
      picks.push(item)
    }
  }

  proof greedy_is_best(rule, weights, picks, order)
  picks
}

internal fn total_weight(weights: [Int], items: [Int]) -> i128 {
  proved require every item in items { 0 <= item < weights.size }
  claim result == weight_of(weights, items)

  var total: i128 = 0
  for item in items { total += weights[item] }
  total
}

// The terms below are for claims, and are never compiled.

pub spec fn weight_of(weights: [Int], items: [Int]) -> Int {
  items.sum(item => weights.get(item) else 0)
}

pub spec fn is_split(weights: [Int], first_weights: [Int], second_weights: [Int]) -> Bool {
  first_weights.size == weights.size
    and second_weights.size == weights.size
    and every item, weight in weights { first_weights[item] + second_weights[item] == weight }
}

// No set that the rule allows is heavier than these items.
pub spec fn is_best_under(rule: Rule, weights: [Int], items: [Int]) -> Bool {
  every other: List<Int> {
    if rule.permits(other, weights.size) { weight_of(weights, other) <= weight_of(weights, items) }
  }
}

pub spec fn are_matroids(weights: [Int], first: Rule, second: Rule) -> Bool {
  first.is_matroid(weights.size) and second.is_matroid(weights.size)
}

// The total is right, and each item's parts add up to its weight.
pub spec fn adds_up(weights: [Int], solution: Solution) -> Bool {
  solution.weight == weight_of(weights, solution.items)
    and is_split(weights, solution.first_weights, solution.second_weights)
}

// The set also obeys both rules.
pub spec fn is_well_formed(weights: [Int], first: Rule, second: Rule, solution: Solution) -> Bool {
  first.is_for(weights.size)
    and second.is_for(weights.size)
    and first.permits(solution.items, weights.size)
    and second.permits(solution.items, weights.size)
    and adds_up(weights, solution)
}

// The set is also best under each rule alone, by that rule's part of the weights.
pub spec fn is_certified(weights: [Int], first: Rule, second: Rule, solution: Solution) -> Bool {
  is_well_formed(weights, first, second, solution)
    and is_best_under(first, solution.first_weights, solution.items)
    and is_best_under(second, solution.second_weights, solution.items)
}

// No set that obeys both rules weighs more than this.
pub spec fn is_unbeaten(weights: [Int], first: Rule, second: Rule, weight: Int) -> Bool {
  every other: List<Int> {
    if first.permits(other, weights.size) and second.permits(other, weights.size) {
      weight_of(weights, other) <= weight
    }
  }
}
