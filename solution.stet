// What `heaviest` returns, and what makes it true.

import ./rule { Rule }
import ./terms { is_best_under, is_split, parts_add_up, weight_of }

part proofs/split

// A set of items, with the certificate that no set which obeys both rules is heavier.
pub data Solution {
  // The numbers of the chosen items.
  items: List<Int>,
  // Their total weight, which may be too large for an Int.
  weight: i128,
  // For each item, chosen or not, these two add up to its weight. By `first_weights`, no set that
  // the first rule allows is heavier than `items`, and likewise for the second.
  first_weights: List<Int>,
  second_weights: List<Int>,
}

// The terms below are for claims, and are never compiled.

// The total is right, and each item's parts add up to its weight.
pub spec fn adds_up(weights: [Int], solution: Solution) -> Bool {
  solution.weight == weight_of(weights, solution.items)
    and is_split(weights, solution.first_weights, solution.second_weights)
}

// The set also obeys both rules.
pub spec fn is_well_formed(weights: [Int], first: Rule, second: Rule, solution: Solution) -> Bool {
  first.is_for(weights.size)
    and second.is_for(weights.size)
    and first.permits(solution.items, weights.size)
    and second.permits(solution.items, weights.size)
    and adds_up(weights, solution)
}

// The set is also best under each rule alone, by that rule's part of the weights.
pub spec fn is_certified(weights: [Int], first: Rule, second: Rule, solution: Solution) -> Bool {
  is_well_formed(weights, first, second, solution)
    and is_best_under(first, solution.first_weights, solution.items)
    and is_best_under(second, solution.second_weights, solution.items)
}

// No set that obeys both rules weighs more than this.
pub spec fn is_unbeaten(weights: [Int], first: Rule, second: Rule, weight: Int) -> Bool {
  every other: List<Int> {
    if first.permits(other, weights.size) and second.permits(other, weights.size) {
      weight_of(weights, other) <= weight
    }
  }
}
