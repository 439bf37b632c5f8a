// What it means for a set to be the heaviest, and for weights to be split. It's only for claims.

import ./rule { Rule }

pub spec fn weight_of(weights: [Int], items: [Int]) -> Int {
  items.sum(item => weights.get(item) else 0)
}

pub spec fn is_split(weights: [Int], first_weights: [Int], second_weights: [Int]) -> Bool {
  first_weights.size == weights.size
    and second_weights.size == weights.size
    and every item, weight in weights { first_weights[item] + second_weights[item] == weight }
}

// No set that the rule allows is heavier than these items.
pub spec fn is_best_under(rule: Rule, weights: [Int], items: [Int]) -> Bool {
  every other: List<Int> {
    if rule.permits(other, weights.size) { weight_of(weights, other) <= weight_of(weights, items) }
  }
}

pub spec fn are_matroids(weights: [Int], first: Rule, second: Rule) -> Bool {
  first.is_matroid(weights.size) and second.is_matroid(weights.size)
}

// Every set that obeys both rules with fewer items is lighter than these.
pub spec fn outweighs_smaller_sets(
  weights: [Int],
  first: Rule,
  second: Rule,
  items: [Int],
) -> Bool {
  opaque

  every other: List<Int> {
    if first.permits(other, weights.size)
        and second.permits(other, weights.size)
        and other.size < items.size {
      weight_of(weights, other) < weight_of(weights, items)
    }
  }
}

pub proof fn parts_add_up(weights: [Int], first: [Int], second: [Int], items: [Int]) {
  require is_split(weights, first, second)
  claim weight_of(weights, items) == weight_of(first, items) + weight_of(second, items)
}
