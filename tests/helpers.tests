// Helpers that several files of tests use.

import matroid { Rule, Solution }
import random
import ./models { subsets, weight_of }

pub fn one_each<Group: Key + Copy>(groups: [Group]) -> Rule { Rule.quotas(groups, _ => 1) }

// The heaviest set's items and their total, once the checker has confirmed them.
pub fn confirmed_heaviest(weights: [Int], first: Rule, second: Rule) -> (List<Int>, i128) {
  solution = matroid.heaviest(weights, first, second)
  matroid.check(weights, first, second, solution)
  (solution.items, solution.weight)
}

// The same for the fullest set, with its bottleneck.
pub fn confirmed_fullest(
  weights: [Int],
  first: Rule,
  second: Rule,
  required: [Int] = [],
) -> (List<Int>, i128, List<Int>) {
  answer = matroid.fullest(weights, first, second, required)
  matroid.check_fullest(weights, first, second, required, answer)
  (answer.items, answer.weight, answer.bottleneck)
}

// The items are an allowed set, in ascending order, and the total is right.
pub fn expect_allowed(weights: [Int], solution: Solution, allows: fn([Int]) -> Bool) {
  expect subsets(weights.size).has(solution.items)
  expect allows(solution.items)
  expect solution.weight == weight_of(weights, solution.items)
}

// Any rule at all on up to six items, so it's seldom a matroid. Each set has a bit, which is 1 if
// the set is allowed.
pub fn random_rule(edit rng: random.Rng) -> Rule {
  var allowed: u64 = 0
  refusal_odds = 2 + rng.below(6)
  for bit in 0..64 {
    if rng.below(refusal_odds) > 0 { allowed |= u64(1) << bit }
  }

  Rule.custom(has_bit(_, allowed))
}

fn has_bit(set: [Int], allowed: u64) -> Bool {
  expect set.all(item => set.count(other => other == item) == 1)
  (allowed >> set.sum(item => 1 << item)) & 1 == 1
}
