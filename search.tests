import random

// The proved limit counts calls of `Rule.ask`. This one would also see a test that went round it.
fn propose_within_limit(weights: [Int], first: Rule, second: Rule) {
  tested claim Rule.allows.calls.size <= (weights.size + 1).power(3)

  _ = propose(weights, first, second) catch NotAMatroid(_) { return }
}

// Any rule at all on up to six items. Each set has a bit in `refusals`.
fn is_unrefused(set: [Int], refusals: u64) -> Bool {
  (refusals >> set.sum(item => 1 << item)) & 1 == 0
}

fn random_rule(edit rng: random.Rng) -> Rule {
  var refusals: u64 = 0
  for bit in 1..64 {
    if rng.below(4) == 0 { refusals |= u64(1) << bit }
  }

  Rule.custom(is_unrefused(_, refusals))
}

test "the search makes at most (n + 1)^3 rule tests" (drawn: List<u8>, seed: u32) {
  var rng = random.new(seed)
  weights = drawn.first_items(6).map(Int)
  first = random_rule(edit rng)
  propose_within_limit(weights, first, random_rule(edit rng))
}

fn obeys(items: [Int], rule: Rule) -> Bool { rule.allows(items) }

// With no swaps, each of n rounds tests at most n items under two rules, and each item's blockers
// are found once, in at most 2n tests.
fn propose_without_swaps(weights: [Int], first: Rule, second: Rule) -> i128 {
  tested claim Rule.ask.calls.size <= 4 * weights.size.power(2)

  propose(weights, Rule.custom(obeys(_, first)), Rule.custom(obeys(_, second))).weight
}

// Each site along a road can be linked to the next or to a hub, and each crew can lay one of two
// links. Some link can always be added as it is, but a long chain of swaps would gain as much.
test "equal weights don't lead to needless swaps" {
  n = 120
  links = List.filled_by(n, item => (item / 2, if item % 2 == 0 { item / 2 + 1 } else { n }))
  var rules = [Rule.quotas(List.filled_by(n, item => (item + 1) / 2), _ => 1), Rule.acyclic(links)]
  if each(false, true) { rules.reverse() }
  expect propose_without_swaps(List.filled(n, 1), rules[0], rules[1]) == n / 2 + 1
}
