import random

// The proved limit counts calls of `Rule.ask`. This one would also see a test that went round it.
fn propose_within_limit(weights: [Int], first: Rule, second: Rule) {
  tested claim Rule.allows.calls.size <= (weights.size + 1).power(3)

  _ = propose(weights, first, second) catch NotAMatroid(_) { return }
}

// Any rule at all on up to six items. Each set has a bit in `refusals`.
fn is_unrefused(set: [Int], refusals: u64) -> Bool {
  (refusals >> set.sum(item => 1 << item)) & 1 == 0
}

fn random_rule(edit rng: random.Rng) -> Rule {
  var refusals: u64 = 0
  for bit in 1..64 {
    if rng.below(4) == 0 { refusals |= u64(1) << bit }
  }

  Rule.custom(is_unrefused(_, refusals))
}

test "the search makes at most (n + 1)^3 rule tests" (drawn: List<u8>, seed: u32) {
  var rng = random.new(seed)
  weights = drawn.first_items(6).map(Int)
  first = random_rule(edit rng)
  propose_within_limit(weights, first, random_rule(edit rng))
}

fn obeys(items: [Int], rule: Rule) -> Bool { rule.allows(items) }

const link_count = 120

// Each site along a road can be linked to the next or to a hub, and each crew can lay one of two
// links. Some link can always be added as it is, but a long chain of swaps would gain as much.
fn plan_road_of_equal_links(is_swapped: Bool) -> i128 {
  // With no swaps, each of n rounds tests at most n items under two rules, and each item's blockers
  // are found once, in at most 2n tests.
  tested claim Rule.ask.calls.size <= 4 * link_count.power(2)

  n = link_count
  links = List.filled_by(n, item => (item / 2, if item % 2 == 0 { item / 2 + 1 } else { n }))
  var rules = [Rule.quotas(List.filled_by(n, item => (item + 1) / 2), _ => 1), Rule.acyclic(links)]
  if is_swapped { rules.reverse() }
  first = Rule.custom(obeys(_, rules[0]))
  propose(List.filled(n, 1), first, Rule.custom(obeys(_, rules[1]))).weight
}

test "equal weights don't lead to needless swaps" {
  expect plan_road_of_equal_links(each(false, true)) == link_count / 2 + 1
}

test "the search takes weights that are too large for an Int" {
  most = i128.max_value()
  first = Rule.quotas([0, 0, 1, 2], _ => 1)
  second = Rule.quotas([0, 1, 0, 2], _ => 1)
  expect run([most, most - 1, most - 2, i128.min_value()], most, first, second).items == [1, 2]
}
