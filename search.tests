import random
import ./heaviest_search { propose }
import ./tests/helpers { random_rule }
import ./tests/problems { Road, obeys }

// The proved limit counts calls of `Rule.ask`. This one would also see a test that went round it.
fn propose_within_limit(weights: [Int], first: Rule, second: Rule) {
  tested claim Rule.allows.calls.size <= (weights.size + 1).power(3)

  _ = propose(weights, first, second) catch NotAMatroid(_) { return }
}

test "the search makes at most (n + 1)^3 rule tests" (drawn: List<u8>, seed: u32) {
  var rng = random.new(seed)
  weights = drawn.first_items(6).map(Int)
  first = random_rule(edit rng)
  propose_within_limit(weights, first, random_rule(edit rng))
}

const link_count = 120

// Some link can always be added as it is, but a long chain of swaps would gain as much.
fn plan_road_of_equal_links(is_swapped: Bool) -> i128 {
  // With no swaps, each of n rounds tests at most n items under two rules, and each item's blockers
  // are found once, in at most 2n tests.
  tested claim Rule.ask.calls.size <= 4 * link_count.power(2)

  road = Road.new(link_count)
  var rules = [Rule.custom(obeys(_, road.crews)), Rule.custom(obeys(_, road.no_loops))]
  if is_swapped { rules.reverse() }
  propose(List.filled(link_count, 1), rules[0], rules[1]).weight
}

test "equal weights don't lead to needless swaps" {
  expect plan_road_of_equal_links(each(false, true)) == link_count / 2 + 1
}

test "the search takes weights that are too large for an Int" {
  most = i128.max_value()
  first = Rule.quotas([0, 0, 1, 2], _ => 1)
  second = Rule.quotas([0, 1, 0, 2], _ => 1)
  expect run([most, most - 1, most - 2, i128.min_value()], first, second, most).items == [1, 2]
}
