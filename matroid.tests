// The checkers' limits on rule tests. The proved limits count calls of `Rule.ask`, and these would
// also see a test that went round it.

fn check_within_limit(weights: [Int], rule: Rule, solution: Solution) {
  tested claim Rule.allows.calls.size <= 2 * weights.size + 2

  check(weights, rule, rule, solution)
}

// Every part is positive, so the checker has to ask about each item under each rule.
test "check makes at most 2n + 2 rule tests" {
  n = each(0, 1, 2, 30)
  ones = List.filled(n, 1)
  items = List.filled_by(n, item => item)
  solution = Solution { items, weight: 2 * n, first_weights: ones, second_weights: ones }
  check_within_limit(List.filled(n, 2), Rule.quotas(items, _ => 1), solution)
}

fn check_fullest_within_limit(weights: [Int], first: Rule, second: Rule, answer: Filling) {
  tested claim Rule.allows.calls.size <= 3 * weights.size + 4

  check_fullest(weights, first, second, [0], answer)
}

// Item 0 keeps out all but the last and lightest, so the checker asks about the rest three times.
test "check_fullest makes at most 3n + 4 rule tests" {
  n = each(1, 2, 30)
  weights = List.filled_by(n, item => -item)
  one_each = Rule.quotas(List.filled_by(n, item => item == n - 1), _ => 1)
  check_fullest_within_limit(weights, one_each, one_each, fullest(weights, one_each, one_each, [0]))
}
