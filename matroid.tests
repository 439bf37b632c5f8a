// The proved limit counts calls of `Rule.ask`. This one would also see a test that went round it.
fn check_fullest_within_limit(weights: [Int], first: Rule, second: Rule, answer: Filling) {
  tested claim Rule.allows.calls.size <= 3 * weights.size + 4

  check_fullest(weights, first, second, [0], answer)
}

// Item 0 keeps out all but the last and lightest, so the checker asks about the rest three times.
test "check_fullest makes at most 3n + 4 rule tests" {
  n = each(1, 2, 30)
  weights = List.filled_by(n, item => -item)
  one_each = Rule.quotas(List.filled_by(n, item => item == n - 1), _ => 1)
  check_fullest_within_limit(weights, one_each, one_each, fullest(weights, one_each, one_each, [0]))
}
