// The proved limit counts calls of `Rule.ask`. This one would also see a test that went round it.
fn check_within_limit(weights: [Int], rule: Rule, solution: Solution) {
  tested claim Rule.allows.calls.size <= 2 * weights.size + 2

  check(weights, rule, rule, solution)
}

// Every part is positive, so the checker has to ask about each item under each rule.
test "the checker makes at most 2n + 2 rule tests" {
  n = each(0, 1, 2, 30)
  ones = List.filled(n, 1)
  items = List.filled_by(n, item => item)
  solution = Solution { items, weight: 2 * n, first_weights: ones, second_weights: ones }
  check_within_limit(List.filled(n, 2), Rule.quotas(items, _ => 1), solution)
}
