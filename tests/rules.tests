import matroid { Rule }
import ./models { is_within_quotas, subsets }

// With few values to choose from, generated items often share one.
type Few = Int where 0 <= it <= 3

test "a supplier can fill its quota, but not exceed it" {
  rule = Rule.quotas(["acme", "zenith", "acme", "acme"], name => if name == "acme" { 2 } else { 0 })
  expect rule.allows([]) and rule.allows([3, 0])
  expect not rule.allows([0, 2, 3]) and not rule.allows([1])
}

test "the largest quota is no limit" {
  expect Rule.quotas([7, 7], _ => Int.max_value()).allows([0, 1])
}

test "quotas allow just the sets that are within them" (drawn: List<Few>, quotas: [Few; 4]) {
  groups = drawn.first_items(7)
  rule = Rule.quotas(groups, group => quotas[group])
  for set in subsets(groups.size) {
    expect rule.allows(set) == is_within_quotas(groups, quotas, set)
  }
}
