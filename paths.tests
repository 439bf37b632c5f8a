import ./rule { Rule }
import ./search { propose }

// A round has at most n²/2 edges, since each joins a chosen item to a candidate under one of two
// rules. The sets here have at most half of the items, which makes under n³/4 in all.
fn propose_within_limit(weights: [Int], first: Rule, second: Rule) -> i128 {
  tested claim Paths.improve.calls.size <= weights.size.power(3) / 4

  propose(weights, first, second).weight
}

// Each site along a road can be linked to the next or to a hub, and each crew can lay one of two
// links. So cycles are long, and the best paths run against the order of the items.
test "a road of sites is quick to plan, with its rules in either order" {
  n = 120
  links = List.filled_by(n, item => (item / 2, if item % 2 == 0 { item / 2 + 1 } else { n }))
  var rules = [Rule.quotas(List.filled_by(n, item => (item + 1) / 2), _ => 1), Rule.acyclic(links)]
  if each(false, true) { rules.reverse() }
  expect propose_within_limit(List.filled(n, 1), rules[0], rules[1]) == n / 2 + 1
}

// No two weights tie here, so the long paths can't be avoided.
test "a road whose links are worth less and less is quick to plan" {
  n = 120
  weights = List.filled_by(n, item => 1_000_000 - item)
  crews = Rule.quotas(List.filled_by(n, item => (item + 1) / 2), _ => 1)
  links = List.filled_by(n, item => (if item % 2 == 0 { item / 2 } else { 0 }, item / 2 + 1))
  expect propose_within_limit(weights, crews, Rule.acyclic(links))
    == propose_within_limit(weights, Rule.acyclic(links), crews)
}
