import ./tests/problems { obeys }

// Chooses each item that fits, in turn. Each of the rest has to be blocked by just the items that
// it could replace, whether the rule is asked directly or only tested.
fn expect_true_blockers(rule: Rule, item_count: Size) {
  n: ProofOnly<Size> = proof_only(item_count)
  var chosen = List<Int>(), blocked = List<Int>()
  for item in 0..item_count {
    if find(rule.select(chosen, n), item) is :free { chosen.push(item) } else { blocked.push(item) }
  }

  expect rule.allows(chosen)
  custom = Rule.custom(obeys(_, rule))
  for item in blocked {
    expected = chosen.filter(out => rule.allows(chosen.filter(kept => kept != out) + [item]))
    expect find(rule.select(chosen, n), item) == :blocked_by(expected)
    expect find(custom.select(chosen, n), item) == :blocked_by(expected)
  }
}

type Name = Int where 0 <= it < 9

test "an item's blockers under quotas" (groups: List<Name>) {
  expect_true_blockers(Rule.quotas(groups, group => group % 4), groups.size)
}

// Each team is inside a department, from 10 to 12, and all of those are inside group 14.
test "an item's blockers under nested quotas" (teams: List<Name>) {
  groups: List<List<Int>> = teams.map(team => [14, team, 10 + (team + 1) % 3])
  expect_true_blockers(
    Rule.nested_quotas(groups, group => if group < 10 { group % 4 } else { 1 + (group - 9) / 2 }),
    teams.size,
  )
}

test "a link's blockers under an acyclic rule" (links: List<(Name, Name)>) {
  expect_true_blockers(Rule.acyclic(links), links.size)
}

test "a link's blockers in a large forest" {
  links = List.filled_by(200, item => (item * item % 101, item * 7 % 97))
  expect_true_blockers(Rule.acyclic(links), links.size)
}
