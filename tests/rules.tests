import matroid { CrossingGroups, Rule }
import random
import ./models { have_a_crossing, is_acyclic, is_within_all_quotas, is_within_quotas, subsets }

// With few values to choose from, generated items often share one.
type Few = Int where 0 <= it <= 3

test "a supplier can fill its quota, but not exceed it" {
  rule = Rule.quotas(["acme", "zenith", "acme", "acme"], name => if name == "acme" { 2 } else { 0 })
  expect rule.allows([]) and rule.allows([3, 0])
  expect not rule.allows([0, 2, 3]) and not rule.allows([1])
}

test "the largest quota is no limit" {
  expect Rule.quotas([7, 7], _ => Int.max_value()).allows([0, 1])
}

test "quotas allow just the sets that are within them" (drawn: List<Few>, quotas: [Few; 4]) {
  groups = drawn.first_items(7)
  rule = Rule.quotas(groups, group => quotas[group])
  for set in subsets(groups.size) {
    expect rule.allows(set) == is_within_quotas(groups, quotas, set)
  }
}

test "any lists of groups either cross, or allow just the sets that are within their quotas" {
  var rng = random.new(5), refused = 0
  for _ in 0..2000 {
    groups = List.filled_by(6, _ => List.filled_by(rng.below(4), _ => rng.below(5)))
    quotas = List.filled_by(5, _ => rng.below(4))
    rule = Rule.nested_quotas(groups, group => quotas[group]) catch CrossingGroups(crossing) {
      // The two that it names still cross if the others' quotas, apart from 0, are lifted.
      named = [crossing.first, crossing.second].map(at => groups[crossing.item][at])
      var lifted = quotas.map(quota => quota * 6)
      for group in named { lifted[group] = quotas[group] }
      expect have_a_crossing(groups, lifted)
      refused += 1
      continue
    }

    expect not have_a_crossing(groups, quotas)
    for set in subsets(6) {
      expect rule.allows(set) == is_within_all_quotas(groups, quotas, set)
    }
  }

  expect 0 < refused < 2000
}

test "a triangle, a doubled link and a link to itself are cycles" {
  rule = Rule.acyclic([("a", "b"), ("b", "c"), ("a", "c"), ("b", "a"), ("d", "d")])
  expect rule.allows([]) and rule.allows([0, 1]) and rule.allows([3, 2])
  expect not rule.allows([0, 1, 2]) and not rule.allows([0, 3]) and not rule.allows([4])
}

type Node = Int where 0 <= it <= 5

test "an acyclic rule allows just the sets that have no cycle" (drawn: List<(Node, Node)>) {
  links: List<(Int, Int)> = drawn.first_items(7).map(((a, b)) => (Int(a), Int(b)))
  rule = Rule.acyclic(links)
  for set in subsets(links.size) {
    expect rule.allows(set) == is_acyclic(links, set)
    expect rule.allows(set.reversed()) == is_acyclic(links, set)
  }
}

fn is_at_most(items: [Int], limit: Int) -> Bool { items.size <= limit }

fn is_small_and_obeys(items: [Int], rule: Rule) -> Bool { items.size <= 2 and rule.allows(items) }

test "a custom rule asks its function" {
  rule = Rule.custom(is_at_most(_, 2))
  expect rule.allows([5, 9]) and not rule.allows([5, 9, 1])
}

test "a custom rule can build on a ready-made one" {
  rule = Rule.custom(is_small_and_obeys(_, Rule.quotas(["a", "a", "b", "c"], _ => 1)))
  expect rule.allows([0, 2]) and not rule.allows([0, 1]) and not rule.allows([0, 2, 3])
}

test "a ready-made rule that's too long goes unnoticed inside a custom one" {
  one_each = Rule.quotas(["Ann", "Ann", "Bo", "Cy"], _ => 1)
  shifts = Rule.quotas(["early", "late", "early"], _ => 1)
  best = matroid.heaviest([5, 4, 3], Rule.custom(is_small_and_obeys(_, one_each)), shifts)
  expect best.items == [1, 2] and best.weight == 7
}

test "a set that's refused before its unknown item is reached gets its answer" {
  expect not Rule.quotas(["a", "a"], _ => 1).allows([0, 1, 2])
  expect not Rule.nested_quotas([["a"], ["a"]], _ => 1).allows([0, 1, 2])
  expect not Rule.acyclic([("a", "b"), ("b", "a")]).allows([0, 1, 2])
}

test "an item that's listed twice counts twice" {
  expect not Rule.quotas(["a"], _ => 1).allows([0, 0])
  expect not Rule.nested_quotas([["a"]], _ => 1).allows([0, 0])
  expect not Rule.acyclic([("a", "b")]).allows([0, 0])
  expect Rule.quotas(["a"], _ => 2).allows([0, 0])
}

test "each group's quota is asked for once" {
  var asked = List<Text>()
  _ = Rule.quotas(["Ann", "Ann", "Bo"], group => {
    asked.push(group)
    1
  })

  expect asked == ["Ann", "Bo"]

  asked.clear()
  _ = Rule.nested_quotas([["Ann", "Ann"], ["Ann", "Mon"], []], group => {
    asked.push(group)
    1
  })

  expect asked == ["Ann", "Mon"]
}
