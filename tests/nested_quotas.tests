import matroid { BadRequirement, CrossingGroups, Rule, WrongItemCount }
import ./helpers { confirmed_fullest, confirmed_heaviest }

fn anything(item_count: Size) -> Rule { Rule.quotas(List.filled(item_count, 0), _ => item_count) }

const rota_weights: List<Int> = [9, 8, 7, 6, 3, 2]

fn contracts(anns_quota: Size = 2) -> Rule {
  Rule.nested_quotas(
    [
      ["Ann", "Ann Monday"],
      ["Ann", "Ann Monday"],
      ["Ann", "Ann Tuesday"],
      ["Ann", "Ann Wednesday"],
      ["Bo", "Bo Monday"],
      ["Bo", "Bo Wednesday"],
    ],
    group => match group {
      "Ann" => anns_quota
      "Bo" => 2
      else => 1
    },
  )
}

fn shifts() -> Rule {
  Rule.quotas(["Mon early", "Mon late", "Tue early", "Wed early", "Mon late", "Wed early"], _ => 1)
}

test "a rota keeps to each person's contract and to one shift a day" {
  (first, second) = each((contracts(), shifts()), (shifts(), contracts()))
  expect confirmed_heaviest(rota_weights, first, second) == ([0, 2, 4, 5], 21)
  expect confirmed_fullest(rota_weights, first, second) == ([0, 2, 4, 5], 21, [])
}

test "a set is refused if it exceeds either the day's quota or the contract's" {
  expect contracts().allows([]) and contracts().allows([1, 2, 4, 5])
  expect not contracts().allows([0, 1]) and not contracts().allows([0, 2, 3])
}

test "required shifts count against the contract" {
  expect confirmed_fullest(rota_weights, contracts(), shifts(), [3]) == ([0, 3, 4], 18, [0, 2])
  expect matroid.fullest(rota_weights, contracts(), shifts(), [
    0, 2, 3,
  ]) fails BadRequirement.not_allowed(:first)
}

test "a quota of 0 keeps out all of its group's items" {
  expect confirmed_heaviest(rota_weights, contracts(anns_quota: 0), shifts()) == ([4, 5], 5)
  expect confirmed_fullest(rota_weights, contracts(anns_quota: 0), shifts()) == ([4, 5], 5, [0, 2])
}

fn connect(most_bought: Size) -> (List<Int>, i128, List<Int>) {
  in_stock = Rule.nested_quotas(
    [
      ["Acme fibre", "Acme", "bought"],
      ["bought", "Acme", "Acme fibre"],
      ["Acme", "bought"],
      ["Zenith", "bought"],
      ["Zenith", "bought"],
      [],
    ],
    group => match group {
      "Acme fibre" => 1
      "bought" => most_bought
      else => 2
    },
  )

  no_loops = Rule.acyclic([("A", "B"), ("B", "C"), ("C", "D"), ("B", "C"), ("D", "E"), ("D", "E")])
  confirmed_fullest([-1, -2, -3, -5, -8, -20], in_stock, no_loops)
}

test "an item has any number of groups, in any order" {
  expect connect(most_bought: 4) == ([0, 2, 3, 4], -17, [])
  expect connect(most_bought: 3) == ([0, 2, 3, 5], -29, [])
}

fn two_of_a() -> Rule { Rule.nested_quotas([["a", "a"], ["a"], ["a"], []], _ => 2) }

test "a group that's listed twice counts once, and an empty list counts against nothing" {
  expect confirmed_heaviest([5, 4, 3, 1], two_of_a(), anything(4)) == ([0, 1, 3], 10)
}

test "a rule for another number of items is refused" {
  (weights, first) = ([5, 4, 3], anything(3))
  solution = matroid.heaviest(weights, first, first)
  answer = matroid.fullest(weights, first, first, [])
  expect matroid.heaviest(weights, first, two_of_a()) fails WrongItemCount {
    side: :second,
    item_count: 4,
    weight_count: 3,
  }

  expect matroid.fullest(weights, first, two_of_a(), []) fails WrongItemCount {
    side: :second,
    item_count: 4,
    weight_count: 3,
  }

  expect matroid.check(weights, first, two_of_a(), solution) fails WrongItemCount {
    side: :second,
    item_count: 4,
    weight_count: 3,
  }

  expect matroid.check_fullest(weights, first, two_of_a(), [], answer) fails WrongItemCount {
    side: :second,
    item_count: 4,
    weight_count: 3,
  }
}

test "no items give the empty set" {
  rule = Rule.nested_quotas(List<List<Text>>(), _ => 1)
  expect confirmed_heaviest([], rule, rule) == ([], 0)
  expect confirmed_fullest([], rule, rule) == ([], 0, [])
}

// Ann can work early or late on Monday, and late on Tuesday.
fn days_and_lates(most_lates: Size, most_on_tuesday: Size = 1) -> Rule {
  Rule.nested_quotas(
    [["Monday"], ["Monday", "Monday", "late"], ["Tuesday", "late"]],
    group => match group {
      "late" => most_lates
      "Tuesday" => most_on_tuesday
      else => 1
    },
  )
}

// With weights of 2, 3 and 2, the search would stop at item 1, and the checker would confirm it.
test "groups that cross are refused, and named by their places in an item's list" {
  expect days_and_lates(most_lates: 1) fails CrossingGroups { item: 1, first: 0, second: 2 }
  expect "{CrossingGroups { item: 1, first: 0, second: 2 }}"
    == "groups 0 and 2 in the list of item 1 overlap, but neither is inside the other"
}

test "a group may cross others if its quota is 0, or has room for every item that can be chosen" {
  expect confirmed_heaviest([2, 3, 2], days_and_lates(most_lates: 0), anything(3)) == ([0], 2)
  expect confirmed_heaviest([2, 3, 2], days_and_lates(most_lates: 2), anything(3)) == ([1, 2], 5)
  expect confirmed_heaviest([2, 3, 2], days_and_lates(1, most_on_tuesday: 0), anything(3))
    == ([1], 3)
}

type Limit = contract(Text) | day(Text, Int)

test "a group can be any key, and the largest quota is no limit" {
  groups = [1, 1, 2].map(day => copy [Limit.contract("Ann"), Limit.day("Ann", day)][..])
  rule = Rule.nested_quotas(groups, group => if group is :day(_, _) { 1 } else { Int.max_value() })
  expect rule.allows([2, 0]) and not rule.allows([0, 1])
}
