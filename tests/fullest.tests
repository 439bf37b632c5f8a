import matroid { BadRequirement, Rule, WrongItemCount }
import ./helpers { confirmed_fullest, one_each }

test "two light shifts beat a heavy one, unless it's required" {
  staff = one_each(["Ann", "Ann", "Bo"])
  shifts = one_each(["early", "late", "early"])
  expect confirmed_fullest([10, 1, 2], staff, shifts) == ([1, 2], 3, [])
  expect confirmed_fullest([10, 1, 2], staff, shifts, required: [0]) == ([0], 10, [1])

  heaviest = matroid.heaviest([10, 1, 2], staff, shifts)
  expect heaviest.items == [0] and heaviest.weight == 10
}

// Acme can supply one of cables 0 and 1, and cables 0 and 2 join the same sites.
fn connect(
  zenith_stock: Size,
  required: [Int] = [],
  weights: [Int] = [-1, -2, -4, -9, -3],
) -> (List<Int>, i128, List<Int>) {
  suppliers = ["Acme", "Acme", "Zenith", "Zenith", "Zenith"]
  in_stock = Rule.quotas(suppliers, name => if name == "Acme" { 1 } else { zenith_stock })
  no_loops = Rule.acyclic([("A", "B"), ("B", "C"), ("A", "B"), ("A", "C"), ("C", "D")])
  confirmed_fullest(weights, in_stock, no_loops, required)
}

test "every site is connected at the least cost, around the cables that are laid" {
  expect connect(zenith_stock: 3) == ([1, 2, 4], -9, [])
  expect connect(zenith_stock: 3, required: [4, 3]) == ([0, 3, 4], -13, [])
}

test "the bottleneck has the cables that are short of stock" {
  expect connect(zenith_stock: 1) == ([0, 4], -4, [0, 1, 2, 3, 4])
  expect connect(zenith_stock: 1, required: [3]) == ([0, 3], -10, [4])
}

test "the bottleneck is what the first rule holds back" {
  staff = one_each(["Ann", "Ann", "Bo", "Cy", "Di"])
  days = one_each(["Monday", "Tuesday", "Wednesday", "Wednesday", "Thursday"])
  expect confirmed_fullest([3, 5, 2, 4, 0], staff, days) == ([1, 3, 4], 9, [0, 1])
  expect confirmed_fullest([3, 5, 2, 4, 0], days, staff) == ([1, 3, 4], 9, [2, 3])
}

test "items that both rules allow can be required, in any order" {
  expect connect(3, required: [4, 0, 3]) == ([0, 3, 4], -13, [])
}

test "the first rule that the required items break is named" {
  expect connect(3, required: [0, 1]) fails BadRequirement.not_allowed(:first)
  expect connect(3, required: [0, 2]) fails BadRequirement.not_allowed(:second)
  expect connect(3, required: [0, 1, 2]) fails BadRequirement.not_allowed(:first)
}

test "the first unknown or repeated entry is named, ahead of a broken rule" {
  expect connect(3, required: [0, 1, 5]) fails BadRequirement.unknown_item(5)
  expect connect(3, required: [4, 4, -1]) fails BadRequirement.repeated_item(4)
  expect connect(3, required: [4, -1, 4]) fails BadRequirement.unknown_item(-1)
}

test "a refusal of required items says what's wrong" {
  expect "{BadRequirement.unknown_item(5)}" == "there is no item 5 to require"
  expect "{BadRequirement.repeated_item(4)}" == "item 4 is required twice"
  expect "{BadRequirement.not_allowed(:first)}" == "the first rule doesn't allow the required items"
}

test "a rule for another number of items is refused before anything else" {
  expect connect(3, [9, 9], weights: [1, 2, 3, 4]) fails WrongItemCount { side: :first, .. }
  expect matroid.fullest([1], one_each(["a"]), one_each(List<Text>()), [7]) fails WrongItemCount {
    side: :second,
    item_count: 0,
    weight_count: 1,
  }
}

test "three of the smallest weights beat two of the largest" {
  (least, most) = (Int.min_value(), Int.max_value())
  first = one_each(["a", "a", "b", "b", "c"])
  second = one_each(["x", "y", "y", "z", "z"])
  expect confirmed_fullest([least, most, least, most, least], first, second)
    == ([0, 2, 4], -27_670_116_110_564_327_424, [])
}

test "the set is empty if there are no items, or none is allowed" {
  expect confirmed_fullest([], one_each(List<Text>()), one_each(List<Text>())) == ([], 0, [])
  expect confirmed_fullest([7], Rule.quotas(["a"], _ => 0), one_each(["a"])) == ([], 0, [0])
}

test "a required item is kept, though it's the lightest and keeps out two of the heaviest" {
  weights = [Int.min_value(), Int.max_value(), Int.max_value()]
  (first, second) = (one_each(["a", "a", "b"]), one_each(["x", "y", "x"]))
  expect confirmed_fullest(weights, first, second, required: [0]) == ([0], Int.min_value(), [1])
}
