// Acme can supply one of cables 0 and 1, and cables 0 and 2 join the same sites.
fn require_cables(required: [Int], item_count: Size = 5) {
  suppliers = ["Acme", "Acme", "Zenith", "Zenith", "Zenith"]
  in_stock = Rule.quotas(suppliers, name => if name == "Acme" { 1 } else { 3 })
  no_loops = Rule.acyclic([("A", "B"), ("B", "C"), ("A", "B"), ("A", "C"), ("C", "D")])
  check(item_count, in_stock, no_loops, required)
}

test "items that both rules allow can be required, in any order" {
  require_cables([])
  require_cables([4, 0, 3])
}

test "the first rule that the required items break is named" {
  expect require_cables([0, 1]) fails BadRequirement.not_allowed(:first)
  expect require_cables([0, 2]) fails BadRequirement.not_allowed(:second)
  expect require_cables([0, 1, 2]) fails BadRequirement.not_allowed(:first)
}

test "the first unknown or repeated entry is named, ahead of a broken rule" {
  expect require_cables([0, 1, 5]) fails BadRequirement.unknown_item(5)
  expect require_cables([4, 4, -1]) fails BadRequirement.repeated_item(4)
  expect require_cables([4, -1, 4]) fails BadRequirement.unknown_item(-1)
}

test "a rule for another number of items is refused before anything else" {
  expect require_cables([9, 9], item_count: 4) fails WrongItemCount { side: :first, .. }
}

test "a refusal says what's wrong" {
  expect "{BadRequirement.unknown_item(5)}" == "there is no item 5 to require"
  expect "{BadRequirement.repeated_item(4)}" == "item 4 is required twice"
  expect "{BadRequirement.not_allowed(:first)}" == "the first rule doesn't allow the required items"
}
