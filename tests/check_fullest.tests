import matroid { BadRequirement, Filling, Flaw, Rule, WrongItemCount }
import ./models { bottleneck_sum, is_acyclic, is_within_quotas, sets_around, subsets, weight_of }

// Ann can work early or late, and Bo can work early.
fn check_rota(answer: Filling, required: [Int] = [], weights: [Int] = [10, 1, 2]) {
  staff = Rule.quotas(["Ann", "Ann", "Bo"], _ => 1)
  shifts = Rule.quotas(["early", "late", "early"], _ => 1)
  matroid.check_fullest(weights, staff, shifts, required, answer)
}

fn full_rota() -> Filling {
  Filling {
    items: [2, 1],
    weight: 3,
    bottleneck: [0, 1, 2],
    first_weights: [8, 8, 0],
    second_weights: [2, -7, 2],
  }
}

test "an answer that was written by hand is confirmed, with any bottleneck that adds up" {
  check_rota(full_rota())
  check_rota(Filling { ..full_rota(), bottleneck: [2, 0, 1] })
  check_rota(Filling { ..full_rota(), bottleneck: [] }, required: [2, 1])
}

test "a missing required item, a wrong bottleneck and a wrong split are told apart" {
  full = full_rota()
  expect check_rota(Filling { ..full, bottleneck: [] }, [0]) fails Flaw.missing_required(0)
  expect check_rota(Filling { ..full, bottleneck: [0] }) fails Flaw.wrong_bottleneck

  lopsided = Filling { ..full, first_weights: [10, 1, 2], second_weights: [0, 0, 0] }
  expect check_rota(lopsided) fails Flaw.not_best(:first)
}

test "a bottleneck can't have an unknown, repeated or required item" {
  full = full_rota()
  expect check_rota(Filling { ..full, bottleneck: [3] }) fails Flaw.wrong_bottleneck_item(3)
  expect check_rota(Filling { ..full, bottleneck: [-1] }) fails Flaw.wrong_bottleneck_item(-1)
  expect check_rota(Filling { ..full, bottleneck: [1, 1] }) fails Flaw.wrong_bottleneck_item(1)
  expect check_rota(full, required: [2]) fails Flaw.wrong_bottleneck_item(2)
}

test "the items have to be a set, and the total and the parts have to add up" {
  full = full_rota()
  expect check_rota(Filling { ..full, items: [1, 3] }) fails Flaw.unknown_item(3)
  expect check_rota(Filling { ..full, items: [1, 2, 1] }) fails Flaw.repeated_item(1)
  expect check_rota(Filling { ..full, weight: 4 }) fails Flaw.wrong_total
  expect check_rota(Filling { ..full, first_weights: [8, 8] }) fails Flaw.wrong_certificate_size
  expect check_rota(Filling { ..full, second_weights: [] }) fails Flaw.wrong_certificate_size
  expect check_rota(Filling { ..full, first_weights: [7, 8, 0] }) fails Flaw.wrong_split(0)
}

test "a set that the second rule refuses is named ahead of one that the first can beat" {
  both_early = Filling {
    items: [0, 2],
    weight: 7,
    bottleneck: [],
    first_weights: [3, 4, 3],
    second_weights: [1, 0, 0],
  }

  expect check_rota(both_early, weights: [4, 4, 3]) fails Flaw.not_allowed(:second)
}

test "parts as large as an i128 are judged exactly" {
  most = i128.max_value()
  shifted = Filling {
    ..full_rota(),
    first_weights: [most, most, most - 8],
    second_weights: [10 - most, 1 - most, 10 - most],
  }

  check_rota(shifted)

  // These would add up to -2 if they wrapped.
  rule = Rule.quotas([0], _ => 0)
  forged = Filling {
    items: [],
    weight: 0,
    bottleneck: [],
    first_weights: [most],
    second_weights: [most],
  }

  expect matroid.check_fullest([-2], rule, rule, [], forged) fails Flaw.wrong_split(0)
}

test "a bad problem is refused before its answer is looked at" {
  wrong = Filling { ..full_rota(), items: [7] }
  expect check_rota(wrong, required: [3]) fails BadRequirement.unknown_item(3)
  expect check_rota(wrong, required: [0, 2]) fails BadRequirement.not_allowed(:second)

  one = Rule.acyclic([(0, 1)])
  expect matroid.check_fullest([], one, one, [3], wrong) fails WrongItemCount { side: :first, .. }
}

test "a filling's flaws say what's wrong" {
  expect "{Flaw.missing_required(0)}" == "item 0 is required, but isn't chosen"
  expect "{Flaw.wrong_bottleneck}" == "the bottleneck doesn't add up to the number of chosen items"
  expect "{Flaw.wrong_bottleneck_item(3)}"
    == "item 3 of the bottleneck is unknown, repeated or required"
}

type Few = Int where 0 <= it <= 2
type Node = Int where 0 <= it <= 3
type Part = Int where -2 <= it <= 2
type Role = other | in_bottleneck | required
data Item { group: Few, from: Node, to: Node, first_part: Part, second_part: Part, role: Role }

test "each set gets the verdict that trying every subset gives" (
  drawn: List<Item>,
  quotas: [Few; 3],
) {
  items = drawn.first_items(5)
  groups = items.map(item => Int(item.group))
  links = items.map(item => (Int(item.from), Int(item.to)))
  first_parts = items.map(item => Int(item.first_part))
  second_parts = items.map(item => Int(item.second_part))
  weights = items.map(item => item.first_part + item.second_part)
  first = Rule.quotas(groups, group => quotas[group])
  second = Rule.acyclic(links)

  var required = List<Int>(), bottleneck = List<Int>()
  for number, item in items {
    more = [number] + required
    if item.role is :required and first.allows(more) and second.allows(more) { required = more }
    if item.role is :in_bottleneck { bottleneck.insert(0, number) }
  }

  first_sets = sets_around(items.size, required, set => is_within_quotas(groups, quotas, set))
  second_sets = sets_around(items.size, required, set => is_acyclic(links, set))
  for set in subsets(items.size) {
    expected: Flaw? = if required.first_where(item => not set.has(item)) is some(item) {
      :missing_required(item)
    } else if not first_sets.has(set) {
      :not_allowed(:first)
    } else if not second_sets.has(set) {
      :not_allowed(:second)
    } else if bottleneck_sum(first_sets, second_sets, required, bottleneck) != set.size {
      :wrong_bottleneck
    } else if is_outweighed(set, first_sets, first_parts) {
      :not_best(:first)
    } else if is_outweighed(set, second_sets, second_parts) {
      :not_best(:second)
    } else {
      none
    }

    answer = Filling {
      items: set,
      weight: weight_of(weights, set),
      bottleneck,
      first_weights: first_parts.map(part => i128(part)),
      second_weights: second_parts.map(part => i128(part)),
    }

    var found: Flaw? = none
    matroid.check_fullest(weights, first, second, required, answer) catch Flaw(flaw) {
      found = flaw
    }

    expect found == expected
  }
}

fn is_outweighed(set: [Int], others: [List<Int>], parts: [Int]) -> Bool {
  others.any(other => other.size == set.size and weight_of(parts, other) > weight_of(parts, set))
}
