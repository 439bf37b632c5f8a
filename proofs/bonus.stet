// Why the heaviest set by the lifted weights has the required items, and why its certificate still
// holds once the lift is taken out.

part of fullest_search

spec fn bonus_for(n: Int, largest: Int) -> Int {
  opaque

  claim if n >= 0 and largest >= 0 { result > largest }

  (2 * n + 1) * largest + 1
}

spec fn is_lift(weights: [Int], is_required: [Bool], largest: Int, lifted: [Int]) -> Bool {
  bonus = bonus_for(weights.size, largest)
  lifted.size == weights.size == is_required.size and every item, each in lifted {
    each == if is_required[item] { 4 * bonus } else { bonus + weights[item] }
  }
}

// Apart from the required ones, the lifted weights are all close to the bonus.
spec fn is_level(lifted: [Int], required: [Int], largest: Int) -> Bool {
  bonus = bonus_for(lifted.size, largest)
  largest >= 0 and every item, each in lifted {
    if required.has(item) { each == 4 * bonus } else { bonus - largest <= each <= bonus + largest }
  }
}

// All that the search promises for two matroids, when every weight is positive.
spec fn is_solved(lifted: [Int], first: Rule, second: Rule, outcome: Outcome) -> Bool {
  lifted.size <= Size.max_items()
    and (every each in lifted { each > 0 })
    and are_matroids(lifted, first, second)
    and outcome.is_tidy(lifted)
    and outcome.has_every_candidate(lifted)
    and outcome.is_best(first, second)
    and outcome.has_true_fits(first, second)
}

// What's left of a set once a required item fits. At most one item goes, and it isn't required.
spec fn with_room(
  rule: Rule,
  lifted: [Int],
  required: [Int],
  largest: Int,
  set: [Int],
  item: Int,
) -> List<Int> {
  opaque

  require lifted.size <= Size.max_items(), is_level(lifted, required, largest)
  require rule.is_matroid(lifted.size), rule.permits(set, lifted.size)
  require rule.permits(required, lifted.size), required.has(item), not set.has(item)
  claim is_subset(result, set)
    and result.size < lifted.size
    and is_set(result + [item], lifted.size)
    and rule.permits(result + [item], lifted.size)
  claim weight_of(lifted, result) > weight_of(lifted, set) - 2 * bonus_for(lifted.size, largest)

  n = lifted.size
  pigeonhole_in_range(set + [item], each => each, 0, n)
  if rule.permits(set + [item], n) { return set }
  kept = set.filter(each => required.has(each))
  rule.shrink(n, kept + [item], required)
  at = room_for(rule, n, set, kept, item)
  prove not required.has(set[at])
  prove part_of(lifted, set[at]) < 2 * bonus_for(n, largest)
  set.without(at)
}

proof fn required_is_chosen(
  lifted: [Int],
  first: Rule,
  second: Rule,
  required: [Int],
  largest: Int,
  outcome: Outcome,
  item: Int,
) {
  require is_solved(lifted, first, second, outcome), is_level(lifted, required, largest)
  require can_be_met(lifted.size, first, second, required), required.has(item)
  claim outcome.items.has(item)

  n = lifted.size
  if not outcome.items.has(item) {
    fewer = with_room(first, lifted, required, largest, outcome.items, item)
    better = with_room(second, lifted, required, largest, fewer, item) + [item]
    first.shrink(n, better, fewer + [item])
    parts_add_up(lifted, outcome.first_weights, outcome.second_weights, better)
  }
}

proof fn required_are_chosen(
  lifted: [Int],
  first: Rule,
  second: Rule,
  required: [Int],
  largest: Int,
  outcome: Outcome,
) {
  require is_solved(lifted, first, second, outcome), is_level(lifted, required, largest)
  require can_be_met(lifted.size, first, second, required)
  claim is_subset(required, outcome.items)

  prove every item in required { outcome.items.has(item) } by {
    required_is_chosen(lifted, first, second, required, largest, outcome, item)
  }
}

// Apart from the required ones, every part has been lowered by the same amount.
spec fn is_lowered(parts: [Int], is_required: [Bool], lowered: [Int]) -> Bool {
  parts.size == is_required.size == lowered.size and every a in 0..parts.size {
    every b in 0..parts.size {
      is_required[a] or is_required[b] or parts[a] - lowered[a] == parts[b] - lowered[b]
    }
  }
}

// The two sets' items can be paired off, with each required item paired with itself.
proof fn lowering_is_even(parts: [Int], is_required: [Bool], lowered: [Int], a: [Int], b: [Int]) {
  require is_lowered(parts, is_required, lowered)
  require is_set(a, parts.size), is_set(b, parts.size), a.size == b.size
  require every item, is_in in is_required { not is_in or a.has(item) == b.has(item) }
  decreases a.size
  claim weight_of(parts, a) - weight_of(lowered, a) == weight_of(parts, b) - weight_of(lowered, b)

  if a.find_where(item => is_required[item]) is some(i) {
    if b.find(a[i]) is some(j) {
      lowering_is_even(parts, is_required, lowered, a.without(i), b.without(j))
    }
  } else if a.size > 0 {
    prove not is_required[a[0]] and not is_required[b[0]]
    lowering_is_even(parts, is_required, lowered, a.without(0), b.without(0))
  }
}

proof fn lowered_stays_best(
  rule: Rule,
  parts: [Int],
  required: [Int],
  is_required: [Bool],
  lowered: [Int],
  items: [Int],
) {
  require parts.size <= Size.max_items(),
    is_lowered(parts, is_required, lowered),
    lists(required, is_required)
  require is_around(rule, parts.size, required, items), is_best_under(rule, parts, items)
  claim is_best_of_size(rule, lowered, required, items)

  prove every other: List<Int> {
    if is_around(rule, parts.size, required, other) and other.size == items.size {
      weight_of(lowered, other) <= weight_of(lowered, items)
    }
  } by {
    lowering_is_even(parts, is_required, lowered, other, items)
  }
}

proof fn split_stays_best(
  weights: [Int],
  is_required: [Bool],
  largest: Int,
  lifted: [Int],
  first: Rule,
  second: Rule,
  required: [Int],
  outcome: Outcome,
  first_weights: [Int],
  second_weights: [Int],
) {
  require is_solved(lifted, first, second, outcome), is_lift(weights, is_required, largest, lifted)
  require lists(required, is_required), is_subset(required, outcome.items)
  require is_split(weights, first_weights, second_weights)
  require is_lowered(outcome.first_weights, is_required, first_weights)
  claim is_best_of_size(first, first_weights, required, outcome.items)
  claim is_best_of_size(second, second_weights, required, outcome.items)

  lowered_stays_best(
    first, outcome.first_weights, required, is_required, first_weights, outcome.items,
  )
  lowered_stays_best(
    second, outcome.second_weights, required, is_required, second_weights, outcome.items,
  )
}
