// Why the least closed list is the smallest bottleneck.
//
// A list is a bottleneck just if it's closed, and has no item that's required or is free under the
// first rule. The bonus leaves a wide gap among the second parts, and the items below it are such a
// list. The least closed list is within that one, so it is too.

part of fullest_search

// The search has ended with a set that has the required items.
spec fn is_filled(
  lifted: [Int],
  first: Rule,
  second: Rule,
  required: [Int],
  is_required: [Bool],
  outcome: Outcome,
) -> Bool {
  is_solved(lifted, first, second, outcome)
    and is_required.size == lifted.size
    and lists(required, is_required)
    and is_subset(required, outcome.items)
}

// An item fits with some of the chosen ones unless they include all of its blockers.
proof fn fits_with_some(rule: Rule, n: Size, chosen: [Int], fit: Fit, item: Int, some_of: [Int]) {
  require rule.is_matroid(n),
    rule.permits(chosen, n),
    is_set(some_of, n),
    is_subset(some_of, chosen)
  require not chosen.has(item), fit.is_true(rule, chosen, item, n), fit.is_among(chosen)
  claim rule.permits(some_of + [item], n)
    == (fit is :free or not is_subset(fit.blockers(), some_of))

  blockers = fit.blockers()
  if fit is :free {
    rule.shrink(n, some_of + [item], chosen + [item])
  } else if chosen.find_where(each => blockers.has(each) and not some_of.has(each)) is some(at) {
    swap_is_allowed(rule, n, chosen, blockers, item, at)
    rule.shrink(n, some_of + [item], chosen.without(at) + [item])
  } else if rule.permits(some_of + [item], n) {
    rule.shrink(n, blockers + [item], some_of + [item])
  }
}

// A candidate can join its side of the set just if it would add to the list, or is free and on it.
proof fn closed_side_is_full(
  lifted: [Int],
  first: Rule,
  second: Rule,
  required: [Int],
  is_required: [Bool],
  outcome: Outcome,
  held: [Int],
  at: Int,
) {
  require is_filled(lifted, first, second, required, is_required, outcome)
  require is_set(required + held, lifted.size), 0 <= at < outcome.candidates.size

  spec each = outcome.candidates[at]
  claim if held.has(each.item) {
    first.permits(inner(outcome.items, required, held) + [each.item], lifted.size)
      == (each.first is :free or not is_closed_at(each, is_required, held))
  } else {
    second.permits(outer(outcome.items, held) + [each.item], lifted.size)
      == not is_closed_at(each, is_required, held)
  }

  n = lifted.size
  items = outcome.items
  prove is_true(each, first, second, items, n)
    and is_fresh(each, items)
    and not items.has(each.item)
  fits_with_some(first, n, items, each.first, each.item, inner(items, required, held))
  fits_with_some(second, n, items, each.second, each.item, outer(items, held))
}

proof fn nothing_fits_is_full(rule: Rule, n: Size, required: [Int], pool: [Int], items: [Int]) {
  require is_drawn_from(rule, n, required, pool, items)
  require every item in 0..n { not pool.has(item) or not rule.permits(items + [item], n) }
  claim is_full(rule, n, required, pool, items)

  prove every item in pool { not rule.permits(items + [item], n) } by {
    prove 0 <= item < n or not is_set(items + [item], n)
  }
}

proof fn closed_is_bottleneck(
  lifted: [Int],
  first: Rule,
  second: Rule,
  required: [Int],
  is_required: [Bool],
  outcome: Outcome,
  held: [Int],
) {
  require is_filled(lifted, first, second, required, is_required, outcome)
  require is_set(required + held, lifted.size), is_closed(outcome.candidates, is_required, held)
  require every each in outcome.candidates { each.first is not :free or not held.has(each.item) }
  claim is_bottleneck(lifted.size, first, second, required, held, outcome.items.size)

  n = lifted.size
  inside = inner(outcome.items, required, held)
  outside = outer(outcome.items, held)
  sides_add_up(n, first, second, required, held, outcome.items)
  prove every item in 0..n {
    if held.has(item) {
      not first.permits(inside + [item], n)
    } else {
      not second.permits(outside + [item], n)
    }
  } by {
    if outcome.candidates.find_where(each => each.item == item) is some(at) {
      closed_side_is_full(lifted, first, second, required, is_required, outcome, held, at)
    } else {
      prove lifted[item] > 0 and outcome.items.has(item)
    }
  }

  others = rest_of(n, required + held)
  prove every item in others { not held.has(item) }
  nothing_fits_is_full(first, n, required, held, inside)
  full_sets_add_up(n, first, second, required, held, inside, outside, outcome.items.size)
}

proof fn bottleneck_is_closed(
  lifted: [Int],
  first: Rule,
  second: Rule,
  required: [Int],
  is_required: [Bool],
  outcome: Outcome,
  held: [Int],
) {
  require is_filled(lifted, first, second, required, is_required, outcome)
  require is_bottleneck(lifted.size, first, second, required, held, outcome.items.size)
  claim is_closed(outcome.candidates, is_required, held)

  n = lifted.size
  size = outcome.items.size
  inside = inner(outcome.items, required, held)
  outside = outer(outcome.items, held)
  sides_add_up(n, first, second, required, held, outcome.items)
  if outcome.candidates.find_where(each => not is_closed_at(each, is_required, held)) is some(at) {
    item = outcome.candidates[at].item
    closed_side_is_full(lifted, first, second, required, is_required, outcome, held, at)
    if held.has(item) {
      bottleneck_is_a_limit(n, first, second, required, held, size, inside + [item], outside)
    } else {
      bottleneck_is_a_limit(n, first, second, required, held, size, inside, outside + [item])
    }
  }
}

proof fn least_closed_is_least(
  lifted: [Int],
  first: Rule,
  second: Rule,
  required: [Int],
  is_required: [Bool],
  outcome: Outcome,
  held: [Int],
) {
  require is_filled(lifted, first, second, required, is_required, outcome)
  require is_least_closed(outcome.candidates, is_required, held)
  claim every other: List<Int> {
    if is_bottleneck(lifted.size, first, second, required, other, outcome.items.size) {
      is_subset(held, other)
    }
  } by {
    bottleneck_is_closed(lifted, first, second, required, is_required, outcome, other)
  }
}

// No part is above this level by `width` or less.
spec fn is_gap(parts: [Int], level: Int, width: Int) -> Bool {
  every part in parts { part <= level or part > level + width }
}

spec fn count_above(parts: [Int], level: Int) -> Int { parts.count(part => part > level) }

proof fn passing_leaves_fewer(parts: [Int], level: Int, width: Int) {
  require width >= 0
  decreases parts.size
  claim count_above(parts, level + width) + Int(not is_gap(parts, level, width))
    <= count_above(parts, level)

  if parts.size > 0 { passing_leaves_fewer(parts[..parts.size - 1], level, width) }
}

// Each step up that finds no gap passes a part, so there are only so many.
spec fn gap_from(parts: [Int], level: Int, width: Int, steps: Int) -> Int {
  opaque

  require width >= 0, count_above(parts, level) <= steps
  decreases steps
  claim level <= result <= level + steps * width and is_gap(parts, result, width)

  if is_gap(parts, level, width) { return level }
  passing_leaves_fewer(parts, level, width)
  gap_from(parts, level + width, width, steps - 1)
}

proof fn candidate_gains_nothing(
  lifted: [Int],
  first: Rule,
  second: Rule,
  outcome: Outcome,
  at: Int,
) {
  require is_solved(lifted, first, second, outcome), 0 <= at < outcome.candidates.size

  spec each = outcome.candidates[at]
  claim gains_nothing(outcome.first_weights, each.first, each.item)
  claim gains_nothing(outcome.second_weights, each.second, each.item)

  n = lifted.size
  optimal_gains_nothing(first, n, outcome.first_weights, outcome.items, each.first, each.item)
  optimal_gains_nothing(second, n, outcome.second_weights, outcome.items, each.second, each.item)
}

// The items that aren't required, and whose parts are no higher than this level.
spec fn below(parts: [Int], required: [Int], level: Int) -> List<Int> {
  opaque

  claim result.size <= parts.size and every item in result { 0 <= item < parts.size }
  claim every item, part in parts {
    result.has(item) == (part <= level and not required.has(item))
  }

  range_list(0, parts.size).filter(item => part_of(parts, item) <= level and not required.has(item))
}

// No swap raises a second part by more than two weights can differ, so none crosses the gap.
proof fn below_gap_is_closed(
  lifted: [Int],
  first: Rule,
  second: Rule,
  required: [Int],
  is_required: [Bool],
  largest: Int,
  outcome: Outcome,
  level: Int,
) {
  require is_filled(lifted, first, second, required, is_required, outcome),
    is_level(lifted, required, largest)
  require level >= 0, is_gap(outcome.second_weights, level, 2 * largest)
  claim is_closed(outcome.candidates, is_required, below(outcome.second_weights, required, level))

  low = below(outcome.second_weights, required, level)
  prove every at, each in outcome.candidates { is_closed_at(each, is_required, low) } by {
    candidate_gains_nothing(lifted, first, second, outcome, at)
    prove 0 <= each.item < lifted.size
      and is_fresh(each, outcome.items)
      and not required.has(each.item)
  }
}

proof fn least_closed_is_bottleneck(
  lifted: [Int],
  first: Rule,
  second: Rule,
  required: [Int],
  is_required: [Bool],
  largest: Int,
  outcome: Outcome,
  held: [Int],
) {
  require is_filled(lifted, first, second, required, is_required, outcome),
    is_level(lifted, required, largest)
  require is_set(held, lifted.size), is_least_closed(outcome.candidates, is_required, held)
  claim is_bottleneck(lifted.size, first, second, required, held, outcome.items.size)

  n = lifted.size
  level = gap_from(outcome.second_weights, 0, 2 * largest, n)

  // This is why the bonus has to be as large as it is.
  prove level < bonus_for(n, largest) - largest
  below_gap_is_closed(lifted, first, second, required, is_required, largest, outcome, level)

  // An item that's free under the first rule has all of its weight in its second part.
  prove every at, each in outcome.candidates {
    each.first is not :free or not held.has(each.item)
  } by {
    candidate_gains_nothing(lifted, first, second, outcome, at)
  }

  closed_is_bottleneck(lifted, first, second, required, is_required, outcome, held)
}
