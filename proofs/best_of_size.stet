// Why a set is the heaviest of its size under one matroid just if the greedy algorithm lets no
// other item in.

part of fullest_checker

// The order has each item that isn't required, with the heaviest first and chosen ones first in a
// tie.
spec fn is_greedy_order(parts: [Int], required: [Int], items: [Int], order: [Int]) -> Bool {
  is_set(order, parts.size)
    and (every item in 0..parts.size { order.has(item) != required.has(item) })
    and every j in 0..order.size {
      every i in 0..j {
        part_of(parts, order[i])
          >= part_of(parts, order[j]) + Int(items.has(order[j]) and not items.has(order[i]))
      }
    }
}

// The picks are the required items, and the chosen ones that have been seen.
spec fn are_picks(required: [Int], items: [Int], seen: [Int], picks: [Int]) -> Bool {
  is_subset(picks, items)
    and every item in items { picks.has(item) == (required.has(item) or seen.has(item)) }
}

// The chosen items that have their turns before this one.
spec fn ahead_of(parts: [Int], required: [Int], items: [Int], item: Int) -> List<Int> {
  opaque

  claim is_subset(result, items) and result.size <= items.size
  claim every each in items {
    result.has(each) == (required.has(each) or part_of(parts, each) >= part_of(parts, item))
  }

  claim if items.all_distinct(each => each) { result.all_distinct(each => each) }

  items.filter(each => required.has(each) or part_of(parts, each) >= part_of(parts, item))
}

// By this item's turn, the set is either complete or has no room for it.
spec fn is_kept_out(rule: Rule, parts: [Int], required: [Int], items: [Int], item: Int) -> Bool {
  opaque

  ahead = ahead_of(parts, required, items, item)
  parts.size <= Size.max_items()
    and is_set(ahead + [item], parts.size)
    and (is_subset(items, ahead) or not rule.permits(ahead + [item], parts.size))
}

proof fn picks_are_ahead(
  rule: Rule,
  parts: [Int],
  required: [Int],
  items: [Int],
  order: [Int],
  at: Int,
  picks: [Int],
) {
  require parts.size <= Size.max_items(), rule.is_matroid(parts.size), is_set(items, parts.size)
  require is_greedy_order(parts, required, items, order),
    0 <= at < order.size,
    not items.has(order[at])
  require is_set(picks, parts.size), are_picks(required, items, order[..at], picks)
  claim is_kept_out(rule, parts, required, items, order[at])
    == not (picks.size < items.size and rule.permits(picks + [order[at]], parts.size))

  n = parts.size
  item = order[at]
  ahead = ahead_of(parts, required, items, item)

  prove is_subset(picks, ahead) and is_subset(ahead, picks)
  pigeonhole(picks, each => each, items)
  if is_subset(items, ahead) { pigeonhole(items, each => each, picks) }
  if rule.permits(ahead + [item], n) { rule.shrink(n, picks + [item], ahead + [item]) }
  if rule.permits(picks + [item], n) { rule.shrink(n, ahead + [item], picks + [item]) }
}

// An item that gets in can replace a lighter one that isn't required.
proof fn getting_in_is_better(rule: Rule, parts: [Int], required: [Int], items: [Int], item: Int) {
  require parts.size <= Size.max_items(), rule.is_matroid(parts.size)
  require is_around(rule, parts.size, required, items), not items.has(item)
  require 0 <= item < parts.size, not is_kept_out(rule, parts, required, items, item)
  claim not is_best_of_size(rule, parts, required, items)

  n = parts.size
  ahead = ahead_of(parts, required, items, item)
  is_free = rule.permits(items + [item], n)
  at = if is_free {
    items.find_where(each => not ahead.has(each)) else 0
  } else {
    room_for(rule, n, items, ahead, item)
  }

  prove 0 <= at < items.size and not ahead.has(items[at])
  better = items.without(at) + [item]
  if is_free { rule.shrink(n, better, items + [item]) }
  prove is_around(rule, n, required, better) and weight_of(parts, better) > weight_of(parts, items)
}

// The other set turns into the chosen one an item at a time, and never gets lighter.
proof fn keeping_out_outweighs(
  rule: Rule,
  parts: [Int],
  required: [Int],
  items: [Int],
  other: [Int],
) {
  require parts.size <= Size.max_items(), rule.is_matroid(parts.size)
  require is_around(rule, parts.size, required, items)
  require every item in 0..parts.size {
    items.has(item) or is_kept_out(rule, parts, required, items, item)
  }

  require is_around(rule, parts.size, required, other), other.size == items.size
  decreases other.count(item => not items.has(item))
  claim weight_of(parts, other) <= weight_of(parts, items)

  if other.find_where(item => not items.has(item)) is some(at) {
    next = other.without(at) + [replacement(rule, parts, required, items, other, at)]
    keeping_out_outweighs(rule, parts, required, items, next)
  } else {
    pigeonhole(other, item => item, items)
    same_items_same_sum(other, items, item => parts.get(item) else 0)
  }
}

// A chosen item that can take the place of one that's kept out, and is no lighter.
spec fn replacement(
  rule: Rule,
  parts: [Int],
  required: [Int],
  items: [Int],
  other: [Int],
  at: Int,
) -> Int {
  opaque

  require parts.size <= Size.max_items(), rule.is_matroid(parts.size)
  require is_around(rule, parts.size, required, items), is_around(rule, parts.size, required, other)
  require other.size == items.size, 0 <= at < other.size, not items.has(other[at])
  require is_kept_out(rule, parts, required, items, other[at])
  claim items.has(result) and rule.permits(other.without(at) + [result], parts.size)
  claim part_of(parts, result) >= part_of(parts, other[at])

  n = parts.size
  ahead = ahead_of(parts, required, items, other[at])
  rule.shrink(n, ahead, items)
  rule.shrink(n, other.without(at), other)
  found = if is_subset(items, ahead) {
    rule.addable(n, other.without(at), items)
  } else {
    stand_in(rule, n, ahead, other, at, ahead)
  }

  prove ahead.has(found) and not other.without(at).has(found)
  prove not required.has(found)
  found
}

proof fn keeping_out_is_best(rule: Rule, parts: [Int], required: [Int], items: [Int]) {
  require parts.size <= Size.max_items(), rule.is_matroid(parts.size)
  require is_around(rule, parts.size, required, items)
  require every item in 0..parts.size {
    items.has(item) or is_kept_out(rule, parts, required, items, item)
  }

  claim is_best_of_size(rule, parts, required, items)

  prove every other: List<Int> {
    if is_around(rule, parts.size, required, other) and other.size == items.size {
      weight_of(parts, other) <= weight_of(parts, items)
    }
  } by {
    keeping_out_outweighs(rule, parts, required, items, other)
  }
}
