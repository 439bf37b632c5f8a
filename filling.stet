// What `fullest` returns, and what makes it true.

import ./rule { Rule }
import ./sets { is_set, is_subset }
import ./terms { are_matroids, is_split, parts_add_up, weight_of }

part proofs/ranks

// A set of items, with the certificate that it can't be beaten: of the sets that have the required
// items and obey both rules, none is larger, and none as large is heavier.
pub data Filling {
  // The numbers of the chosen items, including the required ones.
  items: List<Int>,
  // Their total weight.
  weight: i128,
  // Some items that aren't required. Take the required items, the most of these that the first rule
  // lets you add to them, and the most of the others that the second does. That's the set's size.
  bottleneck: List<Int>,
  // For each item, these two add up to its weight. By `first_weights`, no set of the same size that
  // has the required items and obeys the first rule is heavier than `items`, and likewise for the
  // second. They may have to be too large for an Int.
  first_weights: List<i128>,
  second_weights: List<i128>,
}

// The terms below are for claims, and are never compiled.

// The items are a set that obeys the rule, and has every required item.
pub spec fn is_around(rule: Rule, n: Int, required: [Int], items: [Int]) -> Bool {
  rule.permits(items, n) and is_subset(required, items)
}

// Its other items also all come from the pool.
pub spec fn is_drawn_from(rule: Rule, n: Int, required: [Int], pool: [Int], items: [Int]) -> Bool {
  is_around(rule, n, required, items)
    and every item in items { required.has(item) or pool.has(item) }
}

// The rule lets you add this many of the pool's items to the required ones, and no more.
spec fn is_most_addable(rule: Rule, n: Int, required: [Int], pool: [Int], count: Int) -> Bool {
  opaque

  size = required.size + count
  (any items: List<Int> {
    is_drawn_from(rule, n, required, pool, items) and items.size == size
  })
    and every items: List<Int> {
      if is_drawn_from(rule, n, required, pool, items) { items.size <= size }
    }
}

pub spec fn rest_of(n: Int, items: [Int]) -> List<Int> {
  opaque

  claim every item in result { 0 <= item < n and not items.has(item) }
  claim every item in 0..n { items.has(item) or result.has(item) }

  range_list(0, n).filter(item => not items.has(item))
}

// The bottleneck is a set of items that aren't required, and its three numbers add up to this size.
pub spec fn is_bottleneck(
  n: Int,
  first: Rule,
  second: Rule,
  required: [Int],
  bottleneck: [Int],
  size: Int,
) -> Bool {
  opaque

  claim if result { is_set(required + bottleneck, n) }

  others = rest_of(n, required + bottleneck)
  is_set(required + bottleneck, n) and any inside: Int {
    is_most_addable(first, n, required, bottleneck, inside)
      and is_most_addable(second, n, required, others, size - required.size - inside)
  }
}

// No set of the same size that has the required items and obeys the rule is heavier than these.
pub spec fn is_best_of_size(rule: Rule, parts: [Int], required: [Int], items: [Int]) -> Bool {
  opaque

  every other: List<Int> {
    if is_around(rule, parts.size, required, other) and other.size == items.size {
      weight_of(parts, other) <= weight_of(parts, items)
    }
  }
}

// The set has the required items and obeys both rules, and the total and the parts add up.
pub spec fn Filling.is_well_formed(
  self,
  weights: [Int],
  first: Rule,
  second: Rule,
  required: [Int],
) -> Bool {
  is_around(first, weights.size, required, @items)
    and is_around(second, weights.size, required, @items)
    and @weight == weight_of(weights, @items)
    and is_split(weights, @first_weights, @second_weights)
}

// Its bottleneck also adds up, and it's the best of its size under each rule by that rule's parts.
pub spec fn Filling.is_certified(
  self,
  weights: [Int],
  first: Rule,
  second: Rule,
  required: [Int],
) -> Bool {
  @is_well_formed(weights, first, second, required)
    and is_bottleneck(weights.size, first, second, required, @bottleneck, @items.size)
    and is_best_of_size(first, @first_weights, required, @items)
    and is_best_of_size(second, @second_weights, required, @items)
}

// No set that has the required items and obeys both rules is larger, and none as large is heavier.
pub spec fn Filling.is_unbeaten(
  self,
  weights: [Int],
  first: Rule,
  second: Rule,
  required: [Int],
) -> Bool {
  every other: List<Int> {
    if is_around(first, weights.size, required, other) and second.permits(other, weights.size) {
      other.size < @items.size
        or (other.size == @items.size and weight_of(weights, other) <= @weight)
    }
  }
}

// Every bottleneck that adds up has all of this one's items.
pub spec fn Filling.has_least_bottleneck(
  self,
  weights: [Int],
  first: Rule,
  second: Rule,
  required: [Int],
) -> Bool {
  every other: List<Int> {
    if is_bottleneck(weights.size, first, second, required, other, @items.size) {
      is_subset(@bottleneck, other)
    }
  }
}
