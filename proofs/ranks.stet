// Why the greedy algorithm finds a bottleneck's numbers, and why no set is larger than their sum.

part of filling

// No more of the pool's items can be added to these.
pub spec fn is_full(rule: Rule, n: Size, required: [Int], pool: [Int], items: [Int]) -> Bool {
  opaque

  is_drawn_from(rule, n, required, pool, items)
    and every item in pool { not rule.permits(items + [item], n) }
}

pub proof fn taking_stays_full(
  rule: Rule,
  n: Size,
  required: [Int],
  pool: [Int],
  picks: [Int],
  at: Int,
) {
  require rule.is_matroid(n), 0 <= at < pool.size, is_full(rule, n, required, pool[..at], picks)
  require rule.permits(picks + [pool[at]], n)
  claim is_full(rule, n, required, pool[..at + 1], picks + [pool[at]])

  next = picks + [pool[at]]
  prove every item in pool[..at] { not rule.permits(next + [item], n) } by {
    if rule.permits(next + [item], n) { rule.shrink(n, picks + [item], next + [item]) }
  }
}

// A full set could take an item from any larger one.
proof fn full_is_most(rule: Rule, n: Size, required: [Int], pool: [Int], items: [Int], count: Int) {
  require rule.is_matroid(n), is_full(rule, n, required, pool, items)
  claim is_most_addable(rule, n, required, pool, count) == (items.size == required.size + count)

  prove every other: List<Int> {
    if is_drawn_from(rule, n, required, pool, other) { other.size <= items.size }
  } by {
    if other.size > items.size { prove pool.has(rule.addable(n, items, other)) }
  }
}

pub proof fn full_sets_add_up(
  n: Size,
  first: Rule,
  second: Rule,
  required: [Int],
  bottleneck: [Int],
  inside: [Int],
  outside: [Int],
  size: Int,
) {
  spec others = rest_of(n, required + bottleneck)

  require first.is_matroid(n), second.is_matroid(n), is_set(required + bottleneck, n)
  require is_full(first, n, required, bottleneck, inside)
  require is_full(second, n, required, others, outside)

  claim is_bottleneck(n, first, second, required, bottleneck, size)
    == (inside.size + outside.size - required.size == size)

  pigeonhole(required, item => item, inside)
  full_is_most(first, n, required, bottleneck, inside, inside.size - required.size)
  full_is_most(second, n, required, others, outside, size - inside.size)
}

// A bottleneck cuts a set in two. Both sides have the required items.
pub spec fn inner(items: [Int], required: [Int], bottleneck: [Int]) -> List<Int> {
  claim is_subset(result, items) and result.size <= items.size

  items.filter(item => required.has(item) or bottleneck.has(item))
}

pub spec fn outer(items: [Int], bottleneck: [Int]) -> List<Int> {
  claim is_subset(result, items) and result.size <= items.size

  items.filter(item => not bottleneck.has(item))
}

proof fn sides_are_counted(items: [Int], required: [Int], bottleneck: [Int]) {
  require every item in required { not bottleneck.has(item) }
  decreases items.size
  claim inner(items, required, bottleneck).size + outer(items, bottleneck).size
    == items.size + items.filter(item => required.has(item)).size

  if items.size > 0 {
    sides_are_counted(items[..items.size - 1], required, bottleneck)
  }
}

pub proof fn sides_add_up(
  n: Size,
  first: Rule,
  second: Rule,
  required: [Int],
  bottleneck: [Int],
  items: [Int],
) {
  spec inside = inner(items, required, bottleneck)
  spec outside = outer(items, bottleneck)

  require first.is_matroid(n), second.is_matroid(n), is_set(required + bottleneck, n)
  require is_around(first, n, required, items), second.permits(items, n)

  claim is_drawn_from(first, n, required, bottleneck, inside)
  claim is_drawn_from(second, n, required, rest_of(n, required + bottleneck), outside)
  claim inside.size + outside.size - required.size == items.size

  prove every item in required { not bottleneck.has(item) }
  first.shrink(n, inside, items)
  second.shrink(n, outside, items)
  sides_are_counted(items, required, bottleneck)
  shared_items = items.filter(item => required.has(item))
  pigeonhole(required, item => item, shared_items)
  pigeonhole(shared_items, item => item, required)
}

// The first rule limits one side of any set, and the second limits the other.
pub proof fn bottleneck_is_a_limit(
  n: Size,
  first: Rule,
  second: Rule,
  required: [Int],
  bottleneck: [Int],
  size: Int,
  inside: [Int],
  outside: [Int],
) {
  require is_bottleneck(n, first, second, required, bottleneck, size)
  require is_drawn_from(first, n, required, bottleneck, inside)
  require is_drawn_from(second, n, required, rest_of(n, required + bottleneck), outside)
  claim inside.size + outside.size - required.size <= size
}

pub proof fn Filling.certified_is_unbeaten(
  self,
  weights: [Int],
  first: Rule,
  second: Rule,
  required: [Int],
) {
  require weights.size <= Size.max_items(), are_matroids(weights, first, second)
  claim if @is_certified(weights, first, second, required) {
    @is_unbeaten(weights, first, second, required)
  }

  n = weights.size
  if @is_certified(weights, first, second, required) {
    parts_add_up(weights, @first_weights, @second_weights, @items)
    prove every other: List<Int> {
      if is_around(first, n, required, other) and second.permits(other, n) {
        other.size < @items.size
          or (other.size == @items.size and weight_of(weights, other) <= @weight)
      }
    } by {
      inside = inner(other, required, @bottleneck)
      outside = outer(other, @bottleneck)
      sides_add_up(n, first, second, required, @bottleneck, other)
      bottleneck_is_a_limit(n, first, second, required, @bottleneck, @items.size, inside, outside)
      parts_add_up(weights, @first_weights, @second_weights, other)
    }
  }
}
