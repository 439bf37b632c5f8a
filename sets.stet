// Lists of items, seen as sets. It's only for claims.

pub spec fn is_set(items: [Int], item_count: Int) -> Bool {
  items.all_distinct(item => item) and every item in items { 0 <= item < item_count }
}

pub spec fn is_subset(small: [Int], large: [Int]) -> Bool {
  every item in small { large.has(item) }
}

pub spec fn is_ascending(items: [Int]) -> Bool {
  every at in 1..items.size { items[at - 1] < items[at] }
}

pub proof fn same_items_same_sum(a: [Int], b: [Int], f: fn(Int) -> Int) {
  require a.all_distinct(item => item), b.all_distinct(item => item)
  require is_subset(a, b), is_subset(b, a)
  decreases a.size
  claim a.sum(f) == b.sum(f)

  if a.last() is some(last) {
    if b.find(last) is some(at) { same_items_same_sum(a[..a.size - 1], b.without(at), f) }
  }
}
