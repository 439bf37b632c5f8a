// Lists of items, seen as sets. It's only for claims.

pub spec fn is_set(items: [Int], item_count: Int) -> Bool {
  items.all_distinct(item => item) and every item in items { 0 <= item < item_count }
}
