// Lists of items, as the searches make them and add them up. The checkers have their own code for
// both, so that one slip can't get past a search and its checker.

import ./sets { is_ascending, is_set }
import ./terms { weight_of }

pub fn items_where(item_count: Size, matches: fn(Int) -> Bool) -> List<Int> {
  claim is_set(result, item_count) and is_ascending(result)
  claim every item in 0..item_count { result.has(item) == matches(item) }
  claim result == range_list(0, item_count).filter(matches)

  List.filled_by(item_count, item => item).filter(matches)
}

internal fn total(weights: [Int], items: [Int]) -> i128 {
  proved require is_set(items, weights.size)
  claim never panics
  claim result == weight_of(weights, items)

  items.sum(item => i128(weights[item]))
}
