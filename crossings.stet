// Finds two groups that cross: they share an item, and neither is inside the other. Groups are
// numbered from 0, and `members` lists the items of each, with none repeated.

import ./sets { is_set, is_subset }

pub data Crossing { shared_item: Size, first: Size, second: Size }

// Goes through the groups from the largest to the smallest. If they nest, all of a group's items
// were last seen in the same group, which is the next one out.
internal fn find_crossing(members: [List<Size>], item_count: Size) -> Crossing? {
  proved require every items in members { is_set(items, item_count) }
  claim if result is some(found) {
    found.first < members.size
      and found.second < members.size
      and cross(members[found.first], members[found.second])
      and members[found.first].has(found.shared_item)
      and members[found.second].has(found.shared_item)
  }

  claim if result is none {
    every a in members {
      every b in members { not cross(a, b) }
    }
  }

  var order = List.filled_by(members.size, group => Size(group))
  order.sort_with((a, b) => members[a].size > members[b].size)

  // For each item, the position in `order` of the last group that had it, or -1.
  var last_seen = List.filled(item_count, -1)
  for at, group in order {
    invariant every item, seen in last_seen {
      seen == -1 or (0 <= seen < at and members[order[seen]].has(item))
    }

    invariant every before in 0..at {
      every item in members[order[before]] { last_seen[item] >= before }
    }

    invariant every later in 0..at {
      every before in 0..later {
        is_inside_or_apart(members[order[later]], members[order[before]])
      }
    }

    items = members[group]
    shared_item = items.max_by(item => last_seen[item]) else continue
    outer = last_seen[shared_item]
    if items.any(item => last_seen[item] < outer) {
      proof larger_is_crossed(members[order[outer]], items)
      return Crossing { shared_item, first: order[outer], second: group }
    }

    for item in items { last_seen[item] = at }
  }

  none
}

// The terms below are for claims, and are never compiled.

pub spec fn cross(a: [Int], b: [Int]) -> Bool {
  not is_inside_or_apart(a, b) and not is_inside_or_apart(b, a)
}

spec fn is_inside_or_apart(a: [Int], b: [Int]) -> Bool {
  is_subset(a, b) or every item in a { not b.has(item) }
}

proof fn larger_is_crossed(large: [Int], small: [Int]) {
  require large.all_distinct(item => item), small.size <= large.size
  require not is_inside_or_apart(small, large)
  claim cross(large, small)

  if is_subset(large, small) { pigeonhole(large, item => item, small) }
}
