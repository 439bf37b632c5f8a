// Finds two groups that cross: they share an item, and neither is inside the other. Groups are
// numbered from 0, and `members` lists the items of each, with none repeated.

pub data Crossing { shared_item: Size, first: Size, second: Size }

// Goes through the groups from the largest to the smallest. If they nest, all of a group's items
// were last seen in the same group, which is the next one out.
pub fn find_crossing(members: [List<Size>], item_count: Size) -> Crossing? {
  var order = List.filled_by(members.size, group => Size(group))
  order.sort_with((a, b) => members[a].size > members[b].size)

  // For each item, the position in `order` of the last group that had it, or -1.
  var last_seen = List.filled(item_count, -1)
  for at, group in order {
    items = members[group]
    shared_item = items.max_by(item => last_seen[item]) else continue
    outer = last_seen[shared_item]
    if items.any(item => last_seen[item] < outer) {
      return Crossing { shared_item, first: order[outer], second: group }
    }

    for item in items { last_seen[item] = at }
  }

  none
}
