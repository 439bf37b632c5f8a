// Nested quotas in terms of their groups' numbers, and why numbering the groups and dropping their
// repeats changes nothing.

part of nested_quotas

spec fn are_below(groups_of: [List<Size>], group_count: Int) -> Bool {
  every groups in groups_of {
    every group in groups { group < group_count }
  }
}

spec fn has_group(groups_of: [List<Size>], group: Int, item: Int) -> Bool {
  0 <= item < groups_of.size and any each in groups_of[item] { each == group }
}

spec fn count_of_group(groups_of: [List<Size>], group: Int, items: [Int]) -> Int {
  items.count(item => has_group(groups_of, group, item))
}

spec fn are_met(groups_of: [List<Size>], quota_of: [Quota], items: [Int]) -> Bool {
  every group, quota in quota_of { count_of_group(groups_of, group, items) <= quota }
}

// No quota of 0 keeps the item out.
spec fn is_usable(groups_of: [List<Size>], quota_of: [Quota], item: Int) -> Bool {
  every group, quota in quota_of { quota > 0 or not has_group(groups_of, group, item) }
}

spec fn usable_below(
  groups_of: [List<Size>],
  quota_of: [Quota],
  group: Int,
  limit: Int,
) -> List<Int> {
  decreases limit
  claim is_set(result, limit)
  claim every item in 0..limit {
    result.has(item) == (has_group(groups_of, group, item) and is_usable(groups_of, quota_of, item))
  }

  if limit <= 0 { return [] }
  last = limit - 1
  rest = usable_below(groups_of, quota_of, group, last)
  if has_group(groups_of, group, last) and is_usable(groups_of, quota_of, last) {
    rest + [last]
  } else {
    rest
  }
}

spec fn rivals_for(groups_of: [List<Size>], quota_of: [Quota], group: Int) -> List<Int> {
  opaque

  claim is_set(result, groups_of.size)
  claim every item in result { has_group(groups_of, group, item) }

  usable = usable_below(groups_of, quota_of, group, groups_of.size)
  if usable.size > (quota_of.get(group) else 0) { usable } else { [] }
}

spec fn are_rivals(groups_of: [List<Size>], quota_of: [Quota], rivals_of: [List<Size>]) -> Bool {
  rivals_of.size == quota_of.size
    and every group, items in rivals_of { items == rivals_for(groups_of, quota_of, group) }
}

spec fn are_nested(groups_of: [List<Size>], quota_of: [Quota]) -> Bool {
  opaque

  every a in 0..quota_of.size {
    every b in 0..quota_of.size {
      not cross(rivals_for(groups_of, quota_of, a), rivals_for(groups_of, quota_of, b))
    }
  }
}

spec fn have_same_groups(a: [List<Size>], b: [List<Size>]) -> Bool {
  a.size == b.size
    and every item in 0..a.size { is_subset(a[item], b[item]) and is_subset(b[item], a[item]) }
}

proof fn repeats_change_nothing(a: [List<Size>], b: [List<Size>], quota_of: [Quota]) {
  require have_same_groups(a, b)
  claim are_nested(a, quota_of) == are_nested(b, quota_of)
  claim every items: List<Int> { are_met(a, quota_of, items) == are_met(b, quota_of, items) } by {
    prove every group in 0..quota_of.size {
      count_of_group(a, group, items) == count_of_group(b, group, items)
    }
  }

  prove every group in 0..quota_of.size {
    rivals_for(a, quota_of, group) == rivals_for(b, quota_of, group)
  } by {
    repeats_leave_usable(a, b, quota_of, group, a.size)
  }
}

proof fn repeats_leave_usable(
  a: [List<Size>],
  b: [List<Size>],
  quota_of: [Quota],
  group: Int,
  limit: Int,
) {
  require have_same_groups(a, b), 0 <= limit <= a.size
  decreases limit
  claim usable_below(a, quota_of, group, limit) == usable_below(b, quota_of, group, limit)

  if limit > 0 { repeats_leave_usable(a, b, quota_of, group, limit - 1) }
}

spec fn stand_for<Group: Key + Copy>(
  groups: [List<Group>],
  numbered: [List<Size>],
  names: [Group],
) -> Bool {
  numbered.size == groups.size
    and names.all_distinct(name => name)
    and every item, listed in groups { are_numbers_of(listed, numbered[item], names) }
}

spec fn are_quotas_of<Group: Key + Copy>(
  names: [Group],
  quota: fn(Group) -> Quota,
  quota_of: [Quota],
) -> Bool {
  quota_of.size == names.size and every number, name in names { quota_of[number] == quota(name) }
}

proof fn same_sets_are_allowed<Group: Key + Copy>(
  groups: [List<Group>],
  quota: fn(Group) -> Quota,
  numbered: [List<Size>],
  names: [Group],
  quota_of: [Quota],
  items: [Int],
) {
  require stand_for(groups, numbered, names), are_quotas_of(names, quota, quota_of)
  claim are_met(numbered, quota_of, items) == is_within_all(groups, quota, items)

  prove every number, name in names {
    count_of_group(numbered, number, items) == count_in(groups, name, items)
  }
}

proof fn same_crossings<Group: Key + Copy>(
  groups: [List<Group>],
  quota: fn(Group) -> Quota,
  numbered: [List<Size>],
  names: [Group],
  quota_of: [Quota],
) {
  require stand_for(groups, numbered, names), are_quotas_of(names, quota, quota_of)
  claim are_nested(numbered, quota_of) == not has_crossing(groups, quota)

  prove every number, name in names {
    rivals_for(numbered, quota_of, number) == rivals_in(groups, quota, name)
  } by {
    same_usable(groups, quota, numbered, names, quota_of, number, groups.size)
  }

  // Importers prove this again for their own type of group, and these steps keep that quick.
  prove every item, listed in groups {
    every at, group in listed {
      rivals_in(groups, quota, group) == rivals_for(numbered, quota_of, numbered[item][at])
    }
  }

  // Groups that cross share an item, so both are in that item's list.
  prove every a, first in names {
    every b, second in names {
      if cross(rivals_for(numbered, quota_of, a), rivals_for(numbered, quota_of, b)) {
        any listed in groups { listed.has(first) and listed.has(second) }
      }
    }
  }
}

proof fn same_usable<Group: Key + Copy>(
  groups: [List<Group>],
  quota: fn(Group) -> Quota,
  numbered: [List<Size>],
  names: [Group],
  quota_of: [Quota],
  number: Int,
  limit: Int,
) {
  require stand_for(groups, numbered, names), are_quotas_of(names, quota, quota_of)
  require 0 <= number < names.size, 0 <= limit <= groups.size
  decreases limit
  claim usable_below(numbered, quota_of, number, limit) == range_list(0, limit).filter(item => {
    is_in(groups, names[number], item) and every each in groups[item] { quota(each) > 0 }
  })

  if limit > 0 {
    last = limit - 1
    same_usable(groups, quota, numbered, names, quota_of, number, last)
    prove has_group(numbered, number, last) == is_in(groups, names[number], last)
    prove is_usable(numbered, quota_of, last) == every each in groups[last] { quota(each) > 0 }
  }
}
