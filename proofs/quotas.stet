// Why numbering the groups changes nothing, and why quotas are a matroid.

part of quotas

// Two items share a number just if they share a group, and each number has its group's quota.
spec fn Quotas.stand_for<Group: Key + Copy>(
  self,
  groups: [Group],
  quota: fn(Group) -> Quota,
) -> Bool {
  @group_of.size == groups.size
    and (every item, group in groups { @quota_of[@group_of[item]] == quota(group) })
    and every a in 0..groups.size {
      every b in 0..groups.size { (@group_of[a] == @group_of[b]) == (groups[a] == groups[b]) }
    }
}

proof fn Quotas.are_met_just_if_within<Group: Key + Copy>(
  self,
  groups: [Group],
  quota: fn(Group) -> Quota,
  items: [Int],
) {
  require @stand_for(groups, quota)
  claim @are_met_by(items) == is_within(groups, quota, items)

  prove every item, group in groups {
    @used(items, @group_of[item]) == count_in(groups, group, items)
  }
}

// If one set has nothing in a group that another lacks, it uses no more of that group.
proof fn Quotas.uses_no_more(self, a: [Int], b: [Int], group: Int) {
  require a.all_distinct(item => item)
  require every item in a { not @is_in(item, group) or b.has(item) }
  decreases a.size
  claim @used(a, group) <= @used(b, group)

  if a.last() is some(last) {
    rest = a[..a.size - 1]
    if b.find(last) is some(at) {
      @uses_no_more(rest, b.without(at), group)
    } else {
      @uses_no_more(rest, b, group)
    }
  }
}

pub proof fn Quotas.can_shrink(self, small: [Int], large: [Int]) {
  require small.all_distinct(item => item), every item in small { large.has(item) }
  require @are_met_by(large)
  claim @are_met_by(small)

  prove every group in 0..@quota_of.size { @used(small, group) <= @used(large, group) } by {
    @uses_no_more(small, large, group)
  }
}

spec fn Quotas.count_below(self, items: [Int], limit: Int) -> Int {
  items.count(item => 0 <= item < @group_of.size and @group_of[item] < limit)
}

// If the larger set has more items in the first few groups, it has more in one of them.
proof fn Quotas.some_group_has_more(self, small: [Int], large: [Int], limit: Int) {
  require limit >= 0, @count_below(small, limit) < @count_below(large, limit)
  decreases limit
  claim any group in 0..limit { @used(small, group) < @used(large, group) }

  if limit > 0 {
    last = limit - 1
    prove @count_below(small, limit) == @count_below(small, last) + @used(small, last)
    if @used(small, last) >= @used(large, last) { @some_group_has_more(small, large, last) }
  }
}

pub proof fn Quotas.can_grow(self, small: [Int], large: [Int]) {
  require large.all_distinct(item => item), every item in large { 0 <= item < @item_count() }
  require @are_met_by(small), @are_met_by(large), small.size < large.size
  claim any item in large { not small.has(item) and @are_met_by(small + [item]) }

  prove @count_below(large, @quota_of.size) == large.size

  @some_group_has_more(small, large, @quota_of.size)
  groups = range_list(0, @quota_of.size)
  if groups.first_where(each => @used(small, each) < @used(large, each)) is some(group) {
    if large.first_where(each => @is_in(each, group) and not small.has(each)) is some(item) {
      prove @are_met_by(small + [item])
    } else {
      @uses_no_more(large, small, group)
    }
  }
}
