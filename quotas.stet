// The rule that each group of items has a quota, which is known as a partition matroid.

import ./bounds { check_is_known }
import ./numbering { Numbering }
import ./sets { is_set, is_subset }

part proofs/quotas

pub type Quota = Int where it >= 0

// Groups are numbered from 0. `group_of` has an entry for each item, and `quota_of` for each group.
pub type Quotas { group_of: List<Size>, quota_of: List<Quota> }
  claim every group in @group_of { group < @quota_of.size }

pub fn Quotas.new<Group: Key + Copy>(groups: [Group], quota: fn(Group) -> Quota) -> Quotas {
  claim result.item_count() == groups.size
  claim every items: List<Int> { result.are_met_by(items) == is_within(groups, quota, items) }

  var numbering = Numbering<Group>()
  group_of = numbering.number_each(groups)
  quotas = Quotas { group_of, quota_of: numbering.map(quota) }
  prove every items: List<Int> { quotas.are_met_by(items) == is_within(groups, quota, items) } by {
    quotas.are_met_just_if_within(groups, quota, items)
  }

  quotas
}

pub fn Quotas.item_count(self) -> Size { @group_of.size }

pub fn Quotas.allows(self, items: [Int]) -> Bool {
  claim result == @are_met_by(items)

  var used = List.filled(@quota_of.size, 0)
  for at, item in items {
    invariant every group in 0..used.size { used[group] == @used(items[..at], group) }

    check_is_known(item, @item_count())
    group = @group_of[item]
    if used[group] == @quota_of[group] { return false }
    used[group] += 1
  }

  true
}

// For an item whose group is full, the chosen items that it could replace.
internal fn Quotas.blockers(self, chosen: [Int], item: Int) -> List<Int> {
  proved require is_set(chosen + [item], @item_count())
  claim is_set(result, @item_count()) and is_subset(result, chosen)
  claim if @are_met_by(chosen) and not @are_met_by(chosen + [item]) { @is_circuit(result, item) }

  blockers = chosen.filter(other => @group_of[other] == @group_of[item])
  prove @used(blockers, @group_of[item]) == @used(chosen, @group_of[item])
  blockers
}

// The terms below are for claims, and are never compiled.

// None of the caller's groups has more of these items than the caller's quota for it.
pub spec fn is_within<Group: Key + Copy>(
  groups: [Group],
  quota: fn(Group) -> Quota,
  items: [Int],
) -> Bool {
  every group in groups { count_in(groups, group, items) <= quota(group) }
}

spec fn count_in<Group: Key + Copy>(groups: [Group], group: Group, items: [Int]) -> Int {
  items.count(item => 0 <= item < groups.size and groups[item] == group)
}

spec fn Quotas.is_in(self, item: Int, group: Int) -> Bool {
  0 <= item < @group_of.size and @group_of[item] == group
}

spec fn Quotas.used(self, items: [Int], group: Int) -> Int {
  items.count(item => @is_in(item, group))
}

pub spec fn Quotas.are_met_by(self, items: [Int]) -> Bool {
  every group, quota in @quota_of { @used(items, group) <= quota }
}

// With the item, these are just one more than their group's quota.
pub spec fn Quotas.is_circuit(self, blockers: [Int], item: Int) -> Bool {
  not @are_met_by(blockers + [item])
    and every at in 0..blockers.size { @are_met_by(blockers.without(at) + [item]) }
}
