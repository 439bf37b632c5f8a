// The rule that each group of items has a quota, which is known as a partition matroid.

pub type Quota = Int where it >= 0

// Groups are numbered from 0. `group_of` has an entry for each item, and `quota_of` for each group.
pub type Quotas { group_of: List<Size>, quota_of: List<Quota> }

pub fn Quotas.new<Group: Key + Copy>(groups: [Group], quota: fn(Group) -> Quota) -> Quotas {
  var numbers = Map<Group, Size>(), group_of = List<Size>()
  for group in groups { group_of.push(numbers.get_or_insert(group, numbers.size)) }
  Quotas { group_of, quota_of: numbers.map((group, _) => quota(group)) }
}

pub fn Quotas.item_count(self) -> Size { @group_of.size }

pub fn Quotas.allows(self, items: [Int]) -> Bool {
  var used = List.filled(@quota_of.size, 0)
  for item in items {
    group = @group_of[item]
    if used[group] == @quota_of[group] { return false }
    used[group] += 1
  }

  true
}

// For an item whose group is full, the chosen items that it could replace.
pub fn Quotas.blockers(self, chosen: [Int], item: Int) -> List<Int> {
  chosen.filter(other => @group_of[other] == @group_of[item])
}
