// The rule that each item counts against the quotas of several groups, which lie inside one
// another. It's known as a laminar matroid.

import ./nesting
import ./quotas { Quota }

// Groups are numbered from 0. `groups_of` has a list for each item, and `quota_of` an entry for
// each group.
pub type NestedQuotas { groups_of: List<List<Size>>, quota_of: List<Quota> }
  claim every groups in @groups_of {
    every group in groups { group < @quota_of.size }
  }

// The caller's `groups[item][first]` and `groups[item][second]` each have an item that the other
// lacks. Such quotas usually aren't a matroid, so a search could return a set that can be beaten,
// and a checker would confirm it.
pub data CrossingGroups { item: Int, first: Int, second: Int }

CrossingGroups is Shown {
  fn text(self) -> Text {
    "groups {@first} and {@second} in the list of item {@item} overlap, but neither is inside the other"
  }
}

pub fn NestedQuotas.new<Group: Key + Copy>(
  groups: [List<Group>],
  quota: fn(Group) -> Quota,
) -> NestedQuotas fails CrossingGroups {
  (numbered, names) = number_groups(groups)
  NestedQuotas.of_numbers(numbered, names.map(name => quota(name)))
}

// Returns the same lists with a number in place of each group, and the group that has each number.
fn number_groups<Group: Key + Copy>(groups: [List<Group>]) -> (List<List<Size>>, List<Group>) {
  var numbers = Map<Group, Size>(), numbered = List<List<Size>>()
  for listed in groups {
    var own = List<Size>()
    for group in listed { own.push(numbers.get_or_insert(group, numbers.size)) }
    numbered.push(own)
  }

  (numbered, numbers.keys())
}

fn NestedQuotas.of_numbers(numbered: [List<Size>], take quota_of: List<Quota>) -> NestedQuotas
    fails CrossingGroups {
  groups_of = numbered.map(without_repeats)
  if nesting.find_crossing(rivals(groups_of, quota_of), groups_of.size) is some(crossing) {
    listed = numbered[crossing.shared_item]
    first = listed.find(crossing.first) else panic("the shared item is in both groups")
    second = listed.find(crossing.second) else panic("the shared item is in both groups")
    fail CrossingGroups { item: crossing.shared_item, first, second }
  }

  NestedQuotas { groups_of, quota_of }
}

fn without_repeats(groups: [Size]) -> List<Size> {
  var distinct = groups.sorted()
  distinct.dedup()
  distinct
}

// For each group, the items that compete for its quota. Only these have to nest. An item that a
// quota of 0 keeps out competes for nothing, and nor do the items of a group that has room for all.
fn rivals(groups_of: [List<Size>], quota_of: [Quota]) -> List<List<Size>> {
  var members = List.filled(quota_of.size, List<Size>())
  for item, groups in groups_of {
    if groups.any(group => quota_of[group] == 0) { continue }
    for group in groups { members[group].push(item) }
  }

  for group, edit items in members {
    if items.size <= quota_of[group] { items.clear() }
  }

  members
}

pub fn NestedQuotas.item_count(self) -> Size { @groups_of.size }

pub fn NestedQuotas.allows(self, items: [Int]) -> Bool {
  var room = copy @quota_of
  for item in items {
    for group in @groups_of[item] {
      if room[group] == 0 { return false }
      room[group] -= 1
    }
  }

  true
}

// Says of each item whether all of its groups have room for one more than the chosen items.
pub fn NestedQuotas.have_room(self, chosen: [Int]) -> List<Bool> {
  used = @tally(chosen)
  @groups_of.map(groups => groups.all(group => used[group] < @quota_of[group]))
}

// For an item that has a full group, the chosen items that it could replace. They're those of its
// full group with the least quota, since they're in all of its other full groups too.
pub fn NestedQuotas.blockers(self, chosen: [Int], item: Int) -> List<Int> {
  used = @tally(chosen)
  full = @groups_of[item].filter(group => used[group] >= @quota_of[group])
  tightest = full.min_by(group => @quota_of[group]) else return []
  chosen.filter(other => @groups_of[other].has(tightest))
}

// How many of the items are in each group.
fn NestedQuotas.tally(self, items: [Int]) -> List<Int> {
  var used = List.filled(@quota_of.size, 0)
  for item in items {
    for group in @groups_of[item] { used[group] += 1 }
  }

  used
}
