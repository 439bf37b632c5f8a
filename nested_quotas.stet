// The rule that each item counts against the quotas of several groups, which lie inside one
// another. It's known as a laminar matroid.

import ./bounds { check_is_known }
import ./crossings { cross }
import ./numbering { Numbering, are_numbers_of }
import ./quotas { Quota }
import ./sets { is_set, is_subset }

part proofs/nested_quotas, proofs/numbered_groups

// Groups are numbered from 0. `groups_of` has a list for each item. `quota_of` has an entry for
// each group, and `rivals_of` has the items that compete for that quota, in ascending order.
pub type NestedQuotas {
  groups_of: List<List<Size>>,
  quota_of: List<Quota>,
  rivals_of: List<List<Size>>,
}
  claim every groups in @groups_of {
    every group in groups { group < @quota_of.size }
  }
  claim every groups in @groups_of { groups.all_distinct(group => group) }
  claim are_nested(@groups_of, @quota_of)
  claim are_rivals(@groups_of, @quota_of, @rivals_of)

// A set, and how many of its items are in each group. Counting takes as long as all of their lists
// of groups, so the search does it once a round, and not for each item that it tries.
internal type Tally { is_chosen: List<Bool>, used: List<Int> }

// The caller's `groups[item][first]` and `groups[item][second]` each have an item that the other
// lacks. Such quotas usually aren't a matroid, so a search could return a set that can be beaten,
// and a checker would confirm it.
pub data CrossingGroups { item: Int, first: Int, second: Int }

CrossingGroups is Shown {
  fn text(self) -> Text {
    "groups {@first} and {@second} in the list of item {@item} overlap, but neither is inside the other"
  }
}

pub fn NestedQuotas.new<Group: Key + Copy>(
  groups: [List<Group>],
  quota: fn(Group) -> Quota,
) -> NestedQuotas fails CrossingGroups {
  claim fails == has_crossing(groups, quota)
  claim if succeeds { result.item_count() == groups.size }
  claim if succeeds {
    every items: List<Int> {
      result.are_met_by(items) == is_within_all(groups, quota, items)
    }
  }

  var numbering = Numbering<Group>(), numbered = List<List<Size>>()
  for listed in groups { numbered.push(numbering.number_each(listed)) }
  quota_of = numbering.map(quota)
  spec names = numbering.names()
  proof same_crossings(groups, quota, numbered, names, quota_of)
  prove every items: List<Int> {
    are_met(numbered, quota_of, items) == is_within_all(groups, quota, items)
  } by {
    same_sets_are_allowed(groups, quota, numbered, names, quota_of, items)
  }

  NestedQuotas.of_numbers(numbered, quota_of)
}

fn NestedQuotas.of_numbers(numbered: [List<Size>], take quota_of: List<Quota>) -> NestedQuotas
    fails CrossingGroups {
  proved require are_below(numbered, quota_of.size)
  claim never panics
  claim succeeds == are_nested(numbered, quota_of)
  claim if succeeds { result.item_count() == numbered.size }
  claim if succeeds {
    every items: List<Int> {
      result.are_met_by(items) == are_met(numbered, quota_of, items)
    }
  }

  groups_of = numbered.map(without_repeats)
  proof repeats_change_nothing(numbered, groups_of, quota_of)
  rivals_of = rivals(groups_of, quota_of)
  if crossings.find_crossing(rivals_of, groups_of.size) is some(crossing) {
    listed = numbered[crossing.shared_item]
    first = listed.find(crossing.first) else panic("the shared item is in both groups")
    second = listed.find(crossing.second) else panic("the shared item is in both groups")
    fail CrossingGroups { item: crossing.shared_item, first, second }
  }

  NestedQuotas { groups_of, quota_of, rivals_of }
}

fn without_repeats(groups: [Size]) -> List<Size> {
  claim result.all_distinct(group => group)
  claim is_subset(result, groups) and is_subset(groups, result)

  var distinct = groups.sorted()
  distinct.dedup()
  distinct
}

// For each group, the items that compete for its quota. Only these have to nest. An item that a
// quota of 0 keeps out competes for nothing, and nor do the items of a group that has room for all.
fn rivals(groups_of: [List<Size>], quota_of: [Quota]) -> List<List<Size>> {
  proved require are_below(groups_of, quota_of.size)
  proved require every groups in groups_of { groups.all_distinct(group => group) }
  claim are_rivals(groups_of, quota_of, result)

  var members = List.filled(quota_of.size, List<Size>())
  for item, groups in groups_of {
    if groups.any(group => quota_of[group] == 0) { continue }
    for at, group in groups {
      invariant every each, items in members {
        items == usable_below(
          groups_of,
          quota_of,
          each,
          if groups[..at].has(each) { item + 1 } else { item },
        )
      }

      members[group].push(item)
    }
  }

  for group, edit items in members {
    if items.size <= quota_of[group] { items.clear() }
  }

  members
}

pub fn NestedQuotas.item_count(self) -> Size { @groups_of.size }

pub fn NestedQuotas.allows(self, items: [Int]) -> Bool {
  claim result == @are_met_by(items)

  var room = copy @quota_of
  for at, item in items {
    check_is_known(item, @item_count())
    for done, group in @groups_of[item] {
      invariant every each, left in room {
        left == @quota_of[each] - @used(items[..at], each) - Int(@groups_of[item][..done].has(each))
      }

      if room[group] == 0 { return false }
      room[group] -= 1
    }
  }

  true
}

internal fn NestedQuotas.tally(self, chosen: [Int]) -> Tally {
  proved require is_set(chosen, @item_count())
  claim never panics
  claim @is_tally_of(result, chosen)

  var is_chosen = List.filled(@groups_of.size, false), used = List.filled(@quota_of.size, 0)
  for item in chosen { is_chosen[item] = true }
  for at, item in chosen {
    for done, group in @groups_of[item] {
      invariant every each, count in used {
        count == @used(chosen[..at], each) + Int(@groups_of[item][..done].has(each))
      }

      used[group] += 1
    }
  }

  Tally { is_chosen, used }
}

// Says whether all of the item's groups have room for one more than the chosen items.
internal fn NestedQuotas.has_room(
  self,
  tally: Tally,
  item: Int,
  chosen: ProofOnly<List<Int>>,
) -> Bool {
  proved require @is_tally_of(tally, chosen) and 0 <= item < @item_count()
  claim if @are_met_by(chosen) { result == @are_met_by(chosen + [item]) }

  @groups_of[item].all(group => tally.used[group] < @quota_of[group])
}

// For an item that has a full group, the chosen items that it could replace. They're those of its
// full group with the least quota, since they're in all of its other full groups too.
internal fn NestedQuotas.blockers(
  self,
  tally: Tally,
  item: Int,
  chosen: ProofOnly<List<Int>>,
) -> List<Int> {
  proved require @is_tally_of(tally, chosen) and is_set(chosen + [item], @item_count())
  claim is_set(result, @item_count()) and is_subset(result, chosen)
  claim if @are_met_by(chosen) and not @are_met_by(chosen + [item]) { @is_circuit(result, item) }

  full = @groups_of[item].filter(group => tally.used[group] >= @quota_of[group])
  tightest = full.min_by(group => @quota_of[group]) else return []
  blockers: List<Int> = @rivals_of[tightest].filter(rival => tally.is_chosen[rival]).map(Int)
  proof if @are_met_by(chosen) {
    @chosen_rivals_fill(chosen, item, tightest, blockers)
    @tightest_is_a_circuit(chosen, item, tightest, blockers)
  }

  blockers
}

// The terms below are for claims, and are never compiled.

// None of the caller's groups has more of these items than the caller's quota for it.
pub spec fn is_within_all<Group: Key + Copy>(
  groups: [List<Group>],
  quota: fn(Group) -> Quota,
  items: [Int],
) -> Bool {
  every listed in groups {
    every group in listed { count_in(groups, group, items) <= quota(group) }
  }
}

// An item is in two of the caller's groups that cross, going by the items that compete for each.
pub spec fn has_crossing<Group: Key + Copy>(
  groups: [List<Group>],
  quota: fn(Group) -> Quota,
) -> Bool {
  opaque

  any listed in groups {
    any a in listed {
      any b in listed {
        cross(rivals_in(groups, quota, a), rivals_in(groups, quota, b))
      }
    }
  }
}

// The group's items that no quota of 0 keeps out, if there are more of them than its quota.
spec fn rivals_in<Group: Key + Copy>(
  groups: [List<Group>],
  quota: fn(Group) -> Quota,
  group: Group,
) -> List<Int> {
  usable = range_list(0, groups.size).filter(item => {
    is_in(groups, group, item) and every each in groups[item] { quota(each) > 0 }
  })

  if usable.size > quota(group) { usable } else { [] }
}

spec fn is_in<Group: Key + Copy>(groups: [List<Group>], group: Group, item: Int) -> Bool {
  0 <= item < groups.size and groups[item].has(group)
}

spec fn count_in<Group: Key + Copy>(groups: [List<Group>], group: Group, items: [Int]) -> Int {
  items.count(item => is_in(groups, group, item))
}

spec fn NestedQuotas.used(self, items: [Int], group: Int) -> Int {
  count_of_group(@groups_of, group, items)
}

pub spec fn NestedQuotas.are_met_by(self, items: [Int]) -> Bool {
  are_met(@groups_of, @quota_of, items)
}

internal spec fn NestedQuotas.is_tally_of(self, tally: Tally, chosen: [Int]) -> Bool {
  tally.is_chosen.size == @item_count()
    and tally.used.size == @quota_of.size
    and (every item, is_in in tally.is_chosen { is_in == chosen.has(item) })
    and every group, count in tally.used { count == @used(chosen, group) }
}

// With the item, these are just one more than a group's quota.
pub spec fn NestedQuotas.is_circuit(self, blockers: [Int], item: Int) -> Bool {
  not @are_met_by(blockers + [item])
    and every at in 0..blockers.size { @are_met_by(blockers.without(at) + [item]) }
}
