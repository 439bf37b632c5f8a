// Why quotas whose groups nest are a matroid, and why an item's tightest group holds its blockers.

part of nested_quotas

// If each item of one set that passes a test is in another, the other has as many that pass.
proof fn counts_no_more(a: [Int], b: [Int], passes: fn(Int) -> Bool) {
  require a.all_distinct(item => item), every item in a { not passes(item) or b.has(item) }
  decreases a.size
  claim a.count(passes) <= b.count(passes)

  if a.last() is some(last) {
    rest = a[..a.size - 1]
    if b.find(last) is some(at) {
      counts_no_more(rest, b.without(at), passes)
    } else {
      counts_no_more(rest, b, passes)
    }
  }
}

pub proof fn NestedQuotas.can_shrink(self, small: [Int], large: [Int]) {
  require small.all_distinct(item => item), is_subset(small, large), @are_met_by(large)
  claim every group in 0..@quota_of.size { @used(small, group) <= @used(large, group) } by {
    counts_no_more(small, large, item => has_group(@groups_of, group, item))
  }

  claim @are_met_by(small)
}

// Of the item's groups that are full, this one has the least quota.
spec fn NestedQuotas.is_tightest(self, chosen: [Int], item: Int, tightest: Int) -> Bool {
  has_group(@groups_of, tightest, item)
    and @used(chosen, tightest) >= @quota_of[tightest]
    and every group in @groups_of[item] {
      @used(chosen, group) < @quota_of[group] or @quota_of[tightest] <= @quota_of[group]
    }
}

proof fn NestedQuotas.tightest_is_a_circuit(
  self,
  chosen: [Int],
  item: Int,
  tightest: Int,
  blockers: [Int],
) {
  require @are_met_by(chosen), @is_tightest(chosen, item, tightest)
  require blockers.all_distinct(each => each), is_subset(blockers, chosen)
  require blockers.size == @quota_of[tightest], @used(blockers, tightest) == blockers.size
  claim @is_circuit(blockers, item)

  prove every at in 0..blockers.size { @are_met_by(blockers.without(at) + [item]) } by {
    @can_shrink(blockers.without(at), chosen)
  }
}

spec fn NestedQuotas.competes(self, item: Int, group: Int) -> Bool {
  rivals_for(@groups_of, @quota_of, group).has(item)
}

spec fn NestedQuotas.competes_for_any(self, item: Int, groups: [Int]) -> Bool {
  any group in groups { @competes(item, group) }
}

spec fn NestedQuotas.is_inside(self, inner: Int, outer: Int) -> Bool {
  is_subset(rivals_for(@groups_of, @quota_of, inner), rivals_for(@groups_of, @quota_of, outer))
}

spec fn NestedQuotas.rival_count(self, items: [Int], group: Int) -> Int {
  items.count(item => @competes(item, group))
}

spec fn NestedQuotas.joint_count(self, items: [Int], groups: [Int]) -> Int {
  items.count(item => @competes_for_any(item, groups))
}

proof fn NestedQuotas.sharing_groups_nest(self, item: Int, a: Int, b: Int) {
  claim if @competes(item, a) and @competes(item, b) { @is_inside(a, b) or @is_inside(b, a) }
}

// If a group isn't inside any of the others, each of those is inside it or apart from it.
proof fn NestedQuotas.outer_group_counts_apart(
  self,
  items: [Int],
  rest: [Int],
  outer: Int,
  apart: [Int],
) {
  require every group in rest { not @is_inside(outer, group) }
  require apart == rest.filter(group => not @is_inside(group, outer))
  claim @joint_count(items, rest + [outer])
    == @joint_count(items, apart) + @rival_count(items, outer)

  prove every item in items {
    every group in apart { not (@competes(item, outer) and @competes(item, group)) }
  } by {
    @sharing_groups_nest(item, outer, group)
  }

  prove every item in items {
    @competes_for_any(item, rest + [outer])
      == (@competes_for_any(item, apart) or @competes(item, outer))
  }
}

// A set that has no more than another in each of some groups has no more in all of them together.
// This is the step that's false of groups that cross.
proof fn NestedQuotas.no_more_together(self, a: [Int], b: [Int], groups: [Int]) {
  require every group in groups { @rival_count(a, group) <= @rival_count(b, group) }
  decreases groups.size
  claim @joint_count(a, groups) <= @joint_count(b, groups)

  if groups.last() is some(last) {
    rest = groups[..groups.size - 1]
    if rest.any(group => @is_inside(last, group)) {
      @no_more_together(a, b, rest)

      // A group that's inside another adds nothing to the first set's count.
      count_same(a, item => @competes_for_any(item, groups), item => @competes_for_any(item, rest))

      // Nor does it to the second's.
      count_same(b, item => @competes_for_any(item, groups), item => @competes_for_any(item, rest))
    } else {
      apart = rest.filter(group => not @is_inside(group, last))
      @no_more_together(a, b, apart)
      @outer_group_counts_apart(a, rest, last, apart)
      @outer_group_counts_apart(b, rest, last, apart)
    }
  }
}

proof fn NestedQuotas.allowed_items_are_usable(self, items: [Int]) {
  require @are_met_by(items)
  claim every item in items { is_usable(@groups_of, @quota_of, item) }
}

// No allowed set has more of a group's rivals than one that fills it.
proof fn NestedQuotas.full_group_has_most(self, small: [Int], large: [Int], group: Int) {
  require @are_met_by(small), @are_met_by(large)
  require 0 <= group < @quota_of.size, @used(small, group) >= @quota_of[group]
  claim @rival_count(large, group) <= @rival_count(small, group)

  @allowed_items_are_usable(small)
}

// A group that turns a usable item away has too little room for all of them.
proof fn NestedQuotas.turned_away_competes(self, chosen: [Int], item: Int, group: Int) {
  require chosen.all_distinct(each => each), not chosen.has(item), @are_met_by(chosen)
  require is_usable(@groups_of, @quota_of, item), 0 <= group < @quota_of.size
  claim @used(chosen + [item], group) <= @quota_of[group] or @competes(item, group)

  usable = usable_below(@groups_of, @quota_of, group, @groups_of.size)
  counts_no_more(chosen + [item], usable, each => has_group(@groups_of, group, each))
}

// If an item's tightest group has any chosen items, no quota of 0 keeps that item out. So the group
// has too little room for its usable items, and they're all its rivals.
proof fn NestedQuotas.chosen_in_tightest_competes(
  self,
  chosen: [Int],
  item: Int,
  tightest: Int,
  other: Int,
) {
  require is_set(chosen + [item], @item_count()),
    @are_met_by(chosen),
    @is_tightest(chosen, item, tightest)
  claim if chosen.has(other) and has_group(@groups_of, tightest, other) {
    @competes(other, tightest)
  }

  if chosen.has(other) and has_group(@groups_of, tightest, other) {
    @allowed_items_are_usable(chosen)
    @turned_away_competes(chosen, item, tightest)
  }
}

proof fn NestedQuotas.chosen_rivals_fill(
  self,
  chosen: [Int],
  item: Int,
  tightest: Int,
  blockers: [Int],
) {
  require is_set(chosen + [item], @item_count()), @are_met_by(chosen)
  require @is_tightest(chosen, item, tightest)
  require blockers.all_distinct(each => each)
  require every each in blockers { chosen.has(each) and @competes(each, tightest) }
  require every each in chosen { blockers.has(each) or not @competes(each, tightest) }
  claim blockers.size == @quota_of[tightest] and @used(blockers, tightest) == blockers.size

  // Importers prove this again, and the steps keep that quick.
  prove every each in chosen {
    blockers.has(each) or not has_group(@groups_of, tightest, each)
  } by {
    @chosen_in_tightest_competes(chosen, item, tightest, each)
  }

  // So the two lists have the same items in the group.
  prove @used(blockers, tightest) == @used(chosen, tightest) by {
    counts_no_more(blockers, chosen, each => has_group(@groups_of, tightest, each))
    counts_no_more(chosen, blockers, each => has_group(@groups_of, tightest, each))
  }
}

// The larger set has no more items in the smaller's full groups, so it has more outside them.
pub proof fn NestedQuotas.can_grow(self, small: [Int], large: [Int]) {
  require small.all_distinct(item => item), large.all_distinct(item => item)
  require @are_met_by(small), @are_met_by(large), small.size < large.size
  claim any item in large { not small.has(item) and @are_met_by(small + [item]) }

  full = range_list(0, @quota_of.size)
    .filter(group => @used(small, group) >= (@quota_of.get(group) else 0))
  prove every group in full { @rival_count(large, group) <= @rival_count(small, group) } by {
    @full_group_has_most(small, large, group)
  }

  @no_more_together(large, small, full)
  if large.first_where(each => not @competes_for_any(each, full) and not small.has(each))
      is some(item) {
    @allowed_items_are_usable(large)
    prove every group, quota in @quota_of { @used(small + [item], group) <= quota } by {
      @turned_away_competes(small, item, group)
    }

    prove @are_met_by(small + [item])
  } else {
    counts_no_more(large, small, each => not @competes_for_any(each, full))

    // That contradicts the sizes, so there is such an item.
    prove large.size <= small.size
  }
}
