// A rule says which sets of items are allowed. Items are numbered from 0, and a set is a list of
// those numbers, in any order and with none repeated.
//
// Keeping programs releasable
//
// A caller's custom rule may call this package, and a release of the caller's program proves some
// of the package's claims again, with that rule inside them. `is_obeyed_by` is defined by what a
// custom rule answers, and so is each term that's built on it, such as `permits` and `is_matroid`.
// If the rule calls a function whose claims use those terms, they're defined in terms of
// themselves, and the release stops. The package's own proof can't see that, but test/release.sh
// can. So nothing that a program has to prove again may lead to those terms:
//
// 1. Every program proves the `proved require` of each `pub` function that it reaches, even in a
//    module that it can't import. So a helper that has one is `internal`, and a program with no
//    claims of its own proves nothing.
// 2. A program with any claim proves every `proved require` again, along with the claims and steps
//    that it rests on. So none of those says what a rule allows. That goes in the condition of a
//    claim instead, which is often named `is_promised`. It's also why `requirements.check` has a
//    claim about sets alone, and why `heaviest` and `fullest` only say that a rule is a matroid
//    after the search. Each has its own steps for that, since with a helper that they share, the
//    program in slow/release.sh isn't released.
// 3. The claims of making a ready-made rule use `is_ready_made_for` and `ready_made_permits`, which
//    leave custom rules out. Lemmas in proofs/rule.stet turn those into `is_matroid` and `permits`
//    for a caller, and proved.stet, which no program reaches, claims the result.
//
// The promises of the searches and checkers have to use those terms, which leaves the limit on a
// program's own claims that README.md gives.

import ./cycles { has_cycle }
import ./forest { Forest }
import ./nested_quotas { CrossingGroups, NestedQuotas, Tally, has_crossing, is_within_all }
import ./quotas { Quota, Quotas, is_within }
import ./sets { is_set, is_subset }

part selection, proofs/rule

pub type Rule { kind: Kind }

type Kind = quotas(Quotas) | nested(NestedQuotas) | acyclic(Forest) | custom(fn([Int]) -> Bool)

// Names one of a problem's two rules.
pub type Side = first | second

// A ready-made rule was made for more or fewer items than there are weights.
pub data WrongItemCount { side: Side, item_count: Int, weight_count: Int }

WrongItemCount is Shown {
  fn text(self) -> Text {
    items = @item_count.with_noun("item", "items")
    "the {@side.name} rule describes {items}, but the weights describe {@weight_count}"
  }
}

// Item i belongs to `groups[i]`, and a set may have at most `quota(group)` items from each group.
// `quota` is called once for each group.
pub fn Rule.quotas<Group: Key + Copy>(groups: [Group], quota: fn(Group) -> Quota) -> Rule {
  claim result.is_ready_made_for(groups.size)
  claim every items: List<Int> {
    result.ready_made_permits(items, groups.size)
      == (is_set(items, groups.size) and is_within(groups, quota, items))
  }

  Rule { kind: :quotas(Quotas.new(groups, quota)) }
}

// Item i counts against each group in `groups[i]`, once however often it's listed, and a set may
// have at most `quota(group)` items from each group. `quota` is called once for each group.
//
// If two groups share an item, one has to be inside the other, as a person's day is inside their
// week. That leaves aside the items that a quota of 0 keeps out, and any group whose quota has room
// for all the rest of its items.
pub fn Rule.nested_quotas<Group: Key + Copy>(
  groups: [List<Group>],
  quota: fn(Group) -> Quota,
) -> Rule fails CrossingGroups {
  claim fails == has_crossing(groups, quota)
  claim if succeeds { result.is_ready_made_for(groups.size) }

  claim if succeeds {
    every items: List<Int> {
      result.ready_made_permits(items, groups.size)
        == (is_set(items, groups.size) and is_within_all(groups, quota, items))
    }
  }

  Rule { kind: :nested(NestedQuotas.new(groups, quota)) }
}

// Item i is a link between the two nodes of `links[i]`, and a set may not contain a cycle. Links
// have no direction. Two links between the same nodes are a cycle, and so is one from a node to
// itself.
pub fn Rule.acyclic<Node: Key + Copy>(links: [(Node, Node)]) -> Rule {
  claim result.is_ready_made_for(links.size)
  claim every items: List<Int> {
    result.ready_made_permits(items, links.size)
      == (is_set(items, links.size) and not has_cycle(links, items))
  }

  Rule { kind: :acyclic(Forest.new(links)) }
}

// Your own rule. `allows` is a named function, or a call such as `fits(_, jobs)`. It's given the
// numbers of some items, in any order and with none repeated.
//
// The rule has to be a matroid, which this package can't establish. That means three things:
// - The empty set is allowed.
// - An allowed set is still allowed if you take items out of it.
// - If two sets are allowed and one has more items, the smaller can always take one more item from
//   the larger, and still be allowed.
pub fn Rule.custom(take allows: fn([Int]) -> Bool) -> Rule { Rule { kind: :custom(allows) } }

// Says whether a set obeys the rule. A ready-made rule panics if it comes to an item that it wasn't
// made for.
pub fn Rule.allows(self, items: [Int]) -> Bool {
  claim if @kind is :quotas(quotas) { result == quotas.are_met_by(items) }
  claim if @kind is :nested(quotas) { result == quotas.are_met_by(items) }
  claim if @kind is :acyclic(forest) { result == forest.is_forest(items) }

  match @kind {
    :quotas(quotas) => quotas.allows(items)
    :nested(quotas) => quotas.allows(items)
    :acyclic(forest) => forest.allows(items)
    :custom(allows) => allows(items)
  }
}

// The search and the checker make all of their rule tests here, so that claims can count them, and
// so that a rule is only asked about sets of the problem's `n` items. A custom rule's own calls of
// `allows` aren't counted.
internal fn Rule.ask(self, items: [Int], n: ProofOnly<Size>) -> Bool {
  proved require @is_for(n) and is_set(items, n)
  claim result == @is_obeyed_by(items)

  @allows(items)
}

internal fn Rule.allows_with(self, items: [Int], item: Int, n: ProofOnly<Size>) -> Bool {
  proved require @is_for(n) and is_set(items + [item], n)

  @ask(items + [item], n)
}

internal fn Rule.is_custom(self) -> Bool { @kind is :custom(_) }

// A custom rule has no count, since it's asked about whatever items there are.
fn Rule.item_count(self) -> Size? {
  match @kind {
    :quotas(quotas) => quotas.item_count()
    :nested(quotas) => quotas.item_count()
    :acyclic(forest) => forest.item_count()
    :custom(_) => none
  }
}

internal fn Rule.check_item_count(self, side: Side, weight_count: Int) fails WrongItemCount {
  if @item_count() is some(item_count) and item_count != weight_count {
    fail WrongItemCount { side, item_count, weight_count }
  }
}

// The terms below are for claims, and are never compiled.

pub spec fn Rule.is_for(self, item_count: Int) -> Bool {
  @item_count() is none or (@item_count() is some(count) and count == item_count)
}

pub spec fn Rule.is_obeyed_by(self, items: [Int]) -> Bool {
  opaque
  if items.size > Size.max_items() { return false }
  match @kind {
    :quotas(quotas) => quotas.are_met_by(items)
    :nested(quotas) => quotas.are_met_by(items)
    :acyclic(forest) => forest.is_forest(items)
    :custom(_) => (@allows(items) returns _) and @allows(items)
  }
}

// The items are a set that obeys the rule.
pub spec fn Rule.permits(self, items: [Int], item_count: Int) -> Bool {
  items.size <= Size.max_items() and is_set(items, item_count) and @is_obeyed_by(items)
}

// These two stand in for `is_matroid` and `permits` in the claims of making a rule, so the second
// mustn't be merged with `permits`. See "Keeping programs releasable" above.
pub spec fn Rule.is_ready_made_for(self, item_count: Int) -> Bool {
  not @is_custom() and @is_for(item_count)
}

pub spec fn Rule.ready_made_permits(self, items: [Int], item_count: Int) -> Bool {
  items.size <= Size.max_items() and is_set(items, item_count) and match @kind {
    :quotas(quotas) => quotas.are_met_by(items)
    :nested(quotas) => quotas.are_met_by(items)
    :acyclic(forest) => forest.is_forest(items)
    :custom(_) => false
  }
}

// The three conditions that are listed at `Rule.custom`.
pub spec fn Rule.is_matroid(self, item_count: Int) -> Bool {
  @permits([], item_count) and @can_shrink(item_count) and @can_grow(item_count)
}

pub spec fn Rule.can_shrink(self, n: Int) -> Bool {
  every small: List<Int> {
    every large: List<Int> {
      if @permits(large, n) and is_set(small, n) and (every item in small { large.has(item) }) {
        @permits(small, n)
      }
    }
  }
}

pub spec fn Rule.can_grow(self, n: Int) -> Bool {
  every small: List<Int> {
    every large: List<Int> {
      if @permits(small, n) and @permits(large, n) and small.size < large.size {
        any item in large { @permits(small + [item], n) }
      }
    }
  }
}

// The item isn't allowed with all of these blockers, but is if any one of them is dropped.
pub spec fn Rule.is_circuit(self, blockers: [Int], item: Int, n: Int) -> Bool {
  is_set(blockers + [item], n)
    and not @permits(blockers + [item], n)
    and every at in 0..blockers.size { @permits(blockers.without(at) + [item], n) }
}
