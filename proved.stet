// This file is only here for its proofs, and the package's users can't import it.

import ./bounds { check_is_known }
import ./cycles { has_cycle }
import ./matroid { Filling, Quota, Rule, Solution }
import ./nested_quotas { has_crossing, is_within_all }
import ./quotas { is_within }
import ./sets { is_set, is_subset }
import ./terms { weight_of }

// A proof about a custom rule only covers the functions that the package stores. This one stands
// for all of them, since any rule is a list of the sets that it allows.
pub fn any_rule(allowed: [List<Int>]) -> Rule { Rule.custom(is_listed(_, allowed)) }

fn is_listed(items: [Int], allowed: [List<Int>]) -> Bool { allowed.any(set => set[..] == items) }

// `heaviest` can't claim this itself, since a caller's custom rule may panic or never end. Here a
// custom rule may give any answers at all, but always gives one.
pub fn heaviest_always_ends(weights: [Int], first: Rule, second: Rule) -> Solution {
  claim never panics
  claim terminates

  matroid.heaviest(weights, first, second)
}

pub fn check_always_ends(weights: [Int], first: Rule, second: Rule, solution: Solution) {
  claim never panics
  claim terminates

  matroid.check(weights, first, second, solution)
}

pub fn fullest_always_ends(weights: [Int], first: Rule, second: Rule, required: [Int]) -> Filling {
  claim never panics
  claim terminates

  matroid.fullest(weights, first, second, required)
}

pub fn check_fullest_always_ends(
  weights: [Int],
  first: Rule,
  second: Rule,
  required: [Int],
  answer: Filling,
) {
  claim never panics
  claim terminates

  matroid.check_fullest(weights, first, second, required, answer)
}

// Whatever a rule is asked, it either answers or stops with a message that says why.
pub fn allows_explains_a_stop(rule: Rule, items: [Int]) -> Bool {
  claim never panics except [check_is_known]

  rule.allows(items)
}

// The ready-made rules can't claim this themselves. See "Keeping programs releasable" in rule.stet.
pub fn quotas_are_a_matroid(groups: [Text], quota: fn(Text) -> Quota) -> Rule {
  claim result.is_for(groups.size) and result.is_matroid(groups.size)
  claim every items: List<Int> {
    result.permits(items, groups.size)
      == (is_set(items, groups.size) and is_within(groups, quota, items))
  }

  Rule.quotas(groups, quota)
}

pub fn nested_quotas_are_a_matroid(groups: [List<Int>], quota: fn(Int) -> Quota) -> Rule {
  claim if succeeds {
    result.is_for(groups.size) and result.is_matroid(groups.size)
  }

  claim if succeeds {
    every items: List<Int> {
      result.permits(items, groups.size)
        == (is_set(items, groups.size) and is_within_all(groups, quota, items))
    }
  }

  Rule.nested_quotas(groups, quota)
}

pub fn acyclic_is_a_matroid(links: [(Text, Text)]) -> Rule {
  claim result.is_for(links.size) and result.is_matroid(links.size)
  claim every items: List<Int> {
    result.permits(items, links.size) == (is_set(items, links.size) and not has_cycle(links, items))
  }

  Rule.acyclic(links)
}

// The rest put the calls together as a user would, and speak only of the user's own data.

pub fn custom_allows(allowed: [List<Int>], items: [Int]) -> Bool {
  claim result == allowed.any(set => set[..] == items)

  any_rule(allowed).allows(items)
}

pub fn acyclic_allows(links: [(Text, Text)], items: [Int]) -> Bool {
  proved require is_set(items, links.size)
  claim result == not has_cycle(links, items)

  Rule.acyclic(links).allows(items)
}

pub fn quotas_allow(groups: [Text], quota: fn(Text) -> Quota, items: [Int]) -> Bool {
  proved require is_set(items, groups.size)
  claim result == is_within(groups, quota, items)

  Rule.quotas(groups, quota).allows(items)
}

pub fn nested_quotas_allow(groups: [List<Int>], quota: fn(Int) -> Quota, items: [Int]) -> Bool {
  proved require is_set(items, groups.size)
  claim fails == has_crossing(groups, quota)
  claim if succeeds { result == is_within_all(groups, quota, items) }

  Rule.nested_quotas(groups, quota).allows(items)
}

// Unless their groups cross, a planner always gets a rota. Nobody works more than any of their
// limits, and no shift is given out twice.
pub fn staff_shifts(
  values: [Int],
  groups: [List<Text>],
  limits: Map<Text, Quota>,
  shifts: [Text],
) -> Filling {
  proved require groups.size == values.size and shifts.size == values.size
  claim fails == has_crossing(groups, group => limits.get(group) else 0)
  claim if succeeds {
    is_set(result.items, values.size)
      and is_within_all(groups, group => limits.get(group) else 0, result.items)
      and is_within(shifts, _ => 1, result.items)
  }

  within_limits = Rule.nested_quotas(groups, group => limits.get(group) else 0)
  matroid.fullest(values, within_limits, Rule.quotas(shifts, _ => 1), [])
}

// A planner always gets a plan. It has no loop and overdraws no supplier, and any other such plan
// is worth less, or the same with no fewer cables.
pub fn choose_cables(
  values: [Int],
  links: [(Text, Text)],
  suppliers: [Text],
  stock: Map<Text, Quota>,
) -> Solution {
  proved require links.size == values.size and suppliers.size == values.size
  claim succeeds and is_plan(links, suppliers, stock, result.items)
  claim if succeeds { result.weight == weight_of(values, result.items) }
  claim if succeeds {
    every other: List<Int> {
      if is_plan(links, suppliers, stock, other) {
        weight_of(values, other) < result.weight
          or (weight_of(values, other) == result.weight and other.size >= result.items.size)
      }
    }
  }

  in_stock = Rule.quotas(suppliers, supplier => stock.get(supplier) else 0)
  matroid.heaviest(values, Rule.acyclic(links), in_stock)
}

// If the cables that are laid are a plan, a planner always gets one that keeps them. Any other plan
// that keeps them has fewer cables, or as many and is worth no more.
pub fn connect_sites(
  values: [Int],
  links: [(Text, Text)],
  suppliers: [Text],
  stock: Map<Text, Quota>,
  laid: [Int],
) -> Filling {
  proved require links.size == values.size and suppliers.size == values.size
  claim succeeds == is_plan(links, suppliers, stock, laid)
  claim if succeeds {
    is_plan(links, suppliers, stock, result.items)
      and is_subset(laid, result.items)
      and result.weight == weight_of(values, result.items)
  }

  claim if succeeds {
    every other: List<Int> {
      if is_plan(links, suppliers, stock, other) and is_subset(laid, other) {
        other.size < result.items.size
          or (other.size == result.items.size and weight_of(values, other) <= result.weight)
      }
    }
  }

  in_stock = Rule.quotas(suppliers, supplier => stock.get(supplier) else 0)
  matroid.fullest(values, in_stock, Rule.acyclic(links), laid)
}

spec fn is_plan(
  links: [(Text, Text)],
  suppliers: [Text],
  stock: Map<Text, Quota>,
  items: [Int],
) -> Bool {
  is_set(items, links.size)
    and not has_cycle(links, items)
    and is_within(suppliers, supplier => stock.get(supplier) else 0, items)
}
