// This file is only here for its proofs, and the package's users can't import it.

import ./matroid { Rule, Solution }

// A proof about a custom rule only covers the functions that the package stores. This one stands
// for all of them, since any rule is a list of the sets that it allows.
pub fn any_rule(allowed: [List<Int>]) -> Rule { Rule.custom(is_listed(_, allowed)) }

fn is_listed(items: [Int], allowed: [List<Int>]) -> Bool { allowed.any(set => set[..] == items) }

// `heaviest` can't claim this itself, since a caller's custom rule may panic or never end. Here a
// custom rule may give any answers at all, but always gives one.
pub fn heaviest_always_ends(weights: [Int], first: Rule, second: Rule) -> Solution {
  claim never panics
  claim terminates

  matroid.heaviest(weights, first, second)
}

pub fn check_always_ends(weights: [Int], first: Rule, second: Rule, solution: Solution) {
  claim never panics
  claim terminates

  matroid.check(weights, first, second, solution)
}
