// This file is only here for its proofs, and the package's users can't import it.

import ./matroid { Rule }

// A proof about a custom rule only covers the functions that the package stores. This one stands
// for all of them, since any rule is a list of the sets that it allows.
pub fn any_rule(allowed: [List<Int>]) -> Rule { Rule.custom(is_listed(_, allowed)) }

fn is_listed(items: [Int], allowed: [List<Int>]) -> Bool { allowed.any(set => set[..] == items) }
