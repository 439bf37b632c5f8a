// Works out how an item could join the chosen set under one rule.

import ./rule { Rule }

// An item can either be added as it is, or only in place of one of the chosen items that block it.
// With the item, those make up a circuit. An item that's never allowed has no blockers.
pub type Fit = free | blocked_by(List<Int>)

// `chosen` has to be allowed, and can't have `item` in it.
pub fn find(rule: Rule, chosen: [Int], item: Int) -> Fit {
  if rule.allows_with(chosen, item) { return :free }
  :blocked_by(chosen.filter(out => rule.allows_with(chosen.filter(kept => kept != out), item)))
}
