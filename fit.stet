// Works out how an item could join the chosen set under one rule. All of the search's rule tests
// are made here.

import ./rule { Rule }
import ./sets { is_set }

// An item can either be added as it is, or only in place of one of the chosen items that block it.
// With the item, those make up a circuit. An item that's never allowed has no blockers.
pub type Fit = free | blocked_by(List<Int>)

// In a matroid, an item has the same blockers for as long as they all stay chosen. A free item may
// be blocked by whatever was added last.
pub fn Fit.is_stale(self, is_chosen: [Bool]) -> Bool {
  match self {
    :free => true
    :blocked_by(blockers) => blockers.any(blocker => not is_chosen[blocker])
  }
}

// `n` is the number of items. The answer means nothing unless `chosen` is allowed.
pub fn find(rule: Rule, chosen: [Int], item: Int, n: ProofOnly<Int>) -> Fit {
  proved require rule.is_for(n) and is_set(chosen + [item], n)
  claim Rule.ask.calls.size <= 2 * chosen.size + 1

  if rule.allows_with(chosen, item) { return :free }
  :blocked_by(rule.known_blockers(chosen, item, n) else search_for_blockers(rule, chosen, item))
}

// Dropping some chosen items makes room just if one of them is a blocker. So halving finds a few
// blockers among many items in a few tests, and never takes more than two tests for each item.
fn search_for_blockers(rule: Rule, chosen: [Int], item: Int) -> List<Int> {
  claim Rule.ask.calls.size <= 2 * chosen.size

  var blockers = List<Int>(), ranges: List<(Int, Int)> = [(0, chosen.size)]
  while ranges.pop() is some((from, to)) {
    invariant every (a, b) in ranges { 0 <= a <= b <= chosen.size }
    invariant Rule.ask.calls.size + ranges.sum(((a, b)) => max(2 * (b - a) - 1, 0))
      <= 2 * chosen.size

    if from == to or not rule.allows_with(chosen[..from] + chosen[to..], item) { continue }
    if to - from == 1 {
      blockers.push(chosen[from])
    } else {
      middle = (from + to) / 2
      ranges.extend([(middle, to), (from, middle)])
    }
  }

  blockers
}
