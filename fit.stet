// Works out how an item could join the chosen set under one rule. All of the search's rule tests
// are made here.

import ./proofs/circuits { are_replaceable, range_has_no_blocker, replaceable_are_a_circuit }
import ./rule { Rule, Selection }
import ./sets { is_set, is_subset }

// An item can either be added as it is, or only in place of one of the chosen items that block it.
// With the item, those make up a circuit. An item that's never allowed has no blockers.
pub type Fit = free | blocked_by(List<Int>)

// In a matroid, an item has the same blockers for as long as they all stay chosen. A free item may
// be blocked by whatever was added last.
pub fn Fit.is_stale(self, is_chosen: [Bool]) -> Bool {
  match self {
    :free => true
    :blocked_by(blockers) => blockers.any(blocker => not is_chosen[blocker])
  }
}

// The answer means nothing unless the chosen set is allowed.
internal fn find(selection: Selection, item: Int) -> Fit {
  spec rule = selection.rule
  spec chosen = selection.chosen
  spec n = selection.n
  proved require is_set(chosen + [item], n)
  claim result.is_among(chosen)
  claim if rule.is_matroid(n) and rule.permits(chosen, n) { result.is_true(rule, chosen, item, n) }
  claim Rule.ask.calls.size <= 2 * chosen.size + 1

  if selection.has_room(item) { return :free }
  known = selection.known_blockers(item)
  :blocked_by(known else search_for_blockers(selection.rule, selection.chosen, item, selection.n))
}

// Dropping some chosen items makes room just if one of them is a blocker. So halving finds a few
// blockers among many items in a few tests, and never takes more than two tests for each item.
fn search_for_blockers(rule: Rule, chosen: [Int], item: Int, n: ProofOnly<Size>) -> List<Int> {
  spec is_blocked =
    rule.is_matroid(n) and rule.permits(chosen, n) and not rule.permits(chosen + [item], n)
  proved require rule.is_for(n) and is_set(chosen + [item], n)
  claim is_subset(result, chosen)
  claim if is_blocked { rule.is_circuit(result, item, n) }
  claim Rule.ask.calls.size <= 2 * chosen.size

  var blockers = List<Int>(), ranges: List<(Int, Int)> = [(0, chosen.size)]
  spec var done = 0
  while ranges.pop() is some((from, to)) {
    invariant are_what_is_left(ranges, done, chosen.size)
    invariant is_set(blockers, n) and is_subset(blockers, chosen[..done])
    invariant if is_blocked { are_replaceable(rule, n, chosen, item, blockers, done) }
    invariant Rule.ask.calls.size + ranges.sum(((a, b)) => max(2 * (b - a) - 1, 0))
      <= 2 * chosen.size
    decreases ranges.sum(((a, b)) => max(2 * (b - a) - 1, 1))

    prove from == done
    proof range_has_no_blocker(rule, n, chosen, item, from, to)
    if from == to or not rule.allows_with(chosen[..from] + chosen[to..], item, n) {
      prove every at in from..to { not blockers.has(chosen[at]) }
      spec done = to
      continue
    }

    if to - from == 1 {
      prove chosen.without(from) == chosen[..from] + chosen[to..]
      prove not blockers.has(chosen[from])
      blockers.push(chosen[from])
      spec done = to
    } else {
      middle = (from + to) / 2
      ranges.extend([(middle, to), (from, middle)])
    }
  }

  proof if is_blocked { replaceable_are_a_circuit(rule, n, chosen, item, blockers) }
  blockers
}

// The terms below are for claims, and are never compiled.

// From the last to the first, the ranges cover `done..size` with no gaps.
spec fn are_what_is_left(ranges: [(Int, Int)], done: Int, size: Int) -> Bool {
  0 <= done <= size
    and (every (from, to) in ranges { 0 <= from <= to <= size })
    and (every at in 1..ranges.size { ranges[at].1 == ranges[at - 1].0 })
    and if ranges.last() is some(next) {
      next.0 == done and ranges[0].1 == size
    } else {
      done == size
    }
}

pub spec fn Fit.blockers(self) -> List<Int> {
  if self is :blocked_by(blockers) { blockers } else { [] }
}

pub spec fn Fit.is_among(self, chosen: [Int]) -> Bool { is_subset(@blockers(), chosen) }

pub spec fn Fit.is_true(self, rule: Rule, chosen: [Int], item: Int, n: Int) -> Bool {
  match self {
    :free => rule.permits(chosen + [item], n)
    :blocked_by(blockers) => rule.is_circuit(blockers, item, n)
  }
}
