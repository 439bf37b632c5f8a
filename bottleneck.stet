// Finds the items that the first rule is holding back, once no set is larger than the chosen one.
// They're those with a path of swaps to a candidate that the second rule would take as it is. It
// makes no rule tests, since the search's last round has found every candidate's blockers.

import ./fit { Fit }
import ./item_lists { items_where }
import ./paths { Candidate }
import ./sets { is_ascending, is_set, is_subset }

part proofs/sweeps

// A required item can't be swapped, so no path goes through one.
internal fn find(candidates: [Candidate], is_required: [Bool]) -> List<Int> {
  proved require are_apart(candidates, is_required.size)
  claim never panics
  claim terminates
  claim is_set(result, is_required.size) and is_ascending(result)
  claim is_least_closed(candidates, is_required, result)

  var is_held = List.filled(is_required.size, false)
  loop {
    // Nothing is held that a bottleneck could do without.
    invariant is_under_way(candidates, is_required, is_held)
    decreases is_held.count(each => not each)

    if not sweep(candidates, is_required, edit is_held) {
      return items_where(is_held.size, item => is_held[item])
    }
  }
}

// Adds each candidate that the second rule would take without the held items, along with the items
// that block it under the first. It says whether there were any.
fn sweep(candidates: [Candidate], is_required: [Bool], edit is_held: List<Bool>) -> Bool {
  spec left = (old is_held).count(each => not each)
  proved require are_apart(candidates, is_required.size)
  proved require is_under_way(candidates, is_required, is_held)
  claim never panics
  claim is_under_way(candidates, is_required, is_held)
  claim if result {
    is_held.count(each => not each) < left
  } else {
    are_held_or_shut_out(candidates, is_held)
  }

  var has_grown = false
  for at, candidate in candidates {
    invariant is_held.count(each => not each) + Int(has_grown) <= left

    if is_held[candidate.item] or not fits_without_held(candidate.second, is_held) { continue }
    spec was_held = is_held
    hold(candidate, is_required, edit is_held)
    proof holding_stays_under_way(candidates, is_required, was_held, at, is_held)
    has_grown = true
  }

  has_grown
}

fn hold(candidate: Candidate, is_required: [Bool], edit is_held: List<Bool>) {
  proved require is_held.size == is_required.size and is_in_range(candidate, is_held.size)
  proved require not is_held[candidate.item]
  claim never panics
  claim is_held_with(old is_held, candidate.item, candidate.first.blockers(), is_required, is_held)
  claim is_held.count(each => not each) < (old is_held).count(each => not each)

  is_held[candidate.item] = true
  :blocked_by(blockers) = candidate.first else return
  for blocker in blockers {
    if not is_required[blocker] { is_held[blocker] = true }
  }
}

// The candidate would fit if the held items weren't chosen.
fn fits_without_held(fit: Fit, is_held: [Bool]) -> Bool {
  match fit {
    :free => true
    :blocked_by(blockers) => blockers.any(blocker => is_held[blocker])
  }
}

// The terms below are for claims, and are never compiled.

// They're different items of the problem's `n`, and none blocks another under the first rule.
pub spec fn are_apart(candidates: [Candidate], n: Int) -> Bool {
  candidates.all_distinct(each => each.item) and every each in candidates {
    is_in_range(each, n) and every other in candidates { not each.first.blockers().has(other.item) }
  }
}

spec fn is_in_range(candidate: Candidate, n: Int) -> Bool {
  0 <= candidate.item < n
    and (every blocker in candidate.first.blockers() { 0 <= blocker < n })
    and every blocker in candidate.second.blockers() { 0 <= blocker < n }
}

// This candidate would add nothing to the held items.
pub spec fn is_closed_at(candidate: Candidate, is_required: [Bool], held: [Int]) -> Bool {
  if held.has(candidate.item) {
    every blocker in candidate.first.blockers() {
      is_marked(is_required, blocker) or held.has(blocker)
    }
  } else {
    candidate.second is not :free
      and every blocker in candidate.second.blockers() { not held.has(blocker) }
  }
}

pub spec fn is_closed(candidates: [Candidate], is_required: [Bool], held: [Int]) -> Bool {
  opaque
  every each in candidates { is_closed_at(each, is_required, held) }
}

pub spec fn is_least_closed(candidates: [Candidate], is_required: [Bool], held: [Int]) -> Bool {
  is_closed(candidates, is_required, held) and every other: List<Int> {
    if is_closed(candidates, is_required, other) { is_subset(held, other) }
  }
}

spec fn is_marked(marks: [Bool], item: Int) -> Bool { 0 <= item < marks.size and marks[item] }
