// Finds the items that the first rule is holding back, once no set is larger than the chosen one.
// They're those with a path of swaps to a candidate that the second rule would take as it is. It
// makes no rule tests, since the search's last round has found every candidate's blockers.

import ./fit { Fit }
import ./paths { Candidate }
import ./search { items_where }

// A required item can't be swapped, so no path goes through one.
pub fn find(candidates: [Candidate], is_required: [Bool]) -> List<Int> {
  var is_held = List.filled(is_required.size, false)
  while sweep(candidates, is_required, edit is_held) {}
  items_where(is_held.size, item => is_held[item])
}

// Adds each candidate that the second rule has room for, with the items that block it under the
// first. It says whether there were any.
fn sweep(candidates: [Candidate], is_required: [Bool], edit is_held: List<Bool>) -> Bool {
  var has_grown = false
  for Candidate { item, first, second } in candidates {
    if is_held[item] or not has_room(second, is_held) { continue }
    has_grown = true
    is_held[item] = true
    if first is :blocked_by(blockers) {
      for blocker in blockers {
        if not is_required[blocker] { is_held[blocker] = true }
      }
    }
  }

  has_grown
}

// The candidate would fit if the held items weren't chosen.
fn has_room(fit: Fit, is_held: [Bool]) -> Bool {
  match fit {
    :free => true
    :blocked_by(blockers) => blockers.any(blocker => is_held[blocker])
  }
}
