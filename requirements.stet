// Refuses a problem before it's searched or checked, if a rule doesn't fit it or its required items
// can't be had.

import ./rule { Rule, Side, WrongItemCount }
import ./sets { is_set }

// Why a list of required items was refused.
pub type BadRequirement = unknown_item(Int) | repeated_item(Int) | not_allowed(Side)

BadRequirement is Shown {
  fn text(self) -> Text {
    match self {
      :unknown_item(item) => "there is no item {item} to require"
      :repeated_item(item) => "item {item} is required twice"
      :not_allowed(side) => "the {side.name} rule doesn't allow the required items"
    }
  }
}

pub fn check_item_counts(n: Size, first: Rule, second: Rule) fails WrongItemCount {
  first.check_item_count(:first, n)
  second.check_item_count(:second, n)
}

pub fn check(n: Size, first: Rule, second: Rule, required: [Int])
    fails WrongItemCount | BadRequirement {
  claim succeeds == can_be_met(n, first, second, required)
  claim (fails WrongItemCount) == not (first.is_for(n) and second.is_for(n))
  claim Rule.ask.calls.size <= 2

  // This follows from the first claim, but not every program can use that one. See "Keeping
  // programs releasable" in rule.stet.
  claim if succeeds { is_set(required, n) }

  check_item_counts(n, first, second)

  var is_seen = List.filled(n, false)
  for item in required {
    if not 0 <= item < n { fail BadRequirement.unknown_item(item) }
    if is_seen[item] { fail BadRequirement.repeated_item(item) }
    is_seen[item] = true
  }

  // A rule that refuses the empty set isn't a matroid, which is no fault of the required items.
  if required.is_empty() { return }
  if not first.ask(required, proof_only(n)) { fail BadRequirement.not_allowed(:first) }
  if not second.ask(required, proof_only(n)) { fail BadRequirement.not_allowed(:second) }
}

// The terms below are for claims, and are never compiled.

// Both rules fit the problem's `n` items, and allow any that are required.
pub spec fn can_be_met(n: Int, first: Rule, second: Rule, required: [Int]) -> Bool {
  first.is_for(n)
    and second.is_for(n)
    and (required.size == 0 or (first.permits(required, n) and second.permits(required, n)))
}
