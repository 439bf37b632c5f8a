// Picks the heaviest or the fullest set of items that obeys two rules at once, by weighted matroid
// intersection. Items are numbered from 0, by their position in the list of weights.

pub module

import ./checks
import ./filling
import ./fullest_checker
import ./fullest_search
import ./heaviest_checker
import ./heaviest_search
import ./nested_quotas
import ./paths
import ./quotas
import ./requirements { can_be_met }
import ./rule
import ./sets { is_ascending, is_set }
import ./solution { is_certified, is_unbeaten, is_well_formed }
import ./terms { are_matroids, outweighs_smaller_sets }

pub type Rule = rule.Rule
pub type Quota = quotas.Quota
pub type Side = rule.Side
pub type Solution = solution.Solution
pub type Filling = filling.Filling
pub type Flaw = checks.Flaw
pub type WrongItemCount = rule.WrongItemCount
pub type CrossingGroups = nested_quotas.CrossingGroups
pub type BadRequirement = requirements.BadRequirement
pub type NotAMatroid = paths.NotAMatroid

// Returns the heaviest set that obeys both rules, with its items in ascending order. Of the sets
// that tie, it's one with the fewest items, so an item whose weight isn't positive is never chosen.
//
// If a custom rule isn't a matroid, the call either fails with NotAMatroid, or returns a set that
// obeys both rules but may not be the heaviest.
pub fn heaviest(weights: [Int], first: Rule, second: Rule) -> Solution
    fails WrongItemCount | NotAMatroid {
  claim if succeeds { is_well_formed(weights, first, second, result) }
  claim if first.is_for(weights.size)
      and second.is_for(weights.size)
      and are_matroids(weights, first, second) {
    succeeds
      and is_certified(weights, first, second, result)
      and is_unbeaten(weights, first, second, result.weight)
      and outweighs_smaller_sets(weights, first, second, result.items)
  }

  claim (fails WrongItemCount) == not (first.is_for(weights.size) and second.is_for(weights.size))

  claim if succeeds {
    is_ascending(result.items) and every item in result.items { weights[item] > 0 }
  }

  claim before Rule.ask(_, items, _) { is_set(items, weights.size) }
  claim Rule.ask.calls.size <= (weights.size + 1).power(3) + 2 * weights.size + 2

  requirements.check_item_counts(weights.size, first, second)
  solution = heaviest_search.propose(weights, first, second)
  heaviest_checker.check(weights, first, second, solution) catch flaw {
    if first.is_custom() or second.is_custom() { fail NotAMatroid {} }

    // Before you move these steps, see "Keeping programs releasable" in rule.stet.
    proof first.ready_made_is_matroid(weights.size)
    proof second.ready_made_is_matroid(weights.size)
    panic("the search's own solution was refused: {flaw}")
  }

  solution
}

// Confirms a solution, whoever made it, or fails with its first flaw. If both rules are matroids,
// no set that obeys them is heavier than one that's confirmed. For n items, each rule is tested at
// most n + 1 times.
pub fn check(weights: [Int], first: Rule, second: Rule, solution: Solution)
    fails Flaw | WrongItemCount {
  claim if succeeds { is_well_formed(weights, first, second, solution) }
  claim if are_matroids(weights, first, second) {
    succeeds == is_certified(weights, first, second, solution)
  }

  claim if succeeds and are_matroids(weights, first, second) {
    is_unbeaten(weights, first, second, solution.weight)
  }

  claim before Rule.ask(_, items, _) { is_set(items, weights.size) }
  claim Rule.ask.calls.size <= 2 * weights.size + 2

  requirements.check_item_counts(weights.size, first, second)
  heaviest_checker.check(weights, first, second, solution)
}

// Of the sets that have every required item and obey both rules, returns one with the most items,
// and of those the heaviest. So give costs as negative weights. Its items are in ascending order,
// and so is its bottleneck, which is the smallest there is.
//
// If a custom rule isn't a matroid, the call either fails with NotAMatroid, or returns a set that
// has the required items and obeys both rules, but may not be the largest or the heaviest.
pub fn fullest(weights: [Int], first: Rule, second: Rule, required: [Int]) -> Filling
    fails WrongItemCount | BadRequirement | NotAMatroid {
  claim if succeeds { result.is_well_formed(weights, first, second, required) }
  claim if are_matroids(weights, first, second)
      and can_be_met(weights.size, first, second, required) {
    succeeds
      and result.is_certified(weights, first, second, required)
      and result.is_unbeaten(weights, first, second, required)
      and result.has_least_bottleneck(weights, first, second, required)
  }

  claim (fails WrongItemCount) == not (first.is_for(weights.size) and second.is_for(weights.size))
  claim (fails WrongItemCount | BadRequirement)
    == not can_be_met(weights.size, first, second, required)

  claim if succeeds {
    is_ascending(result.items) and is_ascending(result.bottleneck)
  }

  claim before Rule.ask(_, items, _) { is_set(items, weights.size) }
  claim Rule.ask.calls.size <= (weights.size + 1).power(3) + 3 * weights.size + 4

  requirements.check(weights.size, first, second, required)
  answer = fullest_search.propose(weights, first, second, required)
  fullest_checker.check(weights, first, second, required, answer) catch flaw {
    if first.is_custom() or second.is_custom() { fail NotAMatroid {} }

    // Before you move these steps, see "Keeping programs releasable" in rule.stet.
    proof first.ready_made_is_matroid(weights.size)
    proof second.ready_made_is_matroid(weights.size)
    panic("the search's own filling was refused: {flaw}")
  }

  answer
}

// Confirms a filling, whoever made it, or fails with its first flaw. If both rules are matroids, no
// set that has the required items and obeys them is larger than one that's confirmed, and none as
// large is heavier. For n items, it makes at most 3n + 4 rule tests.
pub fn check_fullest(weights: [Int], first: Rule, second: Rule, required: [Int], answer: Filling)
    fails Flaw | WrongItemCount | BadRequirement {
  claim if succeeds { answer.is_well_formed(weights, first, second, required) }
  claim if are_matroids(weights, first, second)
      and can_be_met(weights.size, first, second, required) {
    succeeds == answer.is_certified(weights, first, second, required)
  }

  claim if succeeds and are_matroids(weights, first, second) {
    answer.is_unbeaten(weights, first, second, required)
  }

  claim (fails WrongItemCount) == not (first.is_for(weights.size) and second.is_for(weights.size))
  claim (fails WrongItemCount | BadRequirement)
    == not can_be_met(weights.size, first, second, required)

  claim before Rule.ask(_, items, _) { is_set(items, weights.size) }
  claim Rule.ask.calls.size <= 3 * weights.size + 4

  requirements.check(weights.size, first, second, required)
  fullest_checker.check(weights, first, second, required, answer)
}
