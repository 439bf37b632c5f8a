// Picks the heaviest set of items that obeys two rules at once, by weighted matroid intersection.
// Items are numbered from 0, by their position in the list of weights.

pub module

import ./checker
import ./quotas
import ./rule

pub type Rule = rule.Rule
pub type Quota = quotas.Quota
pub type Side = rule.Side
pub type Solution = checker.Solution
pub type Flaw = checker.Flaw
pub type WrongItemCount = rule.WrongItemCount

// Confirms a solution, whoever made it, or fails with its first flaw. If both rules are matroids,
// no set that obeys them is heavier than one that's confirmed. For n items, each rule is tested at
// most n + 1 times.
pub fn check(weights: [Int], first: Rule, second: Rule, solution: Solution)
    fails Flaw | WrongItemCount {
  checker.check(weights, first, second, solution)
}
