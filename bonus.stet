// Finds the heaviest of the largest sets that have the required items. It lifts the weights so far
// that the heaviest set of any size is that one, and then takes the lift out of the certificate.

import ./bottleneck
import ./filling { Filling }
import ./paths { NotAMatroid }
import ./requirements { can_be_met }
import ./rule { Rule }
import ./search

// The caller has to check the result, since it means nothing unless both rules are matroids.
pub fn propose(weights: [Int], first: Rule, second: Rule, required: [Int]) -> Filling
    fails NotAMatroid {
  proved require can_be_met(weights.size, first, second, required)

  var is_required = List.filled(weights.size, false)
  for item in required { is_required[item] = true }

  outcome = search.run(lift(weights, is_required), first, second)
  first_weights = lower(outcome.first_weights, is_required)
  Filling {
    items: outcome.items,
    weight: outcome.items.sum(item => i128(weights[item])),
    bottleneck: bottleneck.find(outcome.candidates, is_required),
    first_weights,
    second_weights: List.filled_by(weights.size, item => weights[item] - first_weights[item]),
  }
}

// Each item gets a bonus that's more than any swaps could lose, so a larger set always wins. A
// required item outweighs any two others, and making room for it takes at most one under each rule.
fn lift(weights: [Int], is_required: [Bool]) -> List<i128> {
  largest = weights.map(weight => i128(weight).abs()).max() else 0
  bonus = 2 * largest * weights.size + 1
  List.filled_by(weights.size, item => if is_required[item] {
    4 * bonus
  } else {
    bonus + weights[item]
  })
}

// The sets that are compared all have the same size and every required item. So it changes nothing
// to take the same amount off every part, or to give a required item any part at all.
fn lower(parts: [i128], is_required: [Bool]) -> List<i128> {
  least = parts.min() else 0
  List.filled_by(parts.size, item => if is_required[item] { 0 } else { parts[item] - least })
}
