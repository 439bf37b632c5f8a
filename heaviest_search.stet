// Finds the heaviest set of any size. That's what the shared search does, so this only widens the
// weights for it, and narrows its certificate again.

import ./item_lists { total }
import ./paths { NotAMatroid }
import ./rule { Rule }
import ./search
import ./sets { is_ascending, is_set }
import ./solution { Solution, adds_up, is_certified }
import ./terms { are_matroids, outweighs_smaller_sets }

// The caller has to check the result, since it means nothing unless both rules are matroids.
internal fn propose(weights: [Int], first: Rule, second: Rule) -> Solution fails NotAMatroid {
  proved require first.is_for(weights.size) and second.is_for(weights.size)
  claim if succeeds { is_tidy(weights, result) }
  claim if are_matroids(weights, first, second) {
    succeeds
      and is_certified(weights, first, second, result)
      and outweighs_smaller_sets(weights, first, second, result.items)
  }

  claim before Rule.ask(_, items, _) { is_set(items, weights.size) }
  claim Rule.ask.calls.size <= (weights.size + 1).power(3)

  wide_weights = weights.map(weight => i128(weight))
  prove wide_weights == weights
  prove every item, weight in wide_weights { weight == weights[item] and weight <= Int.max_value() }

  // This is the least toll that's sure to cover an Int. A larger one would change some ties.
  outcome = search.run(wide_weights, first, second, first_toll: Int.max_value())

  // Each part is between 0 and its item's weight, so it fits an Int.
  first_weights = List.filled_by(weights.size, item => Int(outcome.first_weights[item]))
  second_weights = List.filled_by(weights.size, item => Int(outcome.second_weights[item]))
  prove first_weights == outcome.first_weights and second_weights == outcome.second_weights
  weight = total(weights, outcome.items)
  Solution { items: outcome.items, weight, first_weights, second_weights }
}

// The terms below are for claims, and are never compiled.

// All that's true of a proposal whatever the rules say.
spec fn is_tidy(weights: [Int], solution: Solution) -> Bool {
  is_set(solution.items, weights.size)
    and is_ascending(solution.items)
    and (every item in solution.items { weights[item] > 0 })
    and adds_up(weights, solution)
}
