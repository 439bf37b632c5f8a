// Finds the heaviest of the largest sets that have the required items. It lifts the weights so far
// that the heaviest set of any size is that one, and then takes the lift out of the certificate.

import ./bottleneck { is_closed, is_closed_at, is_least_closed }
import ./filling {
  Filling, bottleneck_is_a_limit, full_sets_add_up, inner, is_around, is_best_of_size,
  is_bottleneck, is_drawn_from, is_full, outer, rest_of, sides_add_up,
}
import ./fit { Fit }
import ./item_lists { total }
import ./paths { NotAMatroid }
import ./proofs/circuits { room_for }
import ./proofs/swaps { gains_nothing, optimal_gains_nothing, part_of, swap_is_allowed }
import ./requirements { can_be_met }
import ./rule { Rule }
import ./search { Outcome, is_fresh, is_true, lists }
import ./sets { is_ascending, is_set, is_subset }
import ./terms { are_matroids, is_best_under, is_split, parts_add_up, weight_of }

part proofs/bonus, proofs/bottleneck

// The caller has to check the result, since it means nothing unless both rules are matroids.
internal fn propose(weights: [Int], first: Rule, second: Rule, required: [Int]) -> Filling
    fails NotAMatroid {
  spec is_promised =
    are_matroids(weights, first, second) and can_be_met(weights.size, first, second, required)
  proved require first.is_for(weights.size) and second.is_for(weights.size)
  proved require is_set(required, weights.size)
  claim if succeeds {
    is_ascending(result.items) and is_ascending(result.bottleneck)
  }

  claim if is_promised {
    succeeds
      and result.is_certified(weights, first, second, required)
      and result.has_least_bottleneck(weights, first, second, required)
  }

  claim before Rule.ask(_, items, _) { is_set(items, weights.size) }
  claim Rule.ask.calls.size <= (weights.size + 1).power(3)

  var is_required = List.filled(weights.size, false)
  for item in required { is_required[item] = true }
  prove lists(required, is_required)

  largest = largest_magnitude(weights)
  lifted = lift(weights, is_required, largest)

  // Lifted weights can be far above the largest Int, so `heaviest`'s toll wouldn't cover them.
  outcome = search.run(lifted, first, second, first_toll: i128.max_value())
  held = bottleneck.find(outcome.candidates, is_required)
  (first_weights, second_weights) = split(weights, is_required, outcome.first_weights)
  proof if is_promised {
    required_are_chosen(lifted, first, second, required, largest, outcome)
    split_stays_best(
      weights, is_required, largest, lifted, first, second, required, outcome, first_weights,
      second_weights,
    )
    least_closed_is_bottleneck(lifted, first, second, required, is_required, largest, outcome, held)
    least_closed_is_least(lifted, first, second, required, is_required, outcome, held)
  }

  weight = total(weights, outcome.items)
  Filling { items: outcome.items, weight, bottleneck: held, first_weights, second_weights }
}

fn largest_magnitude(weights: [Int]) -> i128 {
  claim 0 <= result <= 1 << 63 and every weight in weights { -result <= weight <= result }

  var largest: i128 = 0
  for weight in weights { largest = max(largest, i128(weight).abs()) }
  largest
}

// Each item gets a bonus that's more than any swaps could lose, so a larger set always wins. A
// required item outweighs any two others, and making room for it takes at most one under each rule.
fn lift(weights: [Int], is_required: [Bool], largest: i128) -> List<i128> {
  proved require is_required.size == weights.size and 0 <= largest <= 1 << 63
  claim never panics
  claim is_lift(weights, is_required, largest, result) and every each in result { each <= 1 << 125 }

  bonus = (2 * weights.size + 1) * largest + 1
  List.filled_by(weights.size, item => {
    if is_required[item] { 4 * bonus } else { bonus + weights[item] }
  })
}

// Splits the caller's weights, given the first parts of the lifted ones. The sets that are compared
// all have the same size and every required item. So it changes nothing to take the same amount off
// every part, which keeps them small where it can, or to give a required item any part at all.
fn split(weights: [Int], is_required: [Bool], parts: [i128]) -> (List<i128>, List<i128>) {
  proved require is_required.size == weights.size == parts.size
  proved require every part in parts { 0 <= part <= 1 << 125 }
  claim never panics
  claim is_split(weights, result.0, result.1) and is_lowered(parts, is_required, result.0)

  n = weights.size
  least = parts.min() else 0
  first_weights = List.filled_by(n, item => if is_required[item] { 0 } else { parts[item] - least })
  second_weights = List.filled_by(n, item => weights[item] - first_weights[item])
  (first_weights, second_weights)
}
