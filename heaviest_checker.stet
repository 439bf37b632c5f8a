// Confirms a solution by the greedy algorithm. It shares no code with the search apart from the
// rules themselves, and asks those only whether a set is allowed.

import ./checks { Flaw, check_is_set, check_split, total_weight }
import ./rule { Rule, Side }
import ./sets { is_set }
import ./solution {
  Solution, adds_up, certified_is_unbeaten, is_certified, is_unbeaten, is_well_formed,
}
import ./terms { are_matroids, is_best_under, weight_of }

part proofs/greedy

internal fn check(weights: [Int], first: Rule, second: Rule, solution: Solution) fails Flaw {
  proved require first.is_for(weights.size) and second.is_for(weights.size)
  claim if succeeds { is_well_formed(weights, first, second, solution) }
  claim if are_matroids(weights, first, second) {
    succeeds == is_certified(weights, first, second, solution)
  }

  claim if succeeds and are_matroids(weights, first, second) {
    is_unbeaten(weights, first, second, solution.weight)
  } by {
    certified_is_unbeaten(weights, first, second, solution)
  }

  claim if is_set(solution.items, weights.size) and adds_up(weights, solution) {
    succeeds or fails Flaw.not_allowed(_) | Flaw.not_best(_)
  }

  claim Rule.ask.calls.size <= 2 * weights.size + 2

  check_is_set(solution.items, weights.size)
  if solution.weight != total_weight(weights, solution.items) { fail Flaw.wrong_total }
  check_split(weights, widen(solution.first_weights), widen(solution.second_weights))
  check_is_best(first, :first, solution.first_weights, solution.items)
  check_is_best(second, :second, solution.second_weights, solution.items)
}

fn widen(parts: [Int]) -> List<i128> {
  claim result == parts

  parts.map(part => i128(part))
}

fn check_is_best(rule: Rule, side: Side, weights: [Int], items: [Int]) fails Flaw {
  proved require rule.is_for(weights.size) and is_set(items, weights.size)
  claim if succeeds { rule.permits(items, weights.size) }
  claim if rule.is_matroid(weights.size) {
    succeeds == (rule.permits(items, weights.size) and is_best_under(rule, weights, items))
  }

  claim succeeds or fails :not_allowed(_) | :not_best(_)
  claim Rule.ask.calls.size <= weights.size + 1

  if not rule.ask(items, proof_only(weights.size)) { fail :not_allowed(side) }
  best = greedy(rule, weights)
  if total_weight(weights, best) > total_weight(weights, items) { fail :not_best(side) }
}

// Goes from the heaviest item to the lightest, and takes each one that adds weight and is allowed.
// Under a single matroid, no allowed set is heavier than the result.
fn greedy(rule: Rule, weights: [Int]) -> List<Int> {
  proved require rule.is_for(weights.size)
  claim is_set(result, weights.size)
  claim if rule.is_matroid(weights.size) {
    rule.permits(result, weights.size) and is_best_under(rule, weights, result)
  }

  claim Rule.ask.calls.size <= weights.size

  var order = List.filled_by(weights.size, item => item), picks = List<Int>()
  order.sort_with((a, b) => weights[a] > weights[b])
  prove is_set(order, weights.size)
  for at, item in order {
    invariant if rule.is_matroid(weights.size) { is_greedy(rule, weights, picks, order[..at]) }
    invariant every pick in picks { order[..at].has(pick) }
    invariant is_set(picks, weights.size)

    if weights[item] > 0 and rule.allows_with(picks, item, proof_only(weights.size)) {
      proof taking_stays_greedy(rule, weights, picks, order, at)
      picks.push(item)
    }
  }

  proof greedy_is_best(rule, weights, picks, order)
  picks
}
