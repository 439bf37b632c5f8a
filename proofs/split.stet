// Why a split of the weights shows that a set is the heaviest under both rules.

part of solution

pub proof fn certified_is_unbeaten(weights: [Int], first: Rule, second: Rule, solution: Solution) {
  claim if is_certified(weights, first, second, solution) {
    is_unbeaten(weights, first, second, solution.weight)
  }

  if is_certified(weights, first, second, solution) {
    parts_add_up(weights, solution.first_weights, solution.second_weights, solution.items)

    // Any other set loses or ties on each part of the weights, and so on their sum.
    prove every other: List<Int> {
      if first.permits(other, weights.size) and second.permits(other, weights.size) {
        weight_of(weights, other) <= solution.weight
      }
    } by {
      // Its weight is the sum of its two parts, as the solution's is.
      parts_add_up(weights, solution.first_weights, solution.second_weights, other)
    }
  }
}
