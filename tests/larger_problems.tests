// Problems of 60 items have longer paths, but too many subsets to try, so they rest on the checker.

import matroid
import random
import ./models { weight_of }
import ./shapes { numbers, random_required, random_sparse_shape }

test "a problem of 60 items gets a confirmed set, with its rules in either order" (seed: u32) {
  set_time_limit(120s)
  var rng = random.new(seed)
  spread = [2, 10, 1000][rng.below(3)]
  weights = numbers(edit rng, 60, spread).map(extra => 100 + extra)
  first = random_sparse_shape(edit rng, weights.size)
  second = random_sparse_shape(edit rng, weights.size)

  solution = matroid.heaviest(weights, first.rule(), second.rule())
  matroid.check(weights, first.rule(), second.rule(), solution)
  expect first.allows(solution.items) and second.allows(solution.items)

  swapped = matroid.heaviest(weights, second.rule(), first.rule())
  expect swapped.weight == solution.weight and swapped.items.size == solution.items.size
}

// With a large enough bonus on every weight, and a larger one on each required item, the heaviest
// set is also the fullest.
test "a problem of 60 items gets as full and heavy a set as a bonus gives" (seed: u32) {
  set_time_limit(120s)
  var rng = random.new(seed)
  weights = numbers(edit rng, 60, 20).map(weight => weight - 15)
  first = random_sparse_shape(edit rng, weights.size)
  second = random_sparse_shape(edit rng, weights.size)
  required = random_required(edit rng, weights.size, 8, first, second)

  var lifted = weights.map(weight => weight + 1000)
  for item in required { lifted[item] += 1_000_000 }
  expected = matroid.heaviest(lifted, first.rule(), second.rule()).items
  answer = matroid.fullest(weights, first.rule(), second.rule(), required)
  expect answer.items.size == expected.size and answer.weight == weight_of(weights, expected)
}
