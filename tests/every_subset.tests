// Compares the package with trying every subset.

import matroid
import random
import ./helpers { expect_allowed }
import ./models { best_weight, bottleneck_sum, sets_around, subsets, weight_of }
import ./shapes { Shape, numbers, random_nested_shape, random_required, random_shape }

fn expect_best(weights: [Int], first: Shape, second: Shape) {
  solution = matroid.heaviest(weights, first.rule(), second.rule())
  expect_allowed(weights, solution, set => first.allows(set) and second.allows(set))

  for set in subsets(weights.size) {
    if not first.allows(set) or not second.allows(set) { continue }
    expect (weight_of(weights, set), -set.size) <= (solution.weight, -solution.items.size)
  }

  for item, weight in weights {
    expect i128(solution.first_weights[item]) + solution.second_weights[item] == weight
  }

  for (shape, parts) in [(first, solution.first_weights), (second, solution.second_weights)] {
    expect weight_of(parts, solution.items) == best_weight(parts, set => shape.allows(set))
  }
}

test "any weights get the best set and a true certificate" (drawn: List<Int>, seed: u32) {
  var rng = random.new(seed)
  weights = drawn.first_items(8)
  first = random_shape(edit rng, weights.size)
  expect_best(weights, first, random_shape(edit rng, weights.size))
}

// Weights that are close together make for ties and long paths, which are where a search goes
// wrong.
test "close weights get the best set and a true certificate" {
  set_time_limit(120s)
  var rng = random.new(1)
  (least, spread) = each((1, 1), (-1, 4), (10, 3), (1, 20), (Int.max_value() - 2, 3))
  for _ in 0..440 {
    weights = numbers(edit rng, 8, spread).map(extra => least + extra)
    first = random_shape(edit rng, weights.size)
    expect_best(weights, first, random_shape(edit rng, weights.size))
  }
}

fn expect_fullest(weights: [Int], edit rng: random.Rng) {
  first = random_shape(edit rng, weights.size)
  second = random_shape(edit rng, weights.size)
  expect_fullest_under(weights, first, second, edit rng)
}

fn expect_fullest_under(weights: [Int], first: Shape, second: Shape, edit rng: random.Rng) {
  n = weights.size
  required = random_required(edit rng, n, 2, first, second)
  answer = matroid.fullest(weights, first.rule(), second.rule(), required)
  expect answer == matroid.fullest(weights, first.rule(), second.rule(), required.reversed())

  first_sets = sets_around(n, required, set => first.allows(set))
  second_sets = sets_around(n, required, set => second.allows(set))
  expect first_sets.has(answer.items) and second_sets.has(answer.items)
  expect answer.weight == weight_of(weights, answer.items)
  for set in first_sets.filter(set => second.allows(set)) {
    expect (set.size, weight_of(weights, set)) <= (answer.items.size, answer.weight)
  }

  for item, weight in weights {
    expect answer.first_weights[item] + answer.second_weights[item] == weight
  }

  for (sets, parts) in [(first_sets, answer.first_weights), (second_sets, answer.second_weights)] {
    best = answer.items.sum(item => parts[item])
    expect sets.all(set => set.size != answer.items.size or set.sum(item => parts[item]) <= best)
  }

  bottlenecks = subsets(n).filter(set => {
    not set.any(item => required.has(item))
      and bottleneck_sum(first_sets, second_sets, required, set) == answer.items.size
  })

  expect bottlenecks.min_by(set => set.size) == answer.bottleneck
}

test "any weights get the fullest set, a true split and the smallest bottleneck" (
  drawn: List<Int>,
  seed: u32,
) {
  set_time_limit(120s)
  var rng = random.new(seed)
  expect_fullest(drawn.first_items(7), edit rng)
}

test "so do weights that tie, and weights that are as far apart as can be" {
  set_time_limit(120s)
  var rng = random.new(3)
  choices = each([0, 0, 0], [-1, 0, 1], [-9, -8, -2], [Int.min_value(), 0, Int.max_value()])
  for _ in 0..290 {
    weights = numbers(edit rng, 7, 3).map(at => choices[at])
    expect_fullest(weights, edit rng)
  }
}

// The tests above draw every kind of rule, but seldom two of nested quotas at once.
test "nested quotas get the best set and the fullest, as either rule or both" {
  set_time_limit(120s)
  var rng = random.new(6)
  for round in 0..600 {
    weights = numbers(edit rng, 7, 8).map(weight => weight - 1)
    other = if round % 2 == 0 {
      random_shape(edit rng, 7)
    } else {
      random_nested_shape(edit rng, 7)
    }

    var shapes = [random_nested_shape(edit rng, 7), other]
    rng.shuffle(edit shapes)
    expect_best(weights, shapes[0], shapes[1])
    expect_fullest_under(weights, shapes[0], shapes[1], edit rng)
  }
}
