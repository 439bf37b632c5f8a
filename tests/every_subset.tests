// Compares the package with trying every subset.

import matroid { BadRequirement, NotAMatroid, Rule, Solution }
import random
import ./helpers { random_rule }
import ./models {
  best_weight, bottleneck_sum, is_acyclic, is_linearly_independent, is_within_all_quotas,
  is_within_quotas, meets_deadlines, sets_around, subsets, weight_of,
}

// A matroid, described so that both the package and the model can be asked about it.
type Shape =
  | quotas(List<Int>, List<Int>)
  | nested(List<List<Int>>, List<Int>)
  | acyclic(List<(Int, Int)>)
  | vectors(List<Int>)
  | deadlines(List<Int>)

fn Shape.rule(self) -> Rule {
  match self {
    :quotas(groups, quotas) => Rule.quotas(groups, group => quotas[group])
    :nested(groups, quotas) => Rule.nested_quotas(groups, group => quotas[group])
    :acyclic(links) => Rule.acyclic(links)
    :vectors(vectors) => Rule.custom(is_linearly_independent(_, vectors))
    :deadlines(deadlines) => Rule.custom(meets_deadlines(_, deadlines))
  }
}

fn Shape.allows(self, set: [Int]) -> Bool {
  match self {
    :quotas(groups, quotas) => is_within_quotas(groups, quotas, set)
    :nested(groups, quotas) => is_within_all_quotas(groups, quotas, set)
    :acyclic(links) => is_acyclic(links, set)
    :vectors(vectors) => is_linearly_independent(set, vectors)
    :deadlines(deadlines) => meets_deadlines(set, deadlines)
  }
}

fn numbers(edit rng: random.Rng, count: Size, below: Int) -> List<Int> {
  List.filled_by(count, _ => rng.below(below))
}

fn random_shape(edit rng: random.Rng, item_count: Size) -> Shape {
  match rng.below(5) {
    0 => :quotas(numbers(edit rng, item_count, 5), List.filled(5, 1))
    1 => :quotas(numbers(edit rng, item_count, 3), numbers(edit rng, 3, 4))
    2 => :acyclic(List.filled_by(item_count, _ => (rng.below(6), rng.below(6))))
    3 => :vectors(numbers(edit rng, item_count, 16))
    else => :deadlines(numbers(edit rng, item_count, 6))
  }
}

fn expect_best(weights: [Int], first: Shape, second: Shape) {
  solution = matroid.heaviest(weights, first.rule(), second.rule())
  expect_allowed(weights, solution, set => first.allows(set) and second.allows(set))

  for set in subsets(weights.size) {
    if not first.allows(set) or not second.allows(set) { continue }
    expect (weight_of(weights, set), -set.size) <= (solution.weight, -solution.items.size)
  }

  for item, weight in weights {
    expect i128(solution.first_weights[item]) + solution.second_weights[item] == weight
  }

  for (shape, parts) in [(first, solution.first_weights), (second, solution.second_weights)] {
    expect weight_of(parts, solution.items) == best_weight(parts, set => shape.allows(set))
  }
}

fn expect_allowed(weights: [Int], solution: Solution, allows: fn([Int]) -> Bool) {
  expect subsets(weights.size).has(solution.items)
  expect allows(solution.items)
  expect solution.weight == weight_of(weights, solution.items)
}

test "any weights get the best set and a true certificate" (drawn: List<Int>, seed: u32) {
  var rng = random.new(seed)
  weights = drawn.first_items(8)
  first = random_shape(edit rng, weights.size)
  expect_best(weights, first, random_shape(edit rng, weights.size))
}

// Weights that are close together make for ties and long paths, which are where a search goes
// wrong.
test "close weights get the best set and a true certificate" {
  set_time_limit(120s)
  var rng = random.new(1)
  (least, spread) = each((1, 1), (-1, 4), (10, 3), (1, 20), (Int.max_value() - 2, 3))
  for _ in 0..300 {
    weights = numbers(edit rng, 8, spread).map(extra => least + extra)
    first = random_shape(edit rng, weights.size)
    expect_best(weights, first, random_shape(edit rng, weights.size))
  }
}

test "rules that aren't matroids are obeyed or reported" {
  var rng = random.new(2), reported = 0
  for _ in 0..5000 {
    weights = numbers(edit rng, 6, 9)
    first = random_rule(edit rng)
    second = random_rule(edit rng)
    solution = matroid.heaviest(weights, first, second) catch NotAMatroid(_) {
      reported += 1
      continue
    }

    expect_allowed(weights, solution, set => first.allows(set) and second.allows(set))
  }

  expect 0 < reported < 5000
}

// The search may then choose a set that breaks the ready-made rule, and go on to ask it for
// blockers.
test "a matroid is obeyed even beside a rule that isn't one" (drawn: [u8; 6], seed: u32) {
  var rng = random.new(seed)
  weights = drawn.map(Int)
  for _ in 0..20 {
    shape = random_shape(edit rng, weights.size)
    other = random_rule(edit rng)
    var rules = [shape.rule(), other]
    rng.shuffle(edit rules)
    solution = matroid.heaviest(weights, rules[0], rules[1]) catch NotAMatroid(_) { continue }
    expect_allowed(weights, solution, set => shape.allows(set) and other.allows(set))
  }
}

fn random_sparse_shape(edit rng: random.Rng, item_count: Size) -> Shape {
  name_count = 2 + rng.below(item_count / 2)
  if rng.below(2) == 0 {
    :acyclic(List.filled_by(item_count, _ => (rng.below(name_count), rng.below(name_count))))
  } else {
    :quotas(numbers(edit rng, item_count, name_count), numbers(edit rng, name_count, 4))
  }
}

// These have longer paths, but too many subsets to try, so they rest on the checker.
test "a problem of 60 items gets a confirmed set, with its rules in either order" (seed: u32) {
  set_time_limit(120s)
  var rng = random.new(seed)
  spread = [2, 10, 1000][rng.below(3)]
  weights = numbers(edit rng, 60, spread).map(extra => 100 + extra)
  first = random_sparse_shape(edit rng, weights.size)
  second = random_sparse_shape(edit rng, weights.size)

  solution = matroid.heaviest(weights, first.rule(), second.rule())
  matroid.check(weights, first.rule(), second.rule(), solution)
  expect first.allows(solution.items) and second.allows(solution.items)

  swapped = matroid.heaviest(weights, second.rule(), first.rule())
  expect swapped.weight == solution.weight and swapped.items.size == solution.items.size
}

// Up to this many items that both rules allow together, in any order.
fn random_required(
  edit rng: random.Rng,
  item_count: Size,
  most: Size,
  first: Shape,
  second: Shape,
) -> List<Int> {
  var items = List.filled_by(item_count, item => item), required = List<Int>()
  rng.shuffle(edit items)
  for item in items.first_items(rng.below(most + 1)) {
    if first.allows(required + [item]) and second.allows(required + [item]) { required.push(item) }
  }

  required
}

fn expect_fullest(weights: [Int], edit rng: random.Rng) {
  first = random_shape(edit rng, weights.size)
  second = random_shape(edit rng, weights.size)
  expect_fullest_under(weights, first, second, edit rng)
}

fn expect_fullest_under(weights: [Int], first: Shape, second: Shape, edit rng: random.Rng) {
  n = weights.size
  required = random_required(edit rng, n, 2, first, second)
  answer = matroid.fullest(weights, first.rule(), second.rule(), required)
  expect answer == matroid.fullest(weights, first.rule(), second.rule(), required.reversed())

  first_sets = sets_around(n, required, set => first.allows(set))
  second_sets = sets_around(n, required, set => second.allows(set))
  expect first_sets.has(answer.items) and second_sets.has(answer.items)
  expect answer.weight == weight_of(weights, answer.items)
  for set in first_sets.filter(set => second.allows(set)) {
    expect (set.size, weight_of(weights, set)) <= (answer.items.size, answer.weight)
  }

  for item, weight in weights {
    expect answer.first_weights[item] + answer.second_weights[item] == weight
  }

  for (sets, parts) in [(first_sets, answer.first_weights), (second_sets, answer.second_weights)] {
    best = answer.items.sum(item => parts[item])
    expect sets.all(set => set.size != answer.items.size or set.sum(item => parts[item]) <= best)
  }

  bottlenecks = subsets(n).filter(set => {
    not set.any(item => required.has(item))
      and bottleneck_sum(first_sets, second_sets, required, set) == answer.items.size
  })

  expect bottlenecks.min_by(set => set.size) == answer.bottleneck
}

test "any weights get the fullest set, a true split and the smallest bottleneck" (
  drawn: List<Int>,
  seed: u32,
) {
  set_time_limit(120s)
  var rng = random.new(seed)
  expect_fullest(drawn.first_items(7), edit rng)
}

test "so do weights that tie, and weights that are as far apart as can be" {
  set_time_limit(120s)
  var rng = random.new(3)
  choices = each([0, 0, 0], [-1, 0, 1], [-9, -8, -2], [Int.min_value(), 0, Int.max_value()])
  for _ in 0..200 {
    weights = numbers(edit rng, 7, 3).map(at => choices[at])
    expect_fullest(weights, edit rng)
  }
}

test "rules that aren't matroids are obeyed with the required items, or reported" {
  var rng = random.new(4), reported = 0, returned = 0
  for _ in 0..5000 {
    weights = numbers(edit rng, 6, 9).map(weight => weight - 4)
    required = List.filled_by(6, item => item).filter(_ => rng.below(5) == 0)
    other = if rng.below(2) == 0 { random_shape(edit rng, 6).rule() } else { random_rule(edit rng) }

    var rules = [random_rule(edit rng), other]
    rng.shuffle(edit rules)
    answer = matroid.fullest(weights, rules[0], rules[1], required) catch failure {
      if required.is_empty() or rules.all(rule => rule.allows(required)) {
        expect failure is NotAMatroid(_)
        reported += 1
      } else {
        expect failure is BadRequirement(:not_allowed(_))
      }

      continue
    }

    expect sets_around(6, required, set => rules.all(rule => rule.allows(set))).has(answer.items)
    expect answer.weight == weight_of(weights, answer.items)
    returned += 1
  }

  expect reported > 0 and returned > 0
}

// The bonus is how planners used to fill the most places.
test "a problem of 60 items gets as full and heavy a set as a bonus gives" (seed: u32) {
  set_time_limit(120s)
  var rng = random.new(seed)
  weights = numbers(edit rng, 60, 20).map(weight => weight - 15)
  first = random_sparse_shape(edit rng, weights.size)
  second = random_sparse_shape(edit rng, weights.size)
  required = random_required(edit rng, weights.size, 8, first, second)

  var lifted = weights.map(weight => weight + 1000)
  for item in required { lifted[item] += 1_000_000 }
  expected = matroid.heaviest(lifted, first.rule(), second.rule()).items
  answer = matroid.fullest(weights, first.rule(), second.rule(), required)
  expect answer.items.size == expected.size and answer.weight == weight_of(weights, expected)
}

// Each group from 2 to 7 is inside the one with half its number. Groups 0 and 8 cut across those,
// and allow none of their items and all of them.
fn random_nested_shape(edit rng: random.Rng, item_count: Size) -> Shape {
  groups = List.filled_by(item_count, _ => {
    var listed = List<Int>(), group = rng.below(8)
    while group > 0 {
      listed.grow_by(1 + rng.below(2), group)
      group /= 2
    }

    if rng.below(8) == 0 { listed.extend([0, rng.below(8)]) }
    if rng.below(3) == 0 { listed.push(8) }
    rng.shuffle(edit listed)
    listed
  })

  var quotas: List<Int> = [0]
  for most in [5, 3, 3, 2, 2, 1, 1] { quotas.push(1 + rng.below(most)) }
  quotas.push(groups.count(listed => listed.has(8)))
  :nested(groups, quotas)
}

test "nested quotas get the best set and the fullest, as either rule or both" {
  set_time_limit(120s)
  var rng = random.new(6)
  for round in 0..600 {
    weights = numbers(edit rng, 7, 8).map(weight => weight - 1)
    other = if round % 2 == 0 {
      random_shape(edit rng, 7)
    } else {
      random_nested_shape(edit rng, 7)
    }

    var shapes = [random_nested_shape(edit rng, 7), other]
    rng.shuffle(edit shapes)
    expect_best(weights, shapes[0], shapes[1])
    expect_fullest_under(weights, shapes[0], shapes[1], edit rng)
  }
}
