// Rules that aren't matroids. The first few each reach one of the search's refusals.

import matroid { BadRequirement, NotAMatroid, Rule }
import random
import ./helpers { expect_allowed, one_each, random_rule }
import ./models { sets_around, weight_of }
import ./shapes { numbers, random_shape }

fn is_unlisted(items: [Int], refused: [List<Int>]) -> Bool { not refused.has(items.sorted()) }

fn refusing(refused: [List<Int>]) -> Rule { Rule.custom(is_unlisted(_, refused)) }

// Following those swaps would take a cost below 0, and the next gain past the largest Int.
test "swaps that gain weight without adding an item are reported before they overflow" {
  most = Int.max_value()
  first = refusing([[0, 1], [1, 2], [0, 1, 2], [0, 2, 3]])
  second = refusing([[1, 3], [0, 1, 3], [0, 2, 3], [1, 2, 3]])
  expect matroid.heaviest([2, most, most, 1], first, second) fails NotAMatroid {}
}

// Applying that path would spend a round without growing the set, and the limit on rule tests rests
// on there being no such rounds.
test "a best path that drops as many items as it adds is reported" {
  first = refusing([[0, 1], [0, 1, 3]])
  second = refusing([[1, 3]])
  expect matroid.heaviest([5, 6, 2, 6], first, second) fails NotAMatroid {}
}

// Each trip round the cycle gains so little that waiting for a cost to reach 0 would take years.
test "a cycle of swaps that gains weight is reported at once" {
  weights = [4, 5, 5, 3].map(extra => Int.max_value() / 2 + extra)
  first = refusing([[0, 1], [0, 1, 2], [0, 1, 3]])
  second = refusing([[1, 2], [0, 1, 2, 3]])
  expect matroid.heaviest(weights, first, second) fails NotAMatroid {}
}

// The floors would then fall, and could go below 0.
test "a path that gains more than the last one did is reported" {
  expect matroid.heaviest([1, 4, 4, 1], refusing([[1, 3]]), refusing([[1, 2]])) fails NotAMatroid {}
}

// Item 1 conflicts with the other two, which weigh 4 together. README.md warns of this.
test "a rule that isn't caught out can get a set that isn't the heaviest, which check confirms" {
  (first, second) = (refusing([[0, 1], [1, 2], [0, 1, 2]]), refusing([]))
  solution = matroid.heaviest([2, 3, 2], first, second)
  expect solution.items == [1] and solution.weight == 3
  matroid.check([2, 3, 2], first, second, solution)
}

fn is_never_allowed(_set: [Int]) -> Bool { false }

test "a rule that refuses even the empty set is to blame, unless items are required" {
  (first, nothing) = (one_each([0]), Rule.custom(is_never_allowed))
  expect matroid.heaviest([1], first, nothing) fails NotAMatroid {}
  expect matroid.fullest([1], first, nothing, []) fails NotAMatroid {}
  expect matroid.fullest([1], first, nothing, [0]) fails BadRequirement.not_allowed(:second)
}

test "rules that aren't matroids are obeyed or reported" {
  var rng = random.new(2), reported = 0
  for _ in 0..5000 {
    weights = numbers(edit rng, 6, 9)
    first = random_rule(edit rng)
    second = random_rule(edit rng)
    solution = matroid.heaviest(weights, first, second) catch NotAMatroid(_) {
      reported += 1
      continue
    }

    expect_allowed(weights, solution, set => first.allows(set) and second.allows(set))
  }

  expect 0 < reported < 5000
}

// The search may then choose a set that breaks the ready-made rule, and go on to ask it for
// blockers.
test "a matroid is obeyed even beside a rule that isn't one" (drawn: [u8; 6], seed: u32) {
  var rng = random.new(seed)
  weights = drawn.map(Int)
  for _ in 0..24 {
    shape = random_shape(edit rng, weights.size)
    other = random_rule(edit rng)
    var rules = [shape.rule(), other]
    rng.shuffle(edit rules)
    solution = matroid.heaviest(weights, rules[0], rules[1]) catch NotAMatroid(_) { continue }
    expect_allowed(weights, solution, set => shape.allows(set) and other.allows(set))
  }
}

test "rules that aren't matroids are obeyed with the required items, or reported" {
  var rng = random.new(4), reported = 0, returned = 0
  for _ in 0..5000 {
    weights = numbers(edit rng, 6, 9).map(weight => weight - 4)
    required = List.filled_by(6, item => item).filter(_ => rng.below(5) == 0)
    other = if rng.below(2) == 0 { random_shape(edit rng, 6).rule() } else { random_rule(edit rng) }

    var rules = [random_rule(edit rng), other]
    rng.shuffle(edit rules)
    answer = matroid.fullest(weights, rules[0], rules[1], required) catch failure {
      if required.is_empty() or rules.all(rule => rule.allows(required)) {
        expect failure is NotAMatroid(_)
        reported += 1
      } else {
        expect failure is BadRequirement(:not_allowed(_))
      }

      continue
    }

    expect sets_around(6, required, set => rules.all(rule => rule.allows(set))).has(answer.items)
    expect answer.weight == weight_of(weights, answer.items)
    returned += 1
  }

  expect reported > 0 and returned > 0
}
