// Solves problems of the size that the package is meant for, and prints how long each one took.
// Each search checks its certificate. A custom rule also has to agree with its ready-made twin.
//
// An argument sets the number of items.

import matroid { Rule }
import random
import ../tests/problems { Road, obeys }

data Problem { name: Text, weights: List<Int>, first: Rule, second: Rule }

fn random_quotas(edit rng: random.Rng, item_count: Size, group_count: Size, quota: Size) -> Rule {
  Rule.quotas(List.filled_by(item_count, _ => rng.below(group_count)), _ => quota)
}

fn random_links(edit rng: random.Rng, item_count: Size, node_count: Size) -> Rule {
  Rule.acyclic(List.filled_by(item_count, _ => (rng.below(node_count), rng.below(node_count))))
}

fn large_problems(n: Size) -> List<Problem> {
  var rng = random.new(1)
  weights = List.filled_by(n, _ => 1_000_000 + rng.below(1_000_000))
  road = Road.new(n)
  [
    Problem {
      name: "rota",
      weights,
      first: random_quotas(edit rng, n, n / 3, 1),
      second: random_quotas(edit rng, n, n / 3, 1),
    },
    Problem {
      name: "cables",
      weights,
      first: random_links(edit rng, n, n / 2),
      second: random_quotas(edit rng, n, 5, n / 11),
    },
    Problem {
      name: "two networks",
      weights,
      first: random_links(edit rng, n, n / 2),
      second: random_links(edit rng, n, n / 2),
    },
    Problem { name: "road", weights: List.filled(n, 1), first: road.crews, second: road.no_loops },
    // Each item of one kind outweighs all of the other, but takes up both of the places that two of
    // those could use. So the last rounds all swap items out of groups that are large and full.
    Problem {
      name: "large groups",
      weights: List.filled_by(n, item => weights[item] + if item % 3 == 0 { 1_000_000 } else { 0 }),
      first: Rule.quotas(List.filled_by(n, item => item % 3 == 1), _ => n / 3),
      second: Rule.quotas(List.filled_by(n, item => item % 3 == 2), _ => n / 3),
    },
  ]
}

fn timed_weight(label: Str, weights: [Int], first: Rule, second: Rule) -> i128 {
  start = Clock.monotonic()
  solution = matroid.heaviest(weights, first, second)
  took = Clock.monotonic() - start
  Console.print("{label}: chose {solution.items.size} of {weights.size} in {took.ms()} ms")
  solution.weight
}

// Treats the weights as costs in the same order, and requires two items.
fn timed_filling(label: Str, weights: [Int], first: Rule, second: Rule) -> (Int, i128, List<Int>) {
  costs = weights.map(weight => weight - 3_000_000)
  var required = List<Int>()
  for item in 0..weights.size {
    more = required + [item]
    if more.size <= 2 and first.allows(more) and second.allows(more) { required = more }
  }

  start = Clock.monotonic()
  answer = matroid.fullest(costs, first, second, required)
  took = Clock.monotonic() - start
  Console.print("{label}: filled {answer.items.size} of {weights.size} in {took.ms()} ms")
  (answer.items.size, answer.weight, answer.bottleneck)
}

fn main() {
  var item_count: Size = 500
  if Env.args() is [arg] {
    item_count = arg.to_int() else panic("expected a number of items")
  }

  for Problem { name, weights, first, second } in large_problems(item_count) {
    ready_made = timed_weight(name, weights, first, second)
    first_custom = Rule.custom(obeys(_, first))
    second_custom = Rule.custom(obeys(_, second))
    custom = timed_weight("{name}, as custom rules", weights, first_custom, second_custom)
    if custom != ready_made { panic("{name}: the weights differ") }

    filled = timed_filling(name, weights, first, second)
    custom_filled = timed_filling("{name}, as custom rules", weights, first_custom, second_custom)
    if custom_filled != filled { panic("{name}: the fillings differ") }
  }
}
