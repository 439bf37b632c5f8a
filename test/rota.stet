// Solves large rotas with nested quotas, and with a custom rule that allows the same sets, and
// prints how long each took. The two have to give the same answers.
//
// An argument sets the number of items.

import matroid { Filling, Rule, Solution }
import random

fn obeys_both(items: [Int], a: Rule, b: Rule) -> Bool { a.allows(items) and b.allows(items) }

fn timed(label: Str, weights: [Int], staff: Rule, shifts: Rule) -> (Solution, Filling) {
  start = Clock.monotonic()
  solution = matroid.heaviest(weights, staff, shifts)
  answer = matroid.fullest(weights, shifts, staff, [0])
  took = Clock.monotonic() - start
  Console.print("{label}: filled {answer.items.size} of {weights.size} in {took.ms()} ms")
  (solution, answer)
}

fn compare(n: Size, staff_count: Size, contract: Size) {
  var rng = random.new(1)
  weights = List.filled_by(n, _ => 1_000_000 + rng.below(1_000_000))
  people = List.filled_by(n, _ => "person {rng.below(staff_count)}")
  shifts = List.filled_by(n, _ => rng.below(n / 3))
  days = List.filled_by(n, item => "{people[item]} on day {shifts[item] / 3}")

  groups: List<List<Text>> = List.filled_by(n, item => [people[item], days[item]])
  nested = Rule.nested_quotas(groups, group => if group.contains("day") { 1 } else { contract })
  custom = Rule.custom(obeys_both(_, Rule.quotas(people, _ => contract), Rule.quotas(days, _ => 1)))
  cover = Rule.quotas(shifts, _ => 1)

  name = "{staff_count} people with {contract} shifts each"
  expected = timed("{name}, as a custom rule", weights, custom, cover)
  if timed(name, weights, nested, cover) != expected { panic("{name}: the answers differ") }
}

fn main() {
  var n: Size = 500
  if Env.args() is [arg] { n = arg.to_int() else panic("expected a number of items") }

  compare(n, staff_count: n / 15, contract: 4)
  compare(n, staff_count: 5, contract: n / 20)

  // Few of these contracts are ever full, which is when the custom rule does best.
  compare(n, staff_count: n / 5, contract: 5)
}
