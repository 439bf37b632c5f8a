// Why the greedy algorithm finds a heaviest set under one matroid.

part of heaviest_checker

spec fn weight_at(weights: [Int], item: Int) -> Int { weights.get(item) else 0 }

spec fn is_heaviest_first(weights: [Int], order: [Int]) -> Bool {
  every j in 0..order.size {
    every i in 0..j { weight_at(weights, order[i]) >= weight_at(weights, order[j]) }
  }
}

// Nothing that can be added to these items weighs more than the limit.
spec fn nothing_fits_above(rule: Rule, weights: [Int], items: [Int], limit: Int) -> Bool {
  every item in 0..weights.size {
    if rule.permits(items + [item], weights.size) { weights[item] <= limit }
  }
}

// Each pick added weight, and was the heaviest item that fitted at the time. No item that's been
// seen would still fit and add weight.
spec fn is_greedy(rule: Rule, weights: [Int], picks: [Int], seen: [Int]) -> Bool {
  rule.permits(picks, weights.size)
    and (every pick in picks { weight_at(weights, pick) > 0 })
    and (every k in 0..picks.size {
      nothing_fits_above(rule, weights, picks[..k], weight_at(weights, picks[k]))
    })
    and every item in seen {
      weight_at(weights, item) <= 0 or not rule.permits(picks + [item], weights.size)
    }
}

proof fn taking_stays_greedy(rule: Rule, weights: [Int], picks: [Int], order: [Int], at: Int) {
  require 0 <= at < order.size, is_heaviest_first(weights, order)
  require every item in 0..weights.size { order.has(item) }
  require rule.permits(picks + [order[at]], weights.size), weight_at(weights, order[at]) > 0
  claim if rule.is_matroid(weights.size) and is_greedy(rule, weights, picks, order[..at]) {
    is_greedy(rule, weights, picks + [order[at]], order[..at + 1])
  }

  n = weights.size
  next = picks + [order[at]]
  if rule.is_matroid(n) and is_greedy(rule, weights, picks, order[..at]) {
    prove nothing_fits_above(rule, weights, picks, weight_at(weights, order[at]))

    prove every item in order[..at] {
      if rule.permits(next + [item], n) { rule.permits(picks + [item], n) }
    }
  }
}

proof fn greedy_is_best(rule: Rule, weights: [Int], picks: [Int], order: [Int]) {
  require every item in 0..weights.size { order.has(item) }
  claim if rule.is_matroid(weights.size) and is_greedy(rule, weights, picks, order) {
    is_best_under(rule, weights, picks)
  }

  if rule.is_matroid(weights.size) and is_greedy(rule, weights, picks, order) {
    prove every other: List<Int> {
      if rule.permits(other, weights.size) {
        weight_of(weights, other) <= weight_of(weights, picks)
      }
    } by {
      k = min(other.size, picks.size)
      first_picks_outweigh(rule, weights, picks, order, other)
      prove picks == picks[..k] + picks[k..]
    }
  }
}

// No allowed set is heavier than the same number of first picks. One of its items fits with the
// picks before the last of those, so it's no heavier than that last pick, and the rest follows by
// induction.
proof fn first_picks_outweigh(rule: Rule, weights: [Int], picks: [Int], seen: [Int], other: [Int]) {
  require rule.is_matroid(weights.size), is_greedy(rule, weights, picks, seen)
  require nothing_fits_above(rule, weights, picks, 0), rule.permits(other, weights.size)
  decreases other.size
  claim weight_of(weights, other) <= weight_of(weights, picks[..min(other.size, picks.size)])

  n = weights.size
  if other.size > 0 {
    k = min(other.size - 1, picks.size)

    // This is where the third condition of a matroid is needed.
    rule.grow(n, picks[..k], other)
    if other.find_where(item => rule.permits(picks[..k] + [item], n)) is some(at) {
      rule.shrink(n, other.without(at), other)
      first_picks_outweigh(rule, weights, picks, seen, other.without(at))
      if k < picks.size {
        prove weight_at(weights, other[at]) <= weight_at(weights, picks[k])
      }
    }
  }
}
