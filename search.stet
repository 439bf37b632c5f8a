// Grows the chosen set by one item at a time, along the path of swaps that gains the most. The set
// is then always the heaviest of its size, and the gains never rise, so the search can stop as soon
// as no path gains anything.

import ./checker { Solution, total_weight }
import ./fit
import ./paths { Candidate, NotAMatroid, Paths }
import ./rule { Rule }
import ./sets { is_set }

// The caller has to check the result, since it means nothing unless both rules are matroids.
pub fn propose(weights: [Int], first: Rule, second: Rule) -> Solution fails NotAMatroid {
  proved require first.is_for(weights.size) and second.is_for(weights.size)

  // There are at most n + 1 rounds. In each, c candidates are tested against k chosen items under
  // two rules, which takes at most 2c(2k + 1) tests, where c + k is at most n.
  tested claim Rule.ask.calls.size <= (weights.size + 1).power(3)

  var is_chosen = List.filled(weights.size, false)
  var candidates = items_where(weights.size, item => weights[item] > 0).map(Candidate.new)
  n: ProofOnly<Size> = proof_only(weights.size)
  loop {
    invariant is_chosen.size == n
    invariant every each in candidates { 0 <= each.item < n and not is_chosen[each.item] }

    chosen = items_where(weights.size, item => is_chosen[item])
    for edit each in candidates {
      if each.first.is_stale(is_chosen) { each.first = fit.find(first, chosen, each.item, n) }
      if each.second.is_stale(is_chosen) { each.second = fit.find(second, chosen, each.item, n) }
    }

    paths = Paths.search(weights, candidates)
    path = paths.best(weights, candidates) else return solution(weights, chosen, paths)

    // A path that drops as many items as it adds would gain without growing the set. Refusing it
    // keeps the number of rounds within the number of items, whatever the rules say.
    if path.size % 2 == 0 { fail NotAMatroid {} }
    for item in path {
      if is_chosen[item] { candidates.push(Candidate.new(item)) }
      is_chosen[item] = not is_chosen[item]
    }

    candidates.retain(each => not is_chosen[each.item])
  }
}

fn items_where(item_count: Size, matches: fn(Int) -> Bool) -> List<Int> {
  claim is_set(result, item_count)
  claim every item in 0..item_count { result.has(item) == matches(item) }

  List.filled_by(item_count, item => item).filter(matches)
}

fn solution(weights: [Int], chosen: [Int], paths: Paths) -> Solution {
  first_weights = paths.first_weights()
  second_weights = List.filled_by(weights.size, item => weights[item] - first_weights[item])
  Solution { items: chosen, weight: total_weight(weights, chosen), first_weights, second_weights }
}
