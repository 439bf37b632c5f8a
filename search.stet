// The search that `heaviest` and `fullest` share. It grows the chosen set by one item at a time,
// along the path of swaps that gains the most. The set is then always the heaviest of its size, and
// the gains never rise, so the search can stop as soon as no path gains anything.

import ./exchange { Graph, blocks, is_free, is_listed }
import ./fit { Fit }
import ./item_lists { items_where }
import ./paths { Candidate, NotAMatroid, Paths, is_valid_floor }
import ./proofs/chains { chain_stays_optimal, is_chain, is_swap }
import ./proofs/swaps {
  gains_nothing, is_optimal, locally_optimal_is_optimal, optimal_gains_nothing,
  optimal_has_nothing_negative, part_of,
}
import ./rule { Rule }
import ./sets { is_ascending, is_set }
import ./terms { are_matroids, is_best_under, is_split, outweighs_smaller_sets, weight_of }

part proofs/course, proofs/rounds

// Where the search ended. The parts are as a Solution's are, and the candidates' fits are up to
// date.
pub data Outcome {
  items: List<Int>,
  first_weights: List<i128>,
  second_weights: List<i128>,
  candidates: List<Candidate>,
}

// The weights are wide enough for a caller to add a bonus to any Int. `first_toll` stands for the
// gain of the round before the first, so no weight may be above it. Any such toll gives as good a
// set, but two tolls may break a tie differently, so each caller has to keep to its own.
internal fn run(weights: [i128], first: Rule, second: Rule, first_toll: i128) -> Outcome
    fails NotAMatroid {
  proved require first_toll > 0 and every weight in weights { weight <= first_toll }
  proved require first.is_for(weights.size) and second.is_for(weights.size)
  claim if succeeds {
    result.is_tidy(weights) and result.has_every_candidate(weights)
  }

  claim if are_matroids(weights, first, second) {
    succeeds
      and result.is_best(first, second)
      and result.has_true_fits(first, second)
      and outweighs_smaller_sets(weights, first, second, result.items)
  }

  claim before Rule.ask(_, items, _) { is_set(items, weights.size) }

  // There are at most n + 1 rounds. In each, c candidates are tested against k chosen items under
  // two rules, which takes at most 2c(2k + 1) tests, where c + k is at most n.
  claim Rule.ask.calls.size <= (weights.size + 1).power(3)

  var is_chosen = List.filled(weights.size, false)
  var candidates = items_where(weights.size, item => weights[item] > 0).map(Candidate.new)

  // proofs/course.stet explains the floor and the toll.
  var floor = List.filled(weights.size, i128(0)), toll = first_toll
  spec is_promised = are_matroids(weights, first, second)
  spec var rounds = 0
  proof if is_promised { starts_on_course(weights, first, second, floor, toll) }
  loop {
    // This holds whatever the rules say, and the rest of the proof builds on it.
    invariant are_candidates(weights, is_chosen, candidates)
    invariant is_valid_floor(floor, weights.size) and toll > 0
    invariant rounds == is_chosen.count(each => each)
    invariant Rule.ask.calls.size <= budget(weights.size, rounds)
    invariant if is_promised {
      is_on_course(weights, first, second, members(is_chosen), floor, toll)
        and every each in candidates { has_true_blockers(each, first, second, weights.size) }
    }

    decreases weights.size - rounds

    chosen = chosen_items(is_chosen)
    proof round_is_cheap(weights, is_chosen, candidates, chosen, rounds)
    refresh(edit candidates, first, second, chosen, is_chosen, proof_only(weights))
    spec graph = graph_of(weights, is_chosen, candidates, chosen, floor)
    proof if is_promised {
      graph_is_true(graph, weights, first, second, chosen, candidates)
      on_course_is_balanced(graph, first, second, chosen, toll)
    }

    paths = Paths.search(weights, candidates, floor, proof_only(graph))
    path = paths.best(weights, candidates) else {
      best = outcome_of(weights, chosen, candidates, paths)
      proof if is_promised {
        no_gain_is_certified(paths, first, second, best)
        on_course_is_smallest(weights, first, second, chosen, floor, toll)
      }

      return best
    }

    proof if is_promised { path_starts_free(paths, path, toll) }

    // A path that drops as many items as it adds would gain without growing the set. Refusing it
    // keeps the number of rounds within the number of items, whatever the rules say.
    if path.size % 2 == 0 { fail NotAMatroid {} }

    // With two matroids the gains never rise, so the floors never fall.
    gain = paths.gain(weights, path[0])
    if gain > toll { fail NotAMatroid {} }
    proof path_alternates(paths, path)
    apply(path, edit is_chosen, edit candidates, proof_only(weights))
    proof if is_promised {
      path_stays_on_course(paths, first, second, chosen, path, toll, members(is_chosen))
    }

    floor = paths.raise(floor, toll - gain)
    prove floor == next_floor(paths, toll - gain)
    toll = gain
    spec rounds += 1
  }
}

fn chosen_items(is_chosen: [Bool]) -> List<Int> {
  claim result == members(is_chosen) and is_ascending(result)

  items_where(is_chosen.size, item => is_chosen[item])
}

// Works out each fit that may have changed since the last round.
fn refresh(
  edit candidates: List<Candidate>,
  first: Rule,
  second: Rule,
  chosen: [Int],
  is_chosen: [Bool],
  weights: ProofOnly<List<i128>>,
) {
  spec tests_each = 2 * (2 * chosen.size + 1)
  spec is_promised = first.is_matroid(is_chosen.size)
    and second.is_matroid(is_chosen.size)
    and first.permits(chosen, is_chosen.size)
    and second.permits(chosen, is_chosen.size)
    and every each in old candidates { has_true_blockers(each, first, second, is_chosen.size) }
  proved require first.is_for(is_chosen.size) and second.is_for(is_chosen.size)
  proved require lists(chosen, is_chosen)
  proved require are_candidates(weights, is_chosen, candidates)
  claim are_candidates(weights, is_chosen, candidates)
  claim every each in candidates { is_fresh(each, chosen) }

  claim if is_promised {
    every each in candidates { is_true(each, first, second, chosen, is_chosen.size) }
  }

  claim Rule.ask.calls.size <= (old candidates).size * tests_each

  n: ProofOnly<Size> = proof_only(is_chosen.size)
  under_first = first.select(chosen, n)
  under_second = second.select(chosen, n)
  for at, edit each in candidates {
    invariant Rule.ask.calls.size <= at * tests_each

    if each.first.is_stale(is_chosen) { each.first = fit.find(under_first, each.item) }
    if each.second.is_stale(is_chosen) { each.second = fit.find(under_second, each.item) }
  }
}

// Adds the path's candidates to the set, and makes candidates of its chosen items.
fn apply(
  path: [Int],
  edit is_chosen: List<Bool>,
  edit candidates: List<Candidate>,
  weights: ProofOnly<List<i128>>,
) {
  proved require are_candidates(weights, is_chosen, candidates)
  proved require alternates(path, weights, is_chosen) and path.size % 2 == 1
  claim are_candidates(weights, is_chosen, candidates)
  claim every each in candidates {
    (old candidates).has(each) or (each.first is :free and each.second is :free)
  }

  claim every item, is_in in is_chosen { is_in == ((old is_chosen)[item] != path.has(item)) }
  claim is_chosen.count(each => each) == (old is_chosen).count(each => each) + 1

  for at, item in path {
    invariant every other, is_in in is_chosen {
      is_in == ((old is_chosen)[other] != path[..at].has(other))
    }

    invariant is_chosen.count(each => each) == (old is_chosen).count(each => each) + at % 2
    invariant candidates.all_distinct(each => each.item)
    invariant every each in candidates {
      (old candidates).has(each)
        or (each.first is :free
          and each.second is :free
          and path[..at].has(each.item)
          and (old is_chosen)[each.item])
    }

    invariant every other, weight in weights {
      weight <= 0 or is_chosen[other] or is_listed(candidates, other)
    }

    prove not path[..at].has(item)
    if is_chosen[item] { candidates.push(Candidate.new(item)) }
    is_chosen[item] = not is_chosen[item]
  }

  candidates.retain(each => not is_chosen[each.item])
}

fn outcome_of(
  weights: [i128],
  chosen: [Int],
  take candidates: List<Candidate>,
  paths: Paths,
) -> Outcome {
  proved require paths.graph.weights == weights and is_set(chosen, weights.size)
  claim never panics
  claim result.items == chosen and result.candidates == candidates
  claim is_split(weights, result.first_weights, result.second_weights)
  claim every item, part in result.first_weights { part == paths.cost(item) }

  first_weights = paths.first_weights()
  second_weights = List.filled_by(weights.size, item => weights[item] - first_weights[item])
  Outcome { items: chosen, first_weights, second_weights, candidates }
}

// The terms below are for claims, and are never compiled.

// All that's true of an outcome whatever the rules say.
pub spec fn Outcome.is_tidy(self, weights: [Int]) -> Bool {
  is_set(@items, weights.size)
    and is_ascending(@items)
    and (every item in @items { weights[item] > 0 })
    and is_split(weights, @first_weights, @second_weights)
    and every item, part in @first_weights { 0 <= part <= max(weights[item], 0) }
}

// Each item of positive weight is either chosen or a candidate, which only chosen items block.
pub spec fn Outcome.has_every_candidate(self, weights: [Int]) -> Bool {
  opaque

  @candidates.all_distinct(each => each.item)
    and (every each in @candidates {
      0 <= each.item < weights.size and not @items.has(each.item) and is_fresh(each, @items)
    })
    and every item, weight in weights {
      weight <= 0 or @items.has(item) or is_listed(@candidates, item)
    }
}

pub spec fn Outcome.has_true_fits(self, first: Rule, second: Rule) -> Bool {
  opaque
  every each in @candidates { is_true(each, first, second, @items, @first_weights.size) }
}

// The set obeys both rules, and is best under each alone by that rule's part of the weights.
pub spec fn Outcome.is_best(self, first: Rule, second: Rule) -> Bool {
  first.permits(@items, @first_weights.size)
    and second.permits(@items, @second_weights.size)
    and is_best_under(first, @first_weights, @items)
    and is_best_under(second, @second_weights, @items)
}
