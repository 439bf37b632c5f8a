// Why each round leaves the candidates in order and adds one item, whatever the rules say.

part of search

pub spec fn lists(chosen: [Int], is_chosen: [Bool]) -> Bool {
  is_set(chosen, is_chosen.size) and every item, is_in in is_chosen { is_in == chosen.has(item) }
}

spec fn members(is_chosen: [Bool]) -> List<Int> {
  opaque

  claim lists(result, is_chosen)

  range_list(0, is_chosen.size).filter(item => is_chosen.get(item) else false)
}

// A circuit stays one whatever is chosen, so this outlasts the round.
spec fn has_true_blockers(candidate: Candidate, first: Rule, second: Rule, n: Int) -> Bool {
  (candidate.first is :free or first.is_circuit(candidate.first.blockers(), candidate.item, n))
    and (candidate.second is :free
      or second.is_circuit(candidate.second.blockers(), candidate.item, n))
}

pub spec fn is_true(
  candidate: Candidate,
  first: Rule,
  second: Rule,
  chosen: [Int],
  n: Int,
) -> Bool {
  candidate.first.is_true(first, chosen, candidate.item, n)
    and candidate.second.is_true(second, chosen, candidate.item, n)
}

spec fn is_sound(candidate: Candidate, is_chosen: [Bool]) -> Bool {
  0 <= candidate.item < is_chosen.size
    and not is_chosen[candidate.item]
    and (every blocker in candidate.first.blockers() { 0 <= blocker < is_chosen.size })
    and every blocker in candidate.second.blockers() { 0 <= blocker < is_chosen.size }
}

pub spec fn is_fresh(candidate: Candidate, chosen: [Int]) -> Bool {
  candidate.first.is_among(chosen) and candidate.second.is_among(chosen)
}

// Each item of positive weight is either chosen or a candidate, and no other item is.
spec fn are_candidates(weights: [Int], is_chosen: [Bool], candidates: [Candidate]) -> Bool {
  opaque

  is_chosen.size == weights.size
    and candidates.all_distinct(each => each.item)
    and (every each in candidates { is_sound(each, is_chosen) and weights[each.item] > 0 })
    and every item, weight in weights {
      if weight > 0 { is_chosen[item] or is_listed(candidates, item) } else { not is_chosen[item] }
    }
}

spec fn fits_of(n: Int, candidates: [Candidate], is_first: Bool) -> List<Fit> {
  opaque

  require n >= 0, candidates.all_distinct(each => each.item)
  require every each in candidates { 0 <= each.item < n }
  decreases candidates.size
  claim result.size == n
  claim every each in candidates {
    result[each.item] == if is_first { each.first } else { each.second }
  }

  claim every item, fit in result {
    is_listed(candidates, item) or (fit is :blocked_by(blockers) and blockers.size == 0)
  }

  last = candidates.last() else return range_list(0, n).map(_ => Fit.blocked_by([]))
  fits_of(n, candidates[..candidates.size - 1], is_first)
    .with_item_at(last.item, if is_first { last.first } else { last.second })
}

spec fn graph_of(
  weights: [Int],
  is_chosen: [Bool],
  candidates: [Candidate],
  chosen: [Int],
  floor: [Int],
) -> Graph {
  opaque

  require are_candidates(weights, is_chosen, candidates)
  require lists(chosen, is_chosen), every each in candidates { is_fresh(each, chosen) }

  claim result.is_of(weights, candidates)
    and result.is_chosen == is_chosen
    and result.floor == floor

  Graph {
    weights,
    is_chosen,
    first: fits_of(weights.size, candidates, true),
    second: fits_of(weights.size, candidates, false),
    floor,
  }
}

// The path has no item twice, and every second item is a chosen one.
spec fn alternates(path: [Int], weights: [Int], is_chosen: [Bool]) -> Bool {
  opaque

  is_set(path, weights.size)
    and is_chosen.size == weights.size
    and every at, item in path { weights[item] > 0 and is_chosen[item] == (at % 2 == 1) }
}

proof fn step_of_path(paths: Paths, path: [Int], at: Int) {
  require paths.is_best_path(path), 0 <= at < path.size
  decreases at
  claim paths.graph.weight(path[at]) > 0 and paths.graph.has_chosen(path[at]) == (at % 2 == 1)
  claim paths.hops(path[at]) == paths.hops(path[0]) - at

  if at > 0 {
    step_of_path(paths, path, at - 1)
    paths.graph.edge_changes_sides(path[at], path[at - 1])
  }
}

proof fn path_alternates(paths: Paths, path: [Int]) {
  require paths.is_best_path(path)
  claim alternates(path, paths.graph.weights, paths.graph.is_chosen)
  claim every at, item in path { paths.hops(item) == paths.hops(path[0]) - at }

  prove every at, item in path {
    paths.graph.weight(item) > 0
      and paths.graph.has_chosen(item) == (at % 2 == 1)
      and paths.hops(item) == paths.hops(path[0]) - at
  } by {
    step_of_path(paths, path, at)
  }
}

// How many rule tests this many rounds may make.
spec fn budget(n: Int, rounds: Int) -> Int {
  opaque

  claim if rounds == 0 { result == 0 }

  rounds * (n + 1) * (n + 1)
}

proof fn round_is_cheap(
  weights: [Int],
  is_chosen: [Bool],
  candidates: [Candidate],
  chosen: [Int],
  rounds: Int,
) {
  require are_candidates(weights, is_chosen, candidates), lists(chosen, is_chosen)
  require 0 <= rounds <= weights.size
  claim budget(weights.size, rounds) + candidates.size * (2 * (2 * chosen.size + 1))
    <= budget(weights.size, rounds + 1)
  claim budget(weights.size, rounds + 1) <= (weights.size + 1).power(3)

  items = candidates.map(each => each.item) + chosen
  pigeonhole_in_range(items, item => item, 0, weights.size)
  gap = candidates.size - chosen.size
  prove gap * gap >= 0
}
