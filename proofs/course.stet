// Why the search stays on course with two matroids. It's Frank's argument by splitting weights.
//
// Between rounds, the chosen set is the best under the first rule by the last round's parts, which
// are the next one's floor. It's the best under the second by the rest of each weight, less a toll.
// The toll is what the last path gained, and the search ends when it reaches 0.

part of search

spec fn rests(weights: [Int], parts: [Int], toll: Int) -> List<Int> {
  opaque

  claim result.size == weights.size
  claim every item, rest in result { rest == weights[item] - part_of(parts, item) - toll }

  range_list(0, weights.size).map(item => part_of(weights, item) - part_of(parts, item) - toll)
}

spec fn is_on_course(
  weights: [Int],
  first: Rule,
  second: Rule,
  chosen: [Int],
  parts: [Int],
  toll: Int,
) -> Bool {
  opaque

  parts.size == weights.size
    and weights.size <= Size.max_items()
    and (every item, part in parts { 0 <= part <= max(weights[item], 0) })
    and first.permits(chosen, weights.size)
    and second.permits(chosen, weights.size)
    and is_optimal(first, weights.size, parts, chosen)
    and is_optimal(second, weights.size, rests(weights, parts, toll), chosen)
}

// The graph is this set's true exchange graph under two matroids.
spec fn is_true_graph(graph: Graph, first: Rule, second: Rule, chosen: [Int]) -> Bool {
  opaque

  graph.is_valid()
    and graph.size() <= Size.max_items()
    and are_matroids(graph.weights, first, second)
    and lists(chosen, graph.is_chosen)
    and first.permits(chosen, graph.size())
    and second.permits(chosen, graph.size())
    and are_true_fits(graph, graph.first, first, chosen)
    and are_true_fits(graph, graph.second, second, chosen)
}

spec fn are_true_fits(graph: Graph, fits: [Fit], rule: Rule, chosen: [Int]) -> Bool {
  fits.size <= Size.max_items() and every item, fit in fits {
    not graph.is_candidate(item)
      or (fit.is_true(rule, chosen, item, fits.size) and fit.is_among(chosen))
  }
}

proof fn graph_is_true(
  graph: Graph,
  weights: [Int],
  first: Rule,
  second: Rule,
  chosen: [Int],
  candidates: [Candidate],
) {
  require graph.is_of(weights, candidates), weights.size <= Size.max_items()
  require are_matroids(weights, first, second), lists(chosen, graph.is_chosen)
  require first.permits(chosen, weights.size), second.permits(chosen, weights.size)
  require every each in candidates {
    is_fresh(each, chosen) and is_true(each, first, second, chosen, weights.size)
  }

  claim is_true_graph(graph, first, second, chosen)
}

// No toll is too large for the empty set.
proof fn starts_on_course(weights: [Int], first: Rule, second: Rule, parts: [Int], toll: Int) {
  require are_matroids(weights, first, second), weights.size <= Size.max_items()
  require every weight in weights { weight <= toll }
  require parts.size == weights.size, every part in parts { part == 0 }
  claim is_on_course(weights, first, second, [], parts, toll)

  n = weights.size
  fits = range_list(0, n).map(_ => Fit.free)
  locally_optimal_is_optimal(second, n, rests(weights, parts, toll), [], fits)
}

// The graph shows no way to improve on the set, by these parts and this toll.
spec fn is_balanced(graph: Graph, parts: [Int], toll: Int) -> Bool {
  opaque

  graph.is_floor(parts) and every item, part in parts {
    (not graph.has_chosen(item) or graph.weight(item) - part >= toll)
      and (not is_free(graph.second, item) or graph.weight(item) - part <= toll)
  }
}

proof fn on_course_is_balanced(graph: Graph, first: Rule, second: Rule, chosen: [Int], toll: Int) {
  require is_true_graph(graph, first, second, chosen)
  require is_on_course(graph.weights, first, second, chosen, graph.floor, toll)
  claim is_balanced(graph, graph.floor, toll) and graph.has_floor()

  n = graph.size()
  rest = rests(graph.weights, graph.floor, toll)
  optimal_has_nothing_negative(second, n, rest, chosen)
  prove every item in 0..n {
    gains_nothing(graph.floor, graph.first[item], item)
      and gains_nothing(rest, graph.second[item], item)
  } by {
    if graph.is_candidate(item) {
      optimal_gains_nothing(first, n, graph.floor, chosen, graph.first[item], item)
      optimal_gains_nothing(second, n, rest, chosen, graph.second[item], item)
    }
  }

  prove every from in 0..n {
    every to in 0..n {
      if graph.leads(from, to) {
        graph.floor[to] <= graph.floor[from] + graph.length(from, to)
      }
    }
  }
}

proof fn balanced_is_on_course(
  graph: Graph,
  first: Rule,
  second: Rule,
  chosen: [Int],
  parts: [Int],
  toll: Int,
) {
  require is_true_graph(graph, first, second, chosen), is_balanced(graph, parts, toll), toll >= 0
  claim is_on_course(graph.weights, first, second, chosen, parts, toll)

  n = graph.size()
  rest = rests(graph.weights, parts, toll)
  prove every item in 0..n { gains_nothing(parts, graph.first[item], item) } by {
    prove every blocker in graph.first[item].blockers() {
      graph.leads(blocker, item) and graph.has_chosen(blocker)
    }
  }

  prove every item in 0..n { gains_nothing(rest, graph.second[item], item) } by {
    prove every blocker in graph.second[item].blockers() {
      graph.leads(item, blocker) and graph.has_chosen(blocker)
    }
  }

  locally_optimal_is_optimal(first, n, parts, chosen, graph.first)
  locally_optimal_is_optimal(second, n, rest, chosen, graph.second)
}

// An item keeps its cost as its part, unless that's further above the floor than the toll falls.
spec fn next_floor(paths: Paths, fall: Int) -> List<Int> {
  opaque

  claim result.size == paths.graph.size()
  claim every item, part in result {
    part == min(paths.cost(item), part_of(paths.graph.floor, item) + fall)
  }

  range_list(0, paths.graph.size())
    .map(item => min(paths.cost(item), part_of(paths.graph.floor, item) + fall))
}

proof fn next_floor_is_balanced(paths: Paths, toll: Int, gain: Int) {
  require paths.is_settled(), paths.gains_at_most(gain), gain <= toll
  require is_balanced(paths.graph, paths.graph.floor, toll)
  claim is_balanced(paths.graph, next_floor(paths, toll - gain), gain)
}

// No edge lowers a cost measured from the floor, so a path's end is the furthest above it.
proof fn path_is_near_floor(paths: Paths, path: [Int], toll: Int, at: Int) {
  require paths.is_best_path(path), is_balanced(paths.graph, paths.graph.floor, toll)
  require 0 <= at < path.size
  decreases at
  claim paths.cost(path[at]) <= part_of(paths.graph.floor, path[at]) + toll - paths.gain_at(path[0])

  if at > 0 { path_is_near_floor(paths, path, toll, at - 1) }
}

// A path that started at a chosen item would have gained more than the toll allows.
proof fn path_starts_free(paths: Paths, path: [Int], toll: Int) {
  require paths.is_best_path(path), is_balanced(paths.graph, paths.graph.floor, toll)
  claim path.size % 2 == 1 and is_free(paths.graph.first, path[path.size - 1])

  last = path.size - 1
  path_is_near_floor(paths, path, toll, last)
  step_of_path(paths, path, last)
}

// What the two chains rest on. The parts are the costs along the path, and no more elsewhere.
spec fn is_tight(paths: Paths, path: [Int], parts: [Int]) -> Bool {
  paths.is_settled()
    and paths.is_best_path(path)
    and path.size % 2 == 1
    and is_free(paths.graph.first, path[path.size - 1])
    and parts.size == paths.graph.size()
    and every item in path { part_of(parts, item) == paths.cost(item) }
}

proof fn path_is_first_chain(
  paths: Paths,
  first: Rule,
  second: Rule,
  chosen: [Int],
  path: [Int],
  parts: [Int],
) {
  require is_true_graph(paths.graph, first, second, chosen), is_tight(paths, path, parts)
  claim is_chain(first, paths.graph.size(), parts, chosen, paths.graph.first, path)

  graph = paths.graph
  path_alternates(paths, path)
  prove every at, item in path { chosen.has(item) == (at % 2 == 1) }
  prove every at in 0..path.size - 1 {
    chosen.has(path[at]) or is_swap(first, graph.size(), parts, chosen, graph.first, path, at)
  } by {
    prove paths.is_step(path[at + 1], path[at])
    graph.edge_changes_sides(path[at + 1], path[at])
    prove every blocker in path {
      if blocks(graph.first, blocker, path[at]) {
        graph.has_chosen(blocker) and paths.is_relaxed(blocker, path[at])
      }
    }
  }
}

proof fn path_is_second_chain(
  paths: Paths,
  first: Rule,
  second: Rule,
  chosen: [Int],
  path: [Int],
  parts: [Int],
) {
  spec rest = rests(paths.graph.weights, parts, paths.gain_at(path.first() else 0))

  require is_true_graph(paths.graph, first, second, chosen), is_tight(paths, path, parts)

  claim is_chain(second, paths.graph.size(), rest, chosen, paths.graph.second, path.reversed())

  graph = paths.graph
  chain = path.reversed()
  path_alternates(paths, path)
  prove is_set(chain, graph.size())
  prove every at, item in chain {
    chosen.has(item) == (at % 2 == 1)
      and paths.hops(item) == paths.hops(chain[0]) + at
      and part_of(rest, item) == paths.gain_at(item) - paths.gain_at(path[0])
  } by {
    prove item == path[path.size - 1 - at]
  }

  prove every at in 0..chain.size - 1 {
    chosen.has(chain[at]) or is_swap(second, graph.size(), rest, chosen, graph.second, chain, at)
  } by {
    prove paths.is_step(path[path.size - 1 - at], path[path.size - 2 - at])
    graph.edge_changes_sides(chain[at], chain[at + 1])
    prove every blocker in chain {
      if blocks(graph.second, blocker, chain[at]) { paths.is_relaxed(chain[at], blocker) }
    }
  }
}

proof fn path_stays_on_course(
  paths: Paths,
  first: Rule,
  second: Rule,
  chosen: [Int],
  path: [Int],
  toll: Int,
  next: [Int],
) {
  spec gain = paths.gain_at(path.first() else 0)

  require is_true_graph(paths.graph, first, second, chosen)
  require paths.is_settled(), paths.is_best_path(path)
  require paths.graph.has_floor(), is_balanced(paths.graph, paths.graph.floor, toll)
  require is_set(next, paths.graph.size())
  require every item in 0..paths.graph.size() {
    next.has(item) == (chosen.has(item) != path.has(item))
  }

  claim is_on_course(paths.graph.weights, first, second, next, next_floor(paths, toll - gain), gain)

  graph = paths.graph
  n = graph.size()
  parts = next_floor(paths, toll - gain)
  rest = rests(graph.weights, parts, gain)
  next_floor_is_balanced(paths, toll, gain)
  balanced_is_on_course(graph, first, second, chosen, parts, gain)

  path_starts_free(paths, path, toll)

  // Along the path the new parts are the costs, so each swap trades one part for an equal one.
  prove every at, item in path { part_of(parts, item) == paths.cost(item) } by {
    path_is_near_floor(paths, path, toll, at)
  }

  path_is_first_chain(paths, first, second, chosen, path, parts)
  path_is_second_chain(paths, first, second, chosen, path, parts)
  chain_stays_optimal(first, n, parts, chosen, graph.first, path, next)
  prove every item in 0..n { path.reversed().has(item) == path.has(item) }
  chain_stays_optimal(second, n, rest, chosen, graph.second, path.reversed(), next)
}

// Once no path gains, the costs themselves are balanced with no toll.
proof fn no_gain_is_certified(paths: Paths, first: Rule, second: Rule, outcome: Outcome) {
  require is_true_graph(paths.graph, first, second, outcome.items)
  require paths.is_settled(), paths.gains_at_most(0)
  require is_split(paths.graph.weights, outcome.first_weights, outcome.second_weights)
  require every item, part in outcome.first_weights { part == paths.cost(item) }
  claim outcome.is_best(first, second)

  graph = paths.graph
  balanced_is_on_course(graph, first, second, outcome.items, outcome.first_weights, 0)
  prove rests(graph.weights, outcome.first_weights, 0) == outcome.second_weights
}

proof fn rests_add_up(weights: [Int], parts: [Int], toll: Int, items: [Int]) {
  require every item in items { 0 <= item < weights.size }
  decreases items.size
  claim weight_of(weights, items)
    == weight_of(parts, items) + weight_of(rests(weights, parts, toll), items) + toll * items.size

  if items.size > 0 { rests_add_up(weights, parts, toll, items[..items.size - 1]) }
}

// The set wins even when each item pays the toll, so one with fewer items is lighter.
proof fn on_course_is_smallest(
  weights: [Int],
  first: Rule,
  second: Rule,
  chosen: [Int],
  parts: [Int],
  toll: Int,
) {
  require is_on_course(weights, first, second, chosen, parts, toll), toll > 0
  claim outweighs_smaller_sets(weights, first, second, chosen)

  rests_add_up(weights, parts, toll, chosen)
}
