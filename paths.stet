// Finds the cheapest chains of swaps in the exchange graph, by Dijkstra's algorithm.
//
// A path alternates between candidates, which would be added, and chosen items, which would be
// dropped. A candidate leads to the chosen items that block it under the second rule, and a chosen
// item leads to the candidates that it blocks under the first. So a path can be applied if it
// starts at a candidate that's free under the first rule, and ends at one that's free under the
// second.
//
// A path's cost is the weight that it drops, less the weight that it adds before its last item. The
// least cost of reaching each item is also its part of the weight under the first rule. Once no
// path gains anything, those parts are the certificate: under either rule, no free candidate's part
// is positive, no chosen item's is negative, and no candidate's is above a blocker's.
//
// An edge can lower a path's cost. But the last round leaves each item a floor, and with two
// matroids no edge lowers a path's height above that. So items are settled from the lowest up.

import ./exchange { Graph, is_free, is_listed }
import ./fit { Fit }
import ./queue { Queue, Rank }

part proofs/paths

// An item of positive weight that isn't chosen, and how it fits under each rule.
pub data Candidate { item: Int, first: Fit, second: Fit }

// A free fit counts as stale, so these are worked out before they're used.
pub fn Candidate.new(item: Int) -> Candidate { Candidate { item, first: :free, second: :free } }

// The rules' answers led to something that can't happen with two matroids.
pub data NotAMatroid {}

NotAMatroid is Shown {
  fn text(self) -> Text { "a custom rule isn't a matroid" }
}

// The best path that's known to an item.
type Label { cost: i128, hops: Int = 0, previous: Int? = none }

// Of two paths that cost the same, only the shorter is sure to keep both rules when it's applied.
fn Label.is_better_than(self, other: Label) -> Bool { (@cost, @hops) < (other.cost, other.hops) }

// A step to another item. Its length isn't stored, since an i128 would double each round's memory.
data Edge { to: Int, is_drop: Bool }

pub type Paths { labels: List<Label>, pub readonly graph: ProofOnly<Graph> }
  claim are_labels_of(@labels, @graph)
  claim if @graph.has_floor() { are_above_floor(@labels, @graph) }

// Each cost stays between 0 and its item's weight, or at 0 for an item of no positive weight, so
// nothing here can overflow.
internal fn Paths.search(
  weights: [i128],
  candidates: [Candidate],
  floor: [i128],
  graph: ProofOnly<Graph>,
) -> Paths fails NotAMatroid {
  proved require graph.is_of(weights, candidates) and graph.floor == floor
  proved require is_valid_floor(floor, weights.size)
  claim never panics
  claim terminates
  claim if succeeds { identical(result.graph, graph) and result.is_settled() }
  claim if graph.has_floor() { succeeds }

  // The work doesn't depend on the weights, the order of the items or the length of the paths.
  claim Paths.improve.calls.size <= edge_count(candidates)

  edges = edges_from_each_item(weights, candidates, graph)
  var paths = Paths.starts(weights, candidates, graph)
  var queue = Queue.new(List.filled_by(weights.size, item => paths.rank(floor, item)))
  for done_count in 0..weights.size {
    invariant count_done(queue.is_done) == done_count
    invariant identical(paths.graph, graph) and paths.has_ranks(queue.ranks)
    invariant every item in 0..weights.size { paths.hops(item) <= done_count }
    invariant every item, is_done in queue.is_done { not is_done or paths.is_settled_at(item) }
    invariant if graph.has_floor() { is_done_in_order(queue.ranks, queue.is_done) }
    invariant Paths.improve.calls.size + edges_left(edges, queue.is_done) <= edge_count(candidates)

    spec was_done = queue.is_done
    from = queue.next()
    proof edges_left_after(edges, was_done, from)
    prove count_done(queue.is_done) == count_done(was_done) + 1
    paths.follow(from, edges[from], weights, floor, edit queue)
  }

  paths
}

// Tries each edge from the item that has just left the queue.
fn Paths.follow(
  edit self,
  from: Int,
  edges: [Edge],
  weights: [i128],
  floor: [i128],
  edit queue: Queue,
) fails NotAMatroid {
  spec is_promised =
    (old @graph).has_floor() and is_between(old queue.ranks, old queue.is_done, from)
  proved require @graph.weights == weights
  proved require @graph.floor == floor and is_valid_floor(floor, @graph.size())
  proved require @has_ranks(queue.ranks) and 0 <= from < @graph.size() and queue.is_done[from]
  proved require @hops(from) < @graph.size()
    and every edge in edges { is_edge_of(edge, from, @graph) }
  claim never panics
  claim terminates
  claim identical(@graph, old @graph) and queue.is_done == old queue.is_done
  claim if is_promised { succeeds and is_between(queue.ranks, queue.is_done, from) }
  claim if succeeds {
    @has_ranks(queue.ranks)
      and @extends(old self, from, queue.is_done)
      and every edge in edges { @is_relaxed(from, edge.to) }
  }

  claim Paths.improve.calls.size <= edges.size

  for at, edge in edges {
    invariant identical(@graph, old @graph) and queue.is_done == old queue.is_done
    invariant @has_ranks(queue.ranks) and @extends(old self, from, queue.is_done)
    invariant every tried in edges[..at] { @is_relaxed(from, tried.to) }
    invariant if is_promised { is_between(queue.ranks, queue.is_done, from) }

    if not @improve(from, edge, weights) { continue }

    // This edge leads downhill, so the chosen set wasn't the heaviest of its size.
    if queue.is_done[edge.to] { fail NotAMatroid {} }
    queue.lower(edge.to, @rank(floor, edge.to))
  }
}

fn edges_from_each_item(
  weights: [i128],
  candidates: [Candidate],
  graph: ProofOnly<Graph>,
) -> List<List<Edge>> {
  proved require graph.is_of(weights, candidates)
  claim never panics
  claim are_edges_of(result, graph) and result.sum(each => each.size) == edge_count(candidates)
  claim every from in 0..weights.size {
    every to in 0..weights.size { not graph.leads(from, to) or has_edge(result, from, to) }
  }

  var edges = List.filled(weights.size, List<Edge>())
  for at, Candidate { item, first, second } in candidates {
    invariant are_edges_of(edges, graph) and have_edges(edges, candidates[..at])
    invariant edges.sum(each => each.size) == edge_count(candidates[..at])

    if first is :blocked_by(blockers) {
      for done, from in blockers {
        invariant are_edges_of(edges, graph) and have_edges(edges, candidates[..at])
        invariant every before in blockers[..done] { has_edge(edges, before, item) }
        invariant edges.sum(each => each.size) == edge_count(candidates[..at]) + done

        edges[from].push(Edge { to: item, is_drop: false })
      }
    }

    if second is :blocked_by(blockers) {
      for done, to in blockers {
        invariant are_edges_of(edges, graph) and have_edges(edges, candidates[..at])
        invariant every from in first.blockers() { has_edge(edges, from, item) }
        invariant every before in blockers[..done] { has_edge(edges, item, before) }
        invariant edges.sum(each => each.size)
          == edge_count(candidates[..at]) + first.blockers().size + done

        edges[item].push(Edge { to, is_drop: true })
      }
    }
  }

  edges
}

// Starting at any item for the cost of its weight never leads to a gain. It only gives a part to
// the items that no real path reaches more cheaply.
fn Paths.starts(weights: [i128], candidates: [Candidate], graph: ProofOnly<Graph>) -> Paths {
  proved require graph.is_of(weights, candidates)
  claim never panics
  claim identical(result.graph, graph) and every item in 0..weights.size { result.hops(item) == 0 }

  var labels = weights.map(weight => Label { cost: max(weight, 0) })
  for at, candidate in candidates {
    invariant every item, label in labels {
      label.hops == 0
        and label.previous is none
        and label.cost
          == if is_listed(candidates[..at], item) {
            graph.start_cost(item)
          } else {
            max(weights[item], 0)
          }
    }

    if candidate.first is :free { labels[candidate.item].cost = 0 }
  }

  Paths { labels, graph }
}

fn Paths.rank(self, floor: [i128], item: Int) -> Rank {
  Rank { height: @labels[item].cost - floor[item], hops: @labels[item].hops }
}

// Extends the best path to `from` by an edge, and says whether that beats the path that was known.
fn Paths.improve(edit self, from: Int, edge: Edge, weights: [i128]) -> Bool fails NotAMatroid {
  proved require @graph.weights == weights
  proved require is_edge_of(edge, from, @graph) and @hops(from) < @graph.size()
  claim never panics
  claim identical(@graph, old @graph)
  claim if @graph.has_floor() { succeeds and not (result and @is_no_higher(edge.to, from)) }
  claim if succeeds { @is_relaxed(from, edge.to) }
  claim if succeeds and result {
    @improves_on(old self, edge.to) and @hops(edge.to) == @hops(from) + 1
  } else {
    @labels == old @labels
  }

  length = if edge.is_drop { weights[edge.to] - weights[from] } else { 0 }
  cost = @labels[from].cost + length

  // These swaps would gain weight without adding an item, so they'd have been made already.
  if cost < 0 { fail NotAMatroid {} }
  label = Label { cost, hops: @labels[from].hops + 1, previous: from }
  if not label.is_better_than(@labels[edge.to]) { return false }
  @labels[edge.to] = label
  true
}

// Raises each item's floor to its cost, but by no more than `limit`.
internal fn Paths.raise(self, floor: [i128], limit: i128) -> List<i128> {
  proved require is_valid_floor(floor, @graph.size()) and limit >= 0
  claim never panics
  claim is_valid_floor(result, floor.size)
  claim every item, part in result { part == min(@cost(item), floor[item] + limit) }

  List.filled_by(floor.size, item => floor[item] + min(@labels[item].cost - floor[item], limit))
}

// How much heavier the set gets by the best path that ends with adding this candidate.
pub fn Paths.gain(self, weights: [i128], item: Int) -> i128 { weights[item] - @labels[item].cost }

// The items on the path that gains the most, from its end to its start, or none if no path gains.
// In a tie it's the shortest, since each item that's dropped means finding blockers again.
internal fn Paths.best(self, weights: [i128], candidates: [Candidate]) -> List<Int>? {
  proved require @graph.is_of(weights, candidates) and @is_settled()
  claim never panics
  claim terminates
  claim if result is some(path) { @is_best_path(path) } else { @gains_at_most(0) }
  claim if result is some(path) { @is_nearest_end(path[0]) }

  ends = candidates.filter_map(each => if each.second is :free { some(each.item) } else { none })
  prove every end in 0..weights.size { ends.has(end) or not is_free(@graph.second, end) }
  var item = try ends.max_by(end => (@gain(weights, end), -@labels[end].hops))
  if @gain(weights, item) == 0 { return none }

  var path: List<Int> = [item]
  while @labels[item].previous is some(previous) {
    invariant 0 <= item < weights.size and path.last() == item and @is_chain(path)
    decreases @hops(item)

    proof @graph.edge_changes_sides(previous, item)
    prove @is_step(previous, item)
    item = previous
    path.push(item)
  }

  path
}

pub fn Paths.first_weights(self) -> List<i128> {
  claim result.size == @graph.size()
  claim every item, part in result { part == @cost(item) and 0 <= part <= @graph.start_cost(item) }

  @labels.map(label => label.cost)
}

// The terms below are for claims, and are never compiled.

// All that's known of a floor if a rule isn't a matroid.
pub spec fn is_valid_floor(floor: [Int], item_count: Int) -> Bool {
  floor.size == item_count and every part in floor { part >= 0 }
}

spec fn edge_count(candidates: [Candidate]) -> Int {
  candidates.sum(each => each.first.blockers().size + each.second.blockers().size)
}

pub spec fn Paths.cost(self, item: Int) -> Int {
  if 0 <= item < @labels.size { @labels[item].cost } else { 0 }
}

pub spec fn Paths.hops(self, item: Int) -> Int {
  if 0 <= item < @labels.size { @labels[item].hops } else { 0 }
}

pub spec fn Paths.gain_at(self, item: Int) -> Int { @graph.weight(item) - @cost(item) }

// This edge offers no better path than the one that's known.
pub spec fn Paths.is_relaxed(self, from: Int, to: Int) -> Bool {
  is_no_worse(@cost(to), @hops(to), @cost(from) + @graph.length(from, to), @hops(from) + 1)
}

pub spec fn is_no_worse(cost: Int, hops: Int, other_cost: Int, other_hops: Int) -> Bool {
  cost < other_cost or (cost == other_cost and hops <= other_hops)
}

pub spec fn Paths.is_settled(self) -> Bool {
  every from in 0..@graph.size() {
    every to in 0..@graph.size() { not @graph.leads(from, to) or @is_relaxed(from, to) }
  }
}

pub spec fn Paths.gains_at_most(self, limit: Int) -> Bool {
  every end in 0..@graph.size() { not is_free(@graph.second, end) or @gain_at(end) <= limit }
}

// No path with fewer swaps gains as much as the one that ends here.
spec fn Paths.is_nearest_end(self, item: Int) -> Bool {
  every end in 0..@graph.size() {
    if is_free(@graph.second, end) and @hops(end) < @hops(item) { @gain_at(end) < @gain_at(item) }
  }
}

// The best path to an item ends with this edge.
pub spec fn Paths.is_step(self, from: Int, to: Int) -> Bool {
  @graph.leads(from, to)
    and @cost(to) == @cost(from) + @graph.length(from, to)
    and @hops(to) == @hops(from) + 1
    and @cost(to) < @graph.start_cost(to)
}

pub spec fn Paths.is_chain(self, path: [Int]) -> Bool {
  every at in 1..path.size { @is_step(path[at], path[at - 1]) }
}

pub spec fn Paths.is_best_path(self, path: [Int]) -> Bool {
  path.size > 0
    and @is_chain(path)
    and @cost(path[path.size - 1]) == @graph.start_cost(path[path.size - 1])
    and is_free(@graph.second, path[0])
    and @gain_at(path[0]) > 0
    and @gains_at_most(@gain_at(path[0]))
}
