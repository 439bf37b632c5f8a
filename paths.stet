// Finds the cheapest chains of swaps in the exchange graph, by the Bellman-Ford algorithm.
//
// A path alternates between candidates, which would be added, and chosen items, which would be
// dropped. A candidate leads to the chosen items that block it under the second rule, and a chosen
// item leads to the candidates that it blocks under the first. So a path can be applied if it
// starts at a candidate that's free under the first rule, and ends at one that's free under the
// second.
//
// A path's cost is the weight that it drops, less the weight that it adds before its last item. The
// least cost of reaching each item is also its part of the weight under the first rule. Once no
// path gains anything, those parts are the certificate: under either rule, no free candidate's part
// is positive, no chosen item's is negative, and no candidate's is above a blocker's.

import ./exchange { Graph, blocks, is_free, is_listed }
import ./fit { Fit }

part proofs/paths

// An item of positive weight that isn't chosen, and how it fits under each rule.
pub data Candidate { item: Int, first: Fit, second: Fit }

// A free fit counts as stale, so these are worked out before they're used.
pub fn Candidate.new(item: Int) -> Candidate { Candidate { item, first: :free, second: :free } }

// The rules' answers led to something that can't happen with two matroids.
pub data NotAMatroid {}

NotAMatroid is Shown {
  fn text(self) -> Text { "a custom rule isn't a matroid" }
}

// The best path that's known to an item.
type Label { cost: Int, hops: Int = 0, previous: Int? = none }

// Of two paths that cost the same, only the shorter is sure to keep both rules when it's applied.
fn Label.is_better_than(self, other: Label) -> Bool { (@cost, @hops) < (other.cost, other.hops) }

pub type Paths { labels: List<Label>, pub readonly graph: ProofOnly<Graph> }
  claim are_labels_of(@labels, @graph)
  claim if @graph.has_floor() { are_above_floor(@labels, @graph) }

// Each cost stays between 0 and its item's weight, or at 0 for an item of no positive weight, so
// nothing here can overflow.
pub fn Paths.search(weights: [Int], candidates: [Candidate], graph: ProofOnly<Graph>) -> Paths
    fails NotAMatroid {
  proved require graph.is_of(weights, candidates)
  claim never panics
  claim terminates
  claim if succeeds { identical(result.graph, graph) and result.is_settled() }
  claim if graph.has_floor() { succeeds }

  // The work doesn't depend on the weights, the order of the items or the length of the paths.
  claim Paths.improve.calls.size <= edge_count(candidates)

  // Starting at any item for the cost of its weight never leads to a gain. It only gives a part to
  // the items that no real path reaches more cheaply.
  var labels = weights.map(weight => Label { cost: max(weight, 0) })
  for at, candidate in candidates {
    invariant every item, label in labels {
      label.hops == 0
        and label.previous is none
        and label.cost
          == if is_listed(candidates[..at], item) {
            graph.start_cost(item)
          } else {
            max(weights[item], 0)
          }
    }

    if candidate.first is :free { labels[candidate.item].cost = 0 }
  }

  // Each pass extends every best path by a hop or more, and the last finds nothing new.
  var paths = Paths { labels, graph }
  spec var passes = 0
  loop {
    // No path has as many hops as there are items, so this limits the passes.
    invariant paths.is_settled_below(passes)
    decreases weights.size - passes

    if not paths.improve_all(weights, candidates, proof_only(passes)) { return paths }
    spec passes += 1
  }
}

// Tries every edge once, and says whether any label changed.
fn Paths.improve_all(
  edit self,
  weights: [Int],
  candidates: [Candidate],
  passes: ProofOnly<Int>,
) -> Bool fails NotAMatroid {
  proved require @graph.is_of(weights, candidates) and @is_settled_below(passes)
  claim never panics
  claim identical(@graph, old @graph)
  claim if @graph.has_floor() { succeeds }
  claim if succeeds {
    if result { @is_settled_below(passes + 1) and passes < weights.size } else { @is_settled() }
  }

  var is_changed = false
  for at, Candidate { item, first, second } in candidates {
    invariant identical(@graph, old @graph) and @is_settled_below(passes)
    invariant not is_changed or passes < weights.size
    invariant @has_tried(candidates[..at], passes, is_changed)

    if first is :blocked_by(blockers) {
      for done, blocker in blockers {
        invariant identical(@graph, old @graph) and @is_settled_below(passes)
        invariant not is_changed or passes < weights.size
        invariant @has_tried(candidates[..at], passes, is_changed)
        invariant every from in blockers[..done] { @is_tried(from, item, passes, is_changed) }

        if @improve(blocker, item, @labels[blocker].cost, passes) { is_changed = true }
      }
    }

    if second is :blocked_by(blockers) {
      gain = @gain(weights, item)
      for done, blocker in blockers {
        invariant identical(@graph, old @graph) and @is_settled_below(passes)
        invariant not is_changed or passes < weights.size
        invariant @has_tried(candidates[..at], passes, is_changed)
        invariant every from in first.blockers() { @is_tried(from, item, passes, is_changed) }
        invariant every to in blockers[..done] { @is_tried(item, to, passes, is_changed) }
        invariant gain == weights[item] - @cost(item)

        proof @costs_are_above_floor()
        prove @graph.leads(item, blocker)

        // These swaps would gain weight without adding an item, so they'd have been made already.
        if gain > weights[blocker] { fail NotAMatroid {} }
        if @improve(item, blocker, weights[blocker] - gain, passes) { is_changed = true }
      }
    }
  }

  proof @every_edge_is_tried(weights, candidates, passes, is_changed)
  is_changed
}

fn Paths.improve(edit self, from: Int, to: Int, cost: Int, passes: ProofOnly<Int>) -> Bool
    fails NotAMatroid {
  proved require @graph.leads(from, to) and @is_settled_below(passes)
  proved require 0 <= cost == @cost(from) + @graph.length(from, to)
  claim never panics
  claim identical(@graph, old @graph) and @cost(from) == old @cost(from)
  claim if @graph.has_floor() { succeeds }
  claim if succeeds { @is_settled_below(passes) and @is_relaxed(from, to) }
  claim if succeeds {
    if result {
      passes < @graph.size() and @extends(old self, passes)
    } else {
      @labels == old @labels
    }
  }

  label = Label { cost, hops: @labels[from].hops + 1, previous: from }
  if not label.is_better_than(@labels[to]) { return false }
  proof if @graph.has_floor() {
    improving_stays_above_floor(@labels, @graph, from, to, label)
  }

  // A path this long has an item twice. So a cycle of swaps gains weight, though the chosen set
  // should be the heaviest of its size.
  if label.hops >= @labels.size { fail NotAMatroid {} }
  @labels[to] = label
  true
}

// How much heavier the set gets by the best path that ends with adding this candidate.
fn Paths.gain(self, weights: [Int], item: Int) -> Int { weights[item] - @labels[item].cost }

// The items on the path that gains the most, from its end to its start, or none if no path gains.
pub fn Paths.best(self, weights: [Int], candidates: [Candidate]) -> List<Int>? {
  proved require @graph.is_of(weights, candidates) and @is_settled()
  claim never panics
  claim terminates
  claim if result is some(path) { @is_best_path(path) } else { @gains_at_most(0) }

  ends = candidates.filter_map(each => if each.second is :free { some(each.item) } else { none })
  prove every end in ends { is_free(@graph.second, end) }
  prove every end in 0..weights.size { ends.has(end) or not is_free(@graph.second, end) }
  var item = try ends.max_by(end => @gain(weights, end))
  if @gain(weights, item) == 0 { return none }

  var path: List<Int> = [item]
  while @labels[item].previous is some(previous) {
    invariant 0 <= item < weights.size and path.last() == item and @is_chain(path)
    decreases @hops(item)

    proof @graph.edge_changes_sides(previous, item)
    prove @is_step(previous, item)
    item = previous
    path.push(item)
  }

  path
}

pub fn Paths.first_weights(self) -> List<Int> {
  claim result.size == @graph.size()
  claim every item, part in result { part == @cost(item) and 0 <= part <= @graph.start_cost(item) }

  @labels.map(label => label.cost)
}

// The terms below are for claims, and are never compiled.

spec fn edge_count(candidates: [Candidate]) -> Int {
  candidates.sum(each => each.first.blockers().size + each.second.blockers().size)
}

pub spec fn Paths.cost(self, item: Int) -> Int {
  if 0 <= item < @labels.size { @labels[item].cost } else { 0 }
}

pub spec fn Paths.hops(self, item: Int) -> Int {
  if 0 <= item < @labels.size { @labels[item].hops } else { 0 }
}

pub spec fn Paths.gain_at(self, item: Int) -> Int { @graph.weight(item) - @cost(item) }

// This edge offers no better path than the one that's known.
pub spec fn Paths.is_relaxed(self, from: Int, to: Int) -> Bool {
  is_no_worse(@cost(to), @hops(to), @cost(from) + @graph.length(from, to), @hops(from) + 1)
}

pub spec fn is_no_worse(cost: Int, hops: Int, other_cost: Int, other_hops: Int) -> Bool {
  cost < other_cost or (cost == other_cost and hops <= other_hops)
}

pub spec fn Paths.is_settled(self) -> Bool {
  every from in 0..@graph.size() {
    every to in 0..@graph.size() { not @graph.leads(from, to) or @is_relaxed(from, to) }
  }
}

pub spec fn Paths.gains_at_most(self, limit: Int) -> Bool {
  every end in 0..@graph.size() { not is_free(@graph.second, end) or @gain_at(end) <= limit }
}

// The best path to an item ends with this edge.
pub spec fn Paths.is_step(self, from: Int, to: Int) -> Bool {
  @graph.leads(from, to)
    and @cost(to) == @cost(from) + @graph.length(from, to)
    and @hops(to) == @hops(from) + 1
    and @cost(to) < @graph.start_cost(to)
}

pub spec fn Paths.is_chain(self, path: [Int]) -> Bool {
  every at in 1..path.size { @is_step(path[at], path[at - 1]) }
}

pub spec fn Paths.is_best_path(self, path: [Int]) -> Bool {
  path.size > 0
    and @is_chain(path)
    and @cost(path[path.size - 1]) == @graph.start_cost(path[path.size - 1])
    and is_free(@graph.second, path[0])
    and @gain_at(path[0]) > 0
    and @gains_at_most(@gain_at(path[0]))
}
