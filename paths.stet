// Finds the cheapest chains of swaps in the exchange graph, by the Bellman-Ford algorithm.
//
// A path alternates between candidates, which would be added, and chosen items, which would be
// dropped. A candidate leads to the chosen items that block it under the second rule, and a chosen
// item leads to the candidates that it blocks under the first. So a path can be applied if it
// starts at a candidate that's free under the first rule, and ends at one that's free under the
// second.
//
// A path's cost is the weight that it drops, less the weight that it adds before its last item. The
// least cost of reaching each item is also its part of the weight under the first rule. Once no
// path gains anything, those parts are the certificate: under either rule, no free candidate's part
// is positive, no chosen item's is negative, and no candidate's is above a blocker's.

import ./fit { Fit }

// An item of positive weight that isn't chosen, and how it fits under each rule.
pub data Candidate { item: Int, first: Fit, second: Fit }

// A free fit counts as stale, so these are worked out before they're used.
pub fn Candidate.new(item: Int) -> Candidate { Candidate { item, first: :free, second: :free } }

// The rules' answers led to something that can't happen with two matroids.
pub data NotAMatroid {}

NotAMatroid is Shown {
  fn text(self) -> Text { "a custom rule isn't a matroid" }
}

// The best path that's known to an item.
type Label { cost: Int, hops: Int = 0, previous: Int? = none }

// Of two paths that cost the same, only the shorter is sure to keep both rules when it's applied.
fn Label.is_better_than(self, other: Label) -> Bool { (@cost, @hops) < (other.cost, other.hops) }

pub type Paths { labels: List<Label> }

// Each cost stays between 0 and its item's weight, or at 0 for an item of no positive weight, so
// nothing here can overflow.
pub fn Paths.search(weights: [Int], candidates: [Candidate]) -> Paths fails NotAMatroid {
  // Starting at any item for the cost of its weight never leads to a gain. It only gives a part to
  // the items that no real path reaches more cheaply.
  var paths = Paths { labels: weights.map(weight => Label { cost: max(weight, 0) }) }
  for candidate in candidates {
    if candidate.first is :free { paths.labels[candidate.item].cost = 0 }
  }

  // Each pass extends every best path by a hop or more, and the last finds nothing new.
  while paths.improve_all(weights, candidates) {}
  paths
}

// Tries every edge once, and says whether any label changed.
fn Paths.improve_all(edit self, weights: [Int], candidates: [Candidate]) -> Bool fails NotAMatroid {
  var is_changed = false
  for Candidate { item, first, second } in candidates {
    if first is :blocked_by(blockers) {
      for blocker in blockers {
        if @improve(blocker, item, @labels[blocker].cost) { is_changed = true }
      }
    }

    if second is :blocked_by(blockers) {
      gain = @gain(weights, item)
      for blocker in blockers {
        // These swaps would gain weight without adding an item, so they'd have been made already.
        if gain > weights[blocker] { fail NotAMatroid {} }
        if @improve(item, blocker, weights[blocker] - gain) { is_changed = true }
      }
    }
  }

  is_changed
}

fn Paths.improve(edit self, from: Int, to: Int, cost: Int) -> Bool fails NotAMatroid {
  label = Label { cost, hops: @labels[from].hops + 1, previous: from }
  if not label.is_better_than(@labels[to]) { return false }

  // A path this long has an item twice. So a cycle of swaps gains weight, though the chosen set
  // should be the heaviest of its size.
  if label.hops >= @labels.size { fail NotAMatroid {} }
  @labels[to] = label
  true
}

// How much heavier the set gets by the best path that ends with adding this candidate.
fn Paths.gain(self, weights: [Int], item: Int) -> Int { weights[item] - @labels[item].cost }

// The items on the path that gains the most, from its end to its start, or none if no path gains.
pub fn Paths.best(self, weights: [Int], candidates: [Candidate]) -> List<Int>? {
  ends = candidates.filter_map(each => if each.second is :free { some(each.item) } else { none })
  var item = try ends.max_by(end => @gain(weights, end))
  if @gain(weights, item) == 0 { return none }

  var path: List<Int> = [item]
  while @labels[item].previous is some(previous) {
    item = previous
    path.push(item)
  }

  path
}

pub fn Paths.first_weights(self) -> List<Int> { @labels.map(label => label.cost) }
