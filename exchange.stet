// The exchange graph that paths.stet searches, indexed by item. It's only for claims.

import ./fit { Fit }
import ./paths { Candidate }

// An item that isn't a candidate has the fits of one that's never allowed.
pub spec data Graph {
  weights: List<Int>,
  is_chosen: List<Bool>,
  first: List<Fit>,
  second: List<Fit>,
  // The last round's parts of the weights under the first rule. With two matroids, no path to an
  // item costs less than its part.
  floor: List<Int>,
}

pub spec fn Graph.size(self) -> Int { @weights.size }

pub spec fn Graph.weight(self, item: Int) -> Int { @weights.get(item) else 0 }

pub spec fn Graph.has_chosen(self, item: Int) -> Bool { @is_chosen.get(item) else false }

pub spec fn Graph.is_candidate(self, item: Int) -> Bool {
  @weight(item) > 0 and not @has_chosen(item)
}

pub spec fn blocks(fits: [Fit], blocker: Int, item: Int) -> Bool {
  0 <= item < fits.size and fits[item].blockers().has(blocker)
}

pub spec fn is_free(fits: [Fit], item: Int) -> Bool {
  0 <= item < fits.size and fits[item] is :free
}

pub spec fn Graph.leads(self, from: Int, to: Int) -> Bool {
  blocks(@first, from, to) or blocks(@second, to, from)
}

// What an edge adds to a path's cost.
pub spec fn Graph.length(self, from: Int, to: Int) -> Int {
  if @has_chosen(from) { 0 } else { @weight(to) - @weight(from) }
}

// The cost of a path that starts at this item.
pub spec fn Graph.start_cost(self, item: Int) -> Int {
  if is_free(@first, item) { 0 } else { max(@weight(item), 0) }
}

// No start and no edge undercuts these parts.
pub spec fn Graph.is_floor(self, parts: [Int]) -> Bool {
  parts.size == @size()
    and (every item, part in parts { 0 <= part <= @start_cost(item) })
    and every from in 0..@size() {
      every to in 0..@size() {
        not @leads(from, to) or parts[to] <= parts[from] + @length(from, to)
      }
    }
}

pub spec fn Graph.has_floor(self) -> Bool {
  opaque
  @is_floor(@floor)
}

pub spec fn Graph.is_valid(self) -> Bool {
  @is_chosen.size == @size()
    and @first.size == @size()
    and @second.size == @size()
    and every item in 0..@size() {
      (@weight(item) > 0 or not @has_chosen(item))
        and @is_valid_fit(item, @first[item])
        and @is_valid_fit(item, @second[item])
    }
}

pub spec fn Graph.is_valid_fit(self, item: Int, fit: Fit) -> Bool {
  if not @is_candidate(item) { return fit is :blocked_by(blockers) and blockers.size == 0 }
  every blocker in fit.blockers() { @has_chosen(blocker) }
}

// The graph has just these weights and candidates.
pub spec fn Graph.is_of(self, weights: [Int], candidates: [Candidate]) -> Bool {
  @is_valid()
    and @weights == weights
    and (every each in candidates {
      @is_candidate(each.item)
        and @first[each.item] == each.first
        and @second[each.item] == each.second
    })
    and every item in 0..@size() { not @is_candidate(item) or is_listed(candidates, item) }
}

pub spec fn is_listed(candidates: [Candidate], item: Int) -> Bool {
  any each in candidates { each.item == item }
}

pub proof fn Graph.edge_changes_sides(self, from: Int, to: Int) {
  require @is_valid(), @leads(from, to)
  claim 0 <= from < @size() and 0 <= to < @size() and @weight(from) > 0 and @weight(to) > 0
  claim @has_chosen(from) != @has_chosen(to)
  claim if @has_chosen(from) { blocks(@first, from, to) } else { blocks(@second, to, from) }
}
