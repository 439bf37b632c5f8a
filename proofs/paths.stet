// Why the search ends with the best path to each item.

part of paths

// Each label is for a path that starts at its item, or was once one hop on from its previous item.
spec fn are_labels_of(labels: [Label], graph: Graph) -> Bool {
  graph.is_valid()
    and labels.size == graph.size()
    and every item, label in labels { is_label_of(labels, graph, item, label) }
}

spec fn is_label_of(labels: [Label], graph: Graph, item: Int, label: Label) -> Bool {
  from = label.previous else return label.cost == graph.start_cost(item) and label.hops == 0
  0 <= from < labels.size
    and graph.leads(from, item)
    and 0 <= label.cost < graph.start_cost(item)
    and label.hops > 0
    and is_no_worse(
      labels[from].cost + graph.length(from, item),
      labels[from].hops + 1,
      label.cost,
      label.hops,
    )
}

spec fn are_above_floor(labels: [Label], graph: Graph) -> Bool {
  opaque
  labels.size == graph.floor.size
    and every item, label in labels { label.cost >= graph.floor[item] }
}

pub proof fn Paths.costs_are_above_floor(self) {
  claim if @graph.has_floor() {
    @graph.is_floor(@graph.floor) and every item, part in @graph.floor { part <= @cost(item) }
  }
}

spec fn is_edge_of(edge: Edge, from: Int, graph: Graph) -> Bool {
  0 <= edge.to < graph.size()
    and graph.leads(from, edge.to)
    and edge.is_drop == not graph.has_chosen(from)
}

spec fn are_edges_of(edges: [List<Edge>], graph: Graph) -> Bool {
  edges.size == graph.size() and every from, each in edges {
    every edge in each { is_edge_of(edge, from, graph) }
  }
}

spec fn has_edge(edges: [List<Edge>], from: Int, to: Int) -> Bool {
  0 <= from < edges.size and any edge in edges[from] { edge.to == to }
}

spec fn have_edges(edges: [List<Edge>], candidates: [Candidate]) -> Bool {
  every each in candidates {
    (every from in each.first.blockers() { has_edge(edges, from, each.item) })
      and every to in each.second.blockers() { has_edge(edges, each.item, to) }
  }
}

// How many edges lead from items that aren't done.
spec fn edges_left(edges: [List<Edge>], is_done: [Bool]) -> Int {
  decreases edges.size
  claim result >= 0
  claim if not is_done.has(true) { result == edges.sum(each => each.size) }

  last = edges.last() else return 0
  at = edges.size - 1
  edges_left(edges[..at], is_done) + if is_done.get(at) else false { 0 } else { last.size }
}

proof fn edges_left_after(edges: [List<Edge>], is_done: [Bool], item: Int) {
  require 0 <= item < is_done.size, not is_done[item]
  decreases edges.size
  claim edges_left(edges, is_done.with_item_at(item, true))
    == edges_left(edges, is_done) - if item < edges.size { edges[item].size } else { 0 }

  if edges.size > 0 { edges_left_after(edges[..edges.size - 1], is_done, item) }
}

spec fn Paths.is_settled_at(self, from: Int) -> Bool {
  every to in 0..@graph.size() { not @graph.leads(from, to) or @is_relaxed(from, to) }
}

// Only this item's label has changed, and it's no worse than it was.
spec fn Paths.improves_on(self, before: Paths, item: Int) -> Bool {
  is_no_worse(@cost(item), @hops(item), before.cost(item), before.hops(item))
    and every other in 0..@graph.size() {
      other == item or (@cost(other) == before.cost(other) and @hops(other) == before.hops(other))
    }
}

spec fn Paths.height(self, item: Int) -> Int { @cost(item) - (@graph.floor.get(item) else 0) }

spec fn Paths.is_no_higher(self, item: Int, other: Int) -> Bool {
  is_no_worse(@height(item), @hops(item), @height(other), @hops(other))
}

spec fn Paths.has_ranks(self, ranks: [Rank]) -> Bool {
  ranks.size == @graph.size()
    and every item, rank in ranks { rank.height == @height(item) and rank.hops == @hops(item) }
}

spec fn count_done(is_done: [Bool]) -> Int { is_done.count(each => each) }

spec fn is_done_in_order(ranks: [Rank], is_done: [Bool]) -> Bool {
  ranks.size == is_done.size and every done in 0..ranks.size {
    every other in 0..ranks.size {
      not is_done[done] or is_done[other] or not ranks[other].is_below(ranks[done])
    }
  }
}

// This item is the highest that's done, and no higher than any that waits.
spec fn is_between(ranks: [Rank], is_done: [Bool], item: Int) -> Bool {
  0 <= item < ranks.size == is_done.size and every other, rank in ranks {
    if is_done[other] { not ranks[item].is_below(rank) } else { not rank.is_below(ranks[item]) }
  }
}

// Only waiting items have new labels. Each is one hop on from this item, and no worse than it was.
spec fn Paths.extends(self, before: Paths, from: Int, is_done: [Bool]) -> Bool {
  every item in 0..is_done.size {
    (@cost(item) == before.cost(item) and @hops(item) == before.hops(item))
      or (not is_done[item]
        and @hops(item) == before.hops(from) + 1
        and is_no_worse(@cost(item), @hops(item), before.cost(item), before.hops(item)))
  }
}
