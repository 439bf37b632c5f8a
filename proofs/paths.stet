// Why the passes end with the best path to each item.

part of paths

// Each label is for a path that starts at its item, or was once one hop on from its previous item.
spec fn are_labels_of(labels: [Label], graph: Graph) -> Bool {
  graph.is_valid()
    and labels.size == graph.size()
    and every item, label in labels { is_label_of(labels, graph, item, label) }
}

spec fn is_label_of(labels: [Label], graph: Graph, item: Int, label: Label) -> Bool {
  from = label.previous else return label.cost == graph.start_cost(item) and label.hops == 0
  0 <= from < labels.size
    and graph.leads(from, item)
    and 0 <= label.cost < graph.start_cost(item)
    and 0 < label.hops < labels.size
    and is_no_worse(
      labels[from].cost + graph.length(from, item),
      labels[from].hops + 1,
      label.cost,
      label.hops,
    )
}

// After some passes, only a path with at least that many hops can be extended to a better one.
spec fn Paths.is_settled_below(self, hops: Int) -> Bool {
  every from in 0..@graph.size() {
    every to in 0..@graph.size() {
      not @graph.leads(from, to) or @hops(from) >= hops or @is_relaxed(from, to)
    }
  }
}

// Every label that has changed is better than it was, and has more than this many hops.
spec fn Paths.extends(self, before: Paths, hops: Int) -> Bool {
  every item in 0..@graph.size() {
    (@cost(item) == before.cost(item) and @hops(item) == before.hops(item))
      or (@hops(item) > hops
        and is_no_worse(@cost(item), @hops(item), before.cost(item), before.hops(item)))
  }
}

// An edge that this pass has tried stays relaxed, unless the pass has since changed its start.
spec fn Paths.is_tried(self, from: Int, to: Int, passes: Int, is_changed: Bool) -> Bool {
  @is_relaxed(from, to) or (is_changed and @hops(from) > passes)
}

spec fn Paths.has_tried(self, candidates: [Candidate], passes: Int, is_changed: Bool) -> Bool {
  every each in candidates {
    (every from in each.first.blockers() { @is_tried(from, each.item, passes, is_changed) })
      and every to in each.second.blockers() { @is_tried(each.item, to, passes, is_changed) }
  }
}

proof fn Paths.every_edge_is_tried(
  self,
  weights: [Int],
  candidates: [Candidate],
  passes: Int,
  is_changed: Bool,
) {
  require @graph.is_of(weights, candidates), @has_tried(candidates, passes, is_changed)
  claim every from in 0..@graph.size() {
    every to in 0..@graph.size() {
      not @graph.leads(from, to) or @is_tried(from, to, passes, is_changed)
    }
  }
}

// Measured from the floor, no edge lowers a cost, so each label on a path is below the next.
spec fn is_below(labels: [Label], floor: [Int], a: Int, b: Int) -> Bool {
  0 <= a < labels.size
    and 0 <= b < labels.size
    and labels.size == floor.size
    and not is_no_worse(
      labels[b].cost - floor[b],
      labels[b].hops,
      labels[a].cost - floor[a],
      labels[a].hops,
    )
}

spec fn count_below(labels: [Label], floor: [Int], item: Int) -> Int {
  range_list(0, labels.size).count(other => is_below(labels, floor, other, item))
}

// A path has no more hops than there are labels below its end, so it has no item twice.
spec fn are_above_floor(labels: [Label], graph: Graph) -> Bool {
  opaque
  labels.size == graph.floor.size and every item, label in labels {
    label.cost >= graph.floor[item] and label.hops <= count_below(labels, graph.floor, item)
  }
}

pub proof fn Paths.costs_are_above_floor(self) {
  claim if @graph.has_floor() {
    @graph.is_floor(@graph.floor) and every item, part in @graph.floor { part <= @cost(item) }
  }
}

proof fn count_is_larger(items: [Int], at: Int, fewer: fn(Int) -> Bool, more: fn(Int) -> Bool) {
  require 0 <= at < items.size, more(items[at]), not fewer(items[at])
  require every item in items { more(item) or not fewer(item) }
  claim items.count(fewer) < items.count(more)
}

proof fn improving_stays_above_floor(
  labels: [Label],
  graph: Graph,
  from: Int,
  to: Int,
  label: Label,
) {
  require graph.has_floor(), are_above_floor(labels, graph), graph.leads(from, to)
  require labels.size == graph.size(), 0 <= from < labels.size, 0 <= to < labels.size, from != to
  require label.cost == labels[from].cost + graph.length(from, to),
    label.hops == labels[from].hops + 1
  require not is_no_worse(labels[to].cost, labels[to].hops, label.cost, label.hops)
  claim label.hops < labels.size and are_above_floor(labels.with_item_at(to, label), graph)

  floor = graph.floor
  next = labels.with_item_at(to, label)
  items = range_list(0, labels.size)
  prove floor[to] <= floor[from] + graph.length(from, to)
  count_is_larger(
    items,
    from,
    other => is_below(labels, floor, other, from),
    other => is_below(next, floor, other, to),
  )
  count_is_larger(items, to, other => is_below(next, floor, other, to), _ => true)
}
