// Why trimming dead ends leaves just the cycle.

part of forest

spec fn Forest.ends_at(self, link: Int, node: Int) -> Int {
  Int(@from(link) == node) + Int(@to(link) == node)
}

spec fn Forest.degree(self, links: [Int], node: Int) -> Int {
  opaque

  claim 0 <= result <= 2 * links.size
  claim (result == 0) == every link in links { @from(link) != node and @to(link) != node }

  links.sum(link => @ends_at(link, node))
}

spec fn Forest.far_end(self, link: Int, node: Int) -> Int {
  if @from(link) == node { @to(link) } else { @from(link) }
}

// What one link adds to a node's xor of its neighbors.
spec fn Forest.neighbor_by(self, link: Int, node: Int) -> Int {
  claim 0 <= result < 1 << 32

  if @ends_at(link, node) == 1 { @far_end(link, node) } else { 0 }
}

spec fn Forest.neighbors(self, links: [Int], node: Int) -> Int {
  decreases links.size
  claim 0 <= result < 1 << 32

  last = links.last() else return 0
  @neighbors(links[..links.size - 1], node) ^ @neighbor_by(last, node)
}

proof fn xor_in_any_order(a: Int, b: Int, c: Int) {
  require 0 <= a < 1 << 32, 0 <= b < 1 << 32, 0 <= c < 1 << 32
  claim (a ^ b) ^ c == (a ^ c) ^ b and (a ^ b) ^ b == a and a ^ 0 == a and 0 ^ a == a
}

proof fn Forest.neighbors_without(self, links: [Int], at: Int, node: Int) {
  require 0 <= at < links.size
  decreases links.size
  claim @neighbors(links.without(at), node)
    == @neighbors(links, node) ^ @neighbor_by(links[at], node)

  rest = links[..links.size - 1]
  last = links[links.size - 1]
  xor_in_any_order(@neighbors(rest, node), @neighbor_by(last, node), @neighbor_by(links[at], node))
  if at < rest.size { @neighbors_without(rest, at, node) }
}

proof fn Forest.degree_without(self, links: [Int], at: Int, node: Int) {
  require 0 <= at < links.size
  claim @degree(links.without(at), node) == @degree(links, node) - @ends_at(links[at], node)
}

proof fn Forest.lone_node(self, links: [Int], node: Int, other: Int) {
  require every link in links { @from(link) != node and @to(link) != node }
  decreases links.size
  claim @neighbors(links, node) == 0
  claim (@root(links, other) == node) == (other == node)

  if links.last() is some(last) {
    rest = links[..links.size - 1]
    @lone_node(rest, node, other)
    @lone_node(rest, node, @from(last))
    @lone_node(rest, node, @to(last))
  }
}

// The tables describe the links that are left. A node with none of those keeps a stale neighbor.
spec fn Forest.is_tallied(self, left: [Int], degree: [Int], neighbors: [Int]) -> Bool {
  degree.size == @node_count and neighbors.size == @node_count and every node in 0..@node_count {
    degree[node] == @degree(left, node)
      and (degree[node] == 0 or neighbors[node] == @neighbors(left, node))
  }
}

// Each link that's gone has an end where none is left, and no cycle went with them.
spec fn Forest.is_trimmed(self, links: [Int], left: [Int]) -> Bool {
  is_set(left, @ends.size)
    and is_subset(left, links)
    and (@is_forest(links) or not @is_forest(left))
    and every link in links {
      left.has(link) or @degree(left, @from(link)) == 0 or @degree(left, @to(link)) == 0
    }
}

// The position of the first link that has an end at this node.
spec fn Forest.link_at(self, links: [Int], node: Int) -> Int {
  opaque

  require @degree(links, node) > 0
  claim 0 <= result < links.size and @ends_at(links[result], node) > 0

  links.find_where(link => @ends_at(link, node) > 0) else 0
}

proof fn Forest.dead_end_has_one_neighbor(self, left: [Int], node: Int) {
  require @degree(left, node) == 1
  claim @ends_at(left[@link_at(left, node)], node) == 1
  claim @neighbors(left, node) == @far_end(left[@link_at(left, node)], node)

  at = @link_at(left, node)
  @degree_without(left, at, node)
  @neighbors_without(left, at, node)
  @lone_node(left.without(at), node, node)
  xor_in_any_order(@neighbors(left, node), @neighbor_by(left[at], node), 0)
  xor_in_any_order(@neighbor_by(left[at], node), 0, 0)
}

proof fn Forest.trimming_keeps_cycles(self, links: [Int], left: [Int], node: Int) {
  require @is_trimmed(links, left), @degree(left, node) == 1
  claim @is_trimmed(links, left.without(@link_at(left, node)))

  at = @link_at(left, node)
  rest = left.without(at)

  prove @degree(rest, node) == 0
  if @is_forest(rest) {
    @lone_node(rest, node, node)
    @lone_node(rest, node, @far_end(left[at], node))
    @can_shrink(left, rest + [left[at]])
  }
}

// In a forest, any link at a node leads on to a dead end somewhere else.
spec fn Forest.dead_end_beyond(self, links: [Int], node: Int) -> Int {
  opaque

  require is_set(links, @ends.size), @is_forest(links), @degree(links, node) > 0
  decreases links.size
  claim result != node and @degree(links, result) == 1 and @joins(links, node, result)

  at = @link_at(links, node)
  rest = links.without(at)
  next = @far_end(links[at], node)
  @cutting_parts(links, at)
  @spans_its_own(links, links[at])
  @degree_without(links, at, next)
  if @degree(rest, next) == 0 { return next }
  end = @dead_end_beyond(rest, next)
  @degree_without(links, at, end)
  @subset_joins_less(rest, links, next, end)
  end
}

proof fn Forest.subset_joins_less(self, small: [Int], large: [Int], a: Int, b: Int) {
  require is_subset(small, large), @joins(small, a, b)
  claim @joins(large, a, b)

  prove every link in small { @spans(large, link) } by { @spans_its_own(large, link) }

  @joins_more(small, large, a, b)
}

proof fn Forest.cutting_parts(self, links: [Int], at: Int) {
  require is_set(links, @ends.size), @is_forest(links), 0 <= at < links.size
  claim is_set(links.without(at), @ends.size) and @is_forest(links.without(at))
  claim not @spans(links.without(at), links[at])

  @can_shrink(links.without(at) + [links[at]], links)
}

// With no dead ends in all, those of the forest that's left without two links are at their ends.
proof fn Forest.cut_leads_to_item(self, path: [Int], at: Int, item: Int, node: Int) {
  require is_set(path, @ends.size), @is_forest(path), 0 <= at < path.size
  require every each in 0..@node_count { @degree(path, each) + @ends_at(item, each) != 1 }
  require node == @from(path[at]) or node == @to(path[at])
  claim @joins(path.without(at), node, @from(item)) or @joins(path.without(at), node, @to(item))

  rest = path.without(at)
  @cutting_parts(path, at)
  if @degree(rest, node) == 0 {} else {
    end = @dead_end_beyond(rest, node)
    @degree_without(path, at, end)
  }
}

proof fn Forest.what_is_left_is_a_circuit(
  self,
  chosen: [Int],
  item: Int,
  left: [Int],
  blockers: [Int],
) {
  require is_set(chosen + [item], @ends.size), @is_trimmed(chosen + [item], left)
  require every node in 0..@node_count { @degree(left, node) != 1 }
  require is_set(blockers, @ends.size), is_subset(blockers, chosen), is_subset(blockers, left)
  require every link in left { link == item or blockers.has(link) }
  require @is_forest(chosen), not @is_forest(chosen + [item])
  claim @is_circuit(blockers, item)

  if @is_forest(blockers + [item]) { @can_shrink(left, blockers + [item]) }
  if not left.has(item) { @can_shrink(left, chosen) }
  prove every node in 0..@node_count { @degree(blockers, node) + @ends_at(item, node) != 1 } by {
    same_items_same_sum(left, blockers + [item], link => @ends_at(link, node))
  }

  prove every at in 0..blockers.size { @is_forest(blockers.without(at) + [item]) } by {
    @cutting_parts(blockers, at)
    @cut_leads_to_item(blockers, at, item, @from(blockers[at]))
    @cut_leads_to_item(blockers, at, item, @to(blockers[at]))
  }
}
