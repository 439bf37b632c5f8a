// The rule that links between nodes form no cycle, which is known as a graphic matroid.

import graph { UnionFind }
import ./bounds { check_is_known }
import ./cycles { Step, has_cycle, is_cycle }
import ./numbering { Numbering }
import ./sets { is_set, is_subset, same_items_same_sum }

part proofs/cycles, proofs/forest, proofs/trimming

// Nodes are numbered from 0. `ends` has the two nodes of each item.
pub type Forest { node_count: Size, ends: List<(Size, Size)> }
  claim @node_count <= 1 << 32
  claim every (from, to) in @ends { from < @node_count and to < @node_count }

pub fn Forest.new<Node: Key + Copy>(links: [(Node, Node)]) -> Forest {
  claim result.item_count() == links.size
  claim every items: List<Int> {
    if is_set(items, links.size) { result.is_forest(items) == not has_cycle(links, items) }
  }

  var numbering = Numbering<Node>(), ends = List<(Size, Size)>()
  for item, (from, to) in links {
    invariant every before in 0..item {
      numbering.gives(links[before].0, ends[before].0)
        and numbering.gives(links[before].1, ends[before].1)
    }

    ends.push((numbering.number(from), numbering.number(to)))
  }

  forest = Forest { node_count: numbering.size(), ends }
  prove forest.stands_for(links)
  prove every items: List<Int> {
    if is_set(items, links.size) { forest.is_forest(items) == not has_cycle(links, items) }
  } by {
    forest.is_forest_just_if_acyclic(items)
    forest.has_the_same_cycles(links, items)
  }

  forest
}

pub fn Forest.item_count(self) -> Size { @ends.size }

// A link closes a cycle if the links before it have already joined its ends.
pub fn Forest.allows(self, items: [Int]) -> Bool {
  claim result == @is_forest(items)

  var joined = UnionFind.new()
  for at, item in items {
    invariant @is_forest(items[..at])
    invariant every node in 0..@node_count {
      joined.smallest_in_set(node) == @root(items[..at], node)
    }

    check_is_known(item, @item_count())
    if not joined.union(@ends[item].0, @ends[item].1) { return false }
  }

  true
}

// For a link that would close a cycle, the chosen links on that cycle. They're what is left once
// every dead end has been trimmed away.
internal fn Forest.blockers(self, chosen: [Int], item: Int) -> List<Int> {
  proved require is_set(chosen + [item], @item_count())
  claim never panics
  claim terminates
  claim is_set(result, @item_count()) and is_subset(result, chosen)
  claim if @is_forest(chosen) and not @is_forest(chosen + [item]) { @is_circuit(result, item) }

  // Each node keeps the xor of its neighbors, which is its only neighbor when it's a dead end.
  var degree = List.filled(@node_count, 0), neighbors = List.filled(@node_count, 0)
  links = chosen + [item]
  for at, link in links {
    invariant every node in 0..@node_count { degree[node] == @degree(links[..at], node) }
    invariant every node in 0..@node_count { neighbors[node] == @neighbors(links[..at], node) }

    (from, to) = @ends[link]
    prove links[..at + 1] == links[..at] + [link]
    prove every node in 0..@node_count {
      @degree(links[..at + 1], node) == @degree(links[..at], node) + @ends_at(link, node)
    }

    proof xor_in_any_order(neighbors[from], to, 0)
    degree[from] += 1
    degree[to] += 1
    neighbors[from] ^= to
    neighbors[to] ^= from
  }

  spec var left = links
  for start in 0..@node_count {
    invariant @is_tallied(left, degree, neighbors) and @is_trimmed(links, left)
    invariant every done in 0..start { degree[done] != 1 }

    var node: Int = start
    while degree[node] == 1 {
      invariant @is_tallied(left, degree, neighbors) and @is_trimmed(links, left)
      invariant every done in 0..=start { done == node or degree[done] != 1 }
      decreases left.size

      spec at = @link_at(left, node)
      proof @dead_end_has_one_neighbor(left, node)
      proof @trimming_keeps_cycles(links, left, node)
      prove every each in 0..@node_count {
        @degree(left.without(at), each) == @degree(left, each) - @ends_at(left[at], each)
          and @neighbors(left.without(at), each)
            == @neighbors(left, each) ^ @neighbor_by(left[at], each)
      } by {
        @degree_without(left, at, each)
        @neighbors_without(left, at, each)
      }

      spec left = left.without(at)
      next = neighbors[node]
      degree[node] = 0
      degree[next] -= 1
      neighbors[next] ^= node
      node = next
    }
  }

  blockers = chosen.filter(link => degree[@ends[link].0] > 0 and degree[@ends[link].1] > 0)
  proof if @is_forest(chosen) and not @is_forest(links) {
    @what_is_left_is_a_circuit(chosen, item, left, blockers)
  }

  blockers
}

// The terms below are for claims, and are never compiled.

spec fn Forest.from(self, item: Int) -> Int {
  if @ends.get(item) is some(ends) { ends.0 } else { 0 }
}

spec fn Forest.to(self, item: Int) -> Int {
  if @ends.get(item) is some(ends) { ends.1 } else { 0 }
}

// The smallest node that these links join to this one.
spec fn Forest.root(self, items: [Int], node: Int) -> Int {
  decreases items.size

  last = items.last() else return node
  rest = items[..items.size - 1]
  from = @root(rest, @from(last))
  to = @root(rest, @to(last))
  root = @root(rest, node)
  if root == from or root == to { min(from, to) } else { root }
}

spec fn Forest.joins(self, items: [Int], a: Int, b: Int) -> Bool {
  @root(items, a) == @root(items, b)
}

// These links already join the two ends of the item.
spec fn Forest.spans(self, items: [Int], item: Int) -> Bool {
  @joins(items, @from(item), @to(item))
}

pub spec fn Forest.is_forest(self, items: [Int]) -> Bool {
  decreases items.size

  last = items.last() else return true
  rest = items[..items.size - 1]
  @is_forest(rest) and not @spans(rest, last)
}

// With the item, these links are a cycle and nothing more.
pub spec fn Forest.is_circuit(self, blockers: [Int], item: Int) -> Bool {
  not @is_forest(blockers + [item])
    and every at in 0..blockers.size { @is_forest(blockers.without(at) + [item]) }
}
