// The rule that links between nodes form no cycle, which is known as a graphic matroid.

import graph { UnionFind }
import ./cycles { Step, has_cycle, is_cycle, leads_to }
import ./sets { is_set }

part proofs/cycles, proofs/forest

// Nodes are numbered from 0. `ends` has the two nodes of each item.
pub type Forest { node_count: Size, ends: List<(Size, Size)> }
  claim @node_count <= 1 << 32
  claim every (from, to) in @ends { from < @node_count and to < @node_count }

pub fn Forest.new<Node: Key + Copy>(links: [(Node, Node)]) -> Forest {
  claim result.item_count() == links.size
  claim every items: List<Int> {
    if is_set(items, links.size) { result.is_forest(items) == not has_cycle(links, items) }
  }

  var numbers = Map<Node, Size>(), ends = List<(Size, Size)>()
  for item, (from, to) in links {
    invariant every at, entry in numbers.entry_list() { entry.value == at }
    invariant every before in 0..item {
      ends[before].0 < numbers.size
        and ends[before].1 < numbers.size
        and numbers.entry_list()[ends[before].0].key == links[before].0
        and numbers.entry_list()[ends[before].1].key == links[before].1
    }

    from_number = numbers.get_or_insert(from, numbers.size)
    to_number = numbers.get_or_insert(to, numbers.size)
    ends.push((from_number, to_number))
  }

  forest = Forest { node_count: numbers.size, ends }
  prove forest.stands_for(links)
  prove every items: List<Int> {
    if is_set(items, links.size) { forest.is_forest(items) == not has_cycle(links, items) }
  } by {
    forest.is_forest_just_if_acyclic(items)
    forest.has_the_same_cycles(links, items)
  }

  forest
}

pub fn Forest.item_count(self) -> Size { @ends.size }

// A link closes a cycle if the links before it have already joined its ends.
pub fn Forest.allows(self, items: [Int]) -> Bool {
  claim result == @is_forest(items)

  var joined = UnionFind.new()
  for at, item in items {
    invariant @is_forest(items[..at])
    invariant every node in 0..@node_count {
      joined.smallest_in_set(node) == @root(items[..at], node)
    }

    if not joined.union(@ends[item].0, @ends[item].1) {
      proof @prefix_is_forest(items, at + 1)
      return false
    }
  }

  true
}

// For a link that would close a cycle, the chosen links on that cycle. They're what is left once
// every dead end has been trimmed away.
pub fn Forest.blockers(self, chosen: [Int], item: Int) -> List<Int> {
  // Each node keeps the xor of its neighbors, which is its only neighbor when it's a dead end.
  var degree = List.filled(@node_count, 0), neighbors = List.filled(@node_count, 0)
  for link in chosen + [item] {
    (from, to) = @ends[link]
    degree[from] += 1
    degree[to] += 1
    neighbors[from] ^= to
    neighbors[to] ^= from
  }

  for start in 0..@node_count {
    var node: Int = start
    while degree[node] == 1 {
      next = neighbors[node]
      degree[node] = 0
      degree[next] -= 1
      neighbors[next] ^= node
      node = next
    }
  }

  chosen.filter(link => degree[@ends[link].0] > 0 and degree[@ends[link].1] > 0)
}

// The terms below are for claims, and are never compiled.

spec fn Forest.from(self, item: Int) -> Int {
  if @ends.get(item) is some(ends) { ends.0 } else { 0 }
}

spec fn Forest.to(self, item: Int) -> Int {
  if @ends.get(item) is some(ends) { ends.1 } else { 0 }
}

// The smallest node that these links join to this one.
spec fn Forest.root(self, items: [Int], node: Int) -> Int {
  decreases items.size

  last = items.last() else return node
  rest = items[..items.size - 1]
  from = @root(rest, @from(last))
  to = @root(rest, @to(last))
  root = @root(rest, node)
  if root == from or root == to { min(from, to) } else { root }
}

spec fn Forest.joins(self, items: [Int], a: Int, b: Int) -> Bool {
  @root(items, a) == @root(items, b)
}

// These links already join the two ends of the item.
spec fn Forest.spans(self, items: [Int], item: Int) -> Bool {
  @joins(items, @from(item), @to(item))
}

pub spec fn Forest.is_forest(self, items: [Int]) -> Bool {
  decreases items.size

  last = items.last() else return true
  rest = items[..items.size - 1]
  @is_forest(rest) and not @spans(rest, last)
}
