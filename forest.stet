// The rule that links between nodes form no cycle, which is known as a graphic matroid.

import graph { UnionFind }

// Nodes are numbered from 0. `ends` has the two nodes of each item.
pub type Forest { node_count: Size, ends: List<(Size, Size)> }

pub fn Forest.new<Node: Key + Copy>(links: [(Node, Node)]) -> Forest {
  var numbers = Map<Node, Size>(), ends = List<(Size, Size)>()
  for (from, to) in links {
    from_number = numbers.get_or_insert(from, numbers.size)
    to_number = numbers.get_or_insert(to, numbers.size)
    ends.push((from_number, to_number))
  }

  Forest { node_count: numbers.size, ends }
}

pub fn Forest.item_count(self) -> Size { @ends.size }

// A link closes a cycle if the links before it have already joined its ends.
pub fn Forest.allows(self, items: [Int]) -> Bool {
  var joined = UnionFind.new()
  items.all(item => joined.union(@ends[item].0, @ends[item].1))
}

// For a link that would close a cycle, the chosen links on that cycle. They're what is left once
// every dead end has been trimmed away.
pub fn Forest.blockers(self, chosen: [Int], item: Int) -> List<Int> {
  // Each node keeps the xor of its neighbors, which is its only neighbor when it's a dead end.
  var degree = List.filled(@node_count, 0), neighbors = List.filled(@node_count, 0)
  for link in chosen + [item] {
    (from, to) = @ends[link]
    degree[from] += 1
    degree[to] += 1
    neighbors[from] ^= to
    neighbors[to] ^= from
  }

  for start in 0..@node_count {
    var node: Int = start
    while degree[node] == 1 {
      next = neighbors[node]
      degree[node] = 0
      degree[next] -= 1
      neighbors[next] ^= node
      node = next
    }
  }

  chosen.filter(link => degree[@ends[link].0] > 0 and degree[@ends[link].1] > 0)
}
