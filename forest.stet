// The rule that links between nodes form no cycle, which is known as a graphic matroid.

import graph { UnionFind }

// Nodes are numbered from 0. `ends` has the two nodes of each item.
pub type Forest { ends: List<(Size, Size)> }

pub fn Forest.new<Node: Key + Copy>(links: [(Node, Node)]) -> Forest {
  var numbers = Map<Node, Size>(), ends = List<(Size, Size)>()
  for (from, to) in links {
    from_number = numbers.get_or_insert(from, numbers.size)
    to_number = numbers.get_or_insert(to, numbers.size)
    ends.push((from_number, to_number))
  }

  Forest { ends }
}

pub fn Forest.item_count(self) -> Size { @ends.size }

// A link closes a cycle if the links before it have already joined its ends.
pub fn Forest.allows(self, items: [Int]) -> Bool {
  var joined = UnionFind.new()
  items.all(item => joined.union(@ends[item].0, @ends[item].1))
}
