// Slow, plain versions of what the package does. They're written from the spec, and use none of
// the package's code.

pub fn subsets(item_count: Int) -> List<List<Int>> {
  var sets: List<List<Int>> = [[]]
  for item in 0..item_count { sets += sets.map(set => set + [item]) }
  sets
}

pub fn is_within_quotas(groups: [Int], quotas: [Int], set: [Int]) -> Bool {
  set.all(item => set.count(other => groups[other] == groups[item]) <= quotas[groups[item]])
}

pub fn is_within_all_quotas(groups: [List<Int>], quotas: [Int], set: [Int]) -> Bool {
  for group, quota in quotas {
    if set.count(item => groups[item].has(group)) > quota { return false }
  }

  true
}

// Two groups that could be exceeded share an item, and each has one that the other lacks. Only the
// items that are allowed alone count.
pub fn have_a_crossing(groups: [List<Int>], quotas: [Int]) -> Bool {
  lists = groups.filter(list => list.all(group => quotas[group] > 0))
  for a in 0..quotas.size {
    for b in 0..quotas.size {
      (in_a, in_b) = (lists.count(list => list.has(a)), lists.count(list => list.has(b)))
      in_both = lists.count(list => list.has(a) and list.has(b))
      if in_a > quotas[a] and in_b > quotas[b] and 0 < in_both < min(in_a, in_b) { return true }
    }
  }

  false
}

// Removes links that have a loose end for as long as there are any. Only cycles survive that.
pub fn is_acyclic(links: [(Int, Int)], set: [Int]) -> Bool {
  var left = set.map(item => links[item])
  while left.find_where(((a, b)) => degree(left, a) == 1 or degree(left, b) == 1) is some(at) {
    _ = left.remove(at)
  }

  left.is_empty()
}

fn degree(links: [(Int, Int)], node: Int) -> Int {
  links.count(link => link.0 == node) + links.count(link => link.1 == node)
}

pub fn weight_of(weights: [Int], set: [Int]) -> i128 {
  var total: i128 = 0
  for item in set { total += weights[item] }
  total
}

// The weight of the heaviest allowed set, found by trying every subset.
pub fn best_weight(weights: [Int], allows: fn([Int]) -> Bool) -> i128 {
  var best: i128 = 0
  for set in subsets(weights.size) {
    if allows(set) { best = max(best, weight_of(weights, set)) }
  }

  best
}

// Every allowed set that has the required items.
pub fn sets_around(item_count: Int, required: [Int], allows: fn([Int]) -> Bool) -> List<List<Int>> {
  subsets(item_count).filter(set => required.all(item => set.has(item)) and allows(set))
}

// A bottleneck's three numbers, added up. Each rule is given as its `sets_around`.
pub fn bottleneck_sum(
  first_sets: [List<Int>],
  second_sets: [List<Int>],
  required: [Int],
  bottleneck: [Int],
) -> Int {
  var inside = 0, outside = 0
  for set in first_sets {
    inside = max(inside, set.count(item => bottleneck.has(item)))
  }

  for set in second_sets {
    outside = max(outside, set.count(item => not bottleneck.has(item) and not required.has(item)))
  }

  required.size + inside + outside
}

// Treats each number as a vector of bits. They're independent if no two subsets have the same xor.
pub fn is_linearly_independent(set: [Int], vectors: [Int]) -> Bool {
  var sums: List<Int> = [0]
  for item in set {
    if sums.has(vectors[item]) { return false }
    sums += sums.map(sum => sum ^ vectors[item])
  }

  true
}

// Whether jobs that take a day each can all be done by their deadlines.
pub fn meets_deadlines(set: [Int], deadlines: [Int]) -> Bool {
  set.all(job => set.count(other => deadlines[other] <= deadlines[job]) <= deadlines[job])
}
