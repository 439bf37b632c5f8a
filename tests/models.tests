// Slow, plain versions of what the package does. They're written from the spec, and use none of
// the package's code.

pub fn subsets(item_count: Int) -> List<List<Int>> {
  var sets: List<List<Int>> = [[]]
  for item in 0..item_count { sets += sets.map(set => set + [item]) }
  sets
}

pub fn is_within_quotas(groups: [Int], quotas: [Int], set: [Int]) -> Bool {
  set.all(item => set.count(other => groups[other] == groups[item]) <= quotas[groups[item]])
}
