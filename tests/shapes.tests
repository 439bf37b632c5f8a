// Draws matroids of every kind, for tests that compare the package with the models.

import matroid { Rule }
import random
import ./models {
  is_acyclic, is_linearly_independent, is_within_all_quotas, is_within_quotas, meets_deadlines,
}

// A matroid, described so that both the package and the model can be asked about it.
pub type Shape =
  | quotas(List<Int>, List<Int>)
  | nested(List<List<Int>>, List<Int>)
  | acyclic(List<(Int, Int)>)
  | vectors(List<Int>)
  | deadlines(List<Int>)

pub fn Shape.rule(self) -> Rule {
  match self {
    :quotas(groups, quotas) => Rule.quotas(groups, group => quotas[group])
    :nested(groups, quotas) => Rule.nested_quotas(groups, group => quotas[group])
    :acyclic(links) => Rule.acyclic(links)
    :vectors(vectors) => Rule.custom(is_linearly_independent(_, vectors))
    :deadlines(deadlines) => Rule.custom(meets_deadlines(_, deadlines))
  }
}

pub fn Shape.allows(self, set: [Int]) -> Bool {
  match self {
    :quotas(groups, quotas) => is_within_quotas(groups, quotas, set)
    :nested(groups, quotas) => is_within_all_quotas(groups, quotas, set)
    :acyclic(links) => is_acyclic(links, set)
    :vectors(vectors) => is_linearly_independent(set, vectors)
    :deadlines(deadlines) => meets_deadlines(set, deadlines)
  }
}

pub fn numbers(edit rng: random.Rng, count: Size, below: Int) -> List<Int> {
  List.filled_by(count, _ => rng.below(below))
}

pub fn random_shape(edit rng: random.Rng, item_count: Size) -> Shape {
  match rng.below(6) {
    0 => :quotas(numbers(edit rng, item_count, 5), List.filled(5, 1))
    1 => :quotas(numbers(edit rng, item_count, 3), numbers(edit rng, 3, 4))
    2 => random_nested_shape(edit rng, item_count)
    3 => :acyclic(List.filled_by(item_count, _ => (rng.below(6), rng.below(6))))
    4 => :vectors(numbers(edit rng, item_count, 16))
    else => :deadlines(numbers(edit rng, item_count, 6))
  }
}

// Each group from 2 to 7 is inside the one with half its number. Groups 0 and 8 cut across those,
// and allow none of their items and all of them.
pub fn random_nested_shape(edit rng: random.Rng, item_count: Size) -> Shape {
  groups = List.filled_by(item_count, _ => {
    var listed = List<Int>(), group = rng.below(8)
    while group > 0 {
      listed.grow_by(1 + rng.below(2), group)
      group /= 2
    }

    if rng.below(8) == 0 { listed.extend([0, rng.below(8)]) }
    if rng.below(3) == 0 { listed.push(8) }
    rng.shuffle(edit listed)
    listed
  })

  var quotas: List<Int> = [0]
  for most in [5, 3, 3, 2, 2, 1, 1] { quotas.push(1 + rng.below(most)) }
  quotas.push(groups.count(listed => listed.has(8)))
  :nested(groups, quotas)
}

// Its groups or nodes grow with the number of items, so that large problems have long paths.
pub fn random_sparse_shape(edit rng: random.Rng, item_count: Size) -> Shape {
  name_count = 2 + rng.below(item_count / 2)
  if rng.below(2) == 0 {
    :acyclic(List.filled_by(item_count, _ => (rng.below(name_count), rng.below(name_count))))
  } else {
    :quotas(numbers(edit rng, item_count, name_count), numbers(edit rng, name_count, 4))
  }
}

// Up to this many items that both rules allow together, in any order.
pub fn random_required(
  edit rng: random.Rng,
  item_count: Size,
  most: Size,
  first: Shape,
  second: Shape,
) -> List<Int> {
  var items = List.filled_by(item_count, item => item), required = List<Int>()
  rng.shuffle(edit items)
  for item in items.first_items(rng.below(most + 1)) {
    if first.allows(required + [item]) and second.allows(required + [item]) { required.push(item) }
  }

  required
}
