import matroid { NotAMatroid, Rule, WrongItemCount }
import ./helpers { one_each }

test "the heaviest item is dropped when two others weigh more" {
  solution = matroid.heaviest([5, 4, 3], one_each([0, 0, 1]), one_each([0, 1, 0]))
  expect solution.items == [1, 2] and solution.weight == 7
}

test "a smaller set wins if it's heavier" {
  expect matroid.heaviest([8, 4, 3], one_each([0, 0, 1]), one_each([0, 1, 0])).items == [0]
}

test "a tie goes to the set with fewer items" {
  expect matroid.heaviest([7, 4, 3], one_each([0, 0, 1]), one_each([0, 1, 0])).items == [0]
}

test "items that add no weight are left out" {
  anything = one_each([0, 1, 2])
  expect matroid.heaviest([0, -4, 3], anything, anything).items == [2]
}

test "with no items, the set is empty" {
  solution = matroid.heaviest([], one_each(List<Int>()), one_each(List<Int>()))
  expect solution.items.is_empty() and solution.weight == 0
}

test "an item that a rule never allows is left out" {
  links = Rule.acyclic([("a", "a"), ("a", "b"), ("b", "c")])
  quotas = Rule.quotas([1, 0, 1], group => group)
  expect matroid.heaviest([9, 8, 1], links, quotas).items == [2]
  expect matroid.heaviest([9, 8, 1], quotas, links).items == [2]
}

test "the largest and smallest weights don't overflow" {
  most = Int.max_value()
  weights = [most, most - 1, most - 2, Int.min_value()]
  solution = matroid.heaviest(weights, one_each([0, 0, 1, 2]), one_each([0, 1, 0, 2]))
  expect solution.items == [1, 2] and solution.weight == i128(most) * 2 - 3
}

test "a rule for another number of items is refused" {
  expect matroid.heaviest([1, 2], one_each([0, 1]), one_each([0])) fails WrongItemCount {
    side: :second,
    item_count: 1,
    weight_count: 2,
  }

  expect matroid.heaviest([1], one_each([0, 1]), one_each([0])) fails WrongItemCount {
    side: :first,
    item_count: 2,
    weight_count: 1,
  }
}

// The items form a chain, in which each shares a group with the next. The odd ones are chosen
// first, and the last path has to swap them all for the even ones.
test "one path can swap every item" (is_reversed: Bool) {
  var order = List.filled_by(41, item => item)
  if is_reversed { order.reverse() }
  weights = order.map(at => 100 + at % 2)
  first = one_each(order.map(at => at / 2))
  second = one_each(order.map(at => (at + 1) / 2))
  expect matroid.heaviest(weights, first, second).items == List.filled_by(21, at => at * 2)
}

test "failures say what's wrong" {
  miscount = WrongItemCount { side: :second, item_count: 1, weight_count: 2 }
  expect "{miscount}" == "the second rule describes 1 item, but the weights describe 2"
  expect "{NotAMatroid {}}" == "a custom rule isn't a matroid"
}

// Several paths gain the same here, and applying a longer one would close a cycle.
test "of two paths that gain the same, the shorter is taken" {
  first = Rule.acyclic([(1, 0), (3, 1), (0, 1), (0, 3), (3, 0), (2, 1)])
  second = Rule.acyclic([(0, 1), (1, 2), (1, 0), (1, 0), (3, 0), (1, 2)])
  expect matroid.heaviest([2, 2, 2, 2, 2, 2], first, second).weight == 6
}

// Items 5 and 6 tie, and a first toll above the largest Int would choose item 6.
test "a tie among the largest weights is broken by a first toll of the largest Int" {
  weights = [0, 1, 1, 5, 0, 9, 9].map(less => Int.max_value() - less) + [1]
  links = Rule.acyclic([(4, 4), (3, 2), (5, 2), (1, 1), (5, 3), (4, 5), (4, 1), (3, 0)])
  quotas = Rule.quotas([4, 1, 2, 3, 0, 0, 0, 0], group => 1 + group % 2)
  expect matroid.heaviest(weights, links, quotas).items == [1, 2, 5]
}
