import matroid { Flaw, Rule, Solution, WrongItemCount }
import ./models { best_weight, is_acyclic, is_within_quotas, subsets, weight_of }

// Ann can work early or late, and Bo can work early.
fn check_rota(solution: Solution, weights: [Int] = [5, 4, 3]) {
  staff = Rule.quotas(["Ann", "Ann", "Bo"], _ => 1)
  shifts = Rule.quotas(["early", "late", "early"], _ => 1)
  matroid.check(weights, staff, shifts, solution)
}

fn best_rota() -> Solution {
  Solution { items: [1, 2], weight: 7, first_weights: [3, 3, 1], second_weights: [2, 1, 2] }
}

test "a certificate that was worked out by hand is confirmed" {
  check_rota(best_rota())
  check_rota(Solution { ..best_rota(), items: [2, 1] })
}

test "a tied set is confirmed, though the search would pick a smaller one" {
  larger = Solution {
    items: [2, 1],
    weight: 7,
    first_weights: [4, 4, 0],
    second_weights: [3, 0, 3],
  }

  check_rota(larger, weights: [7, 4, 3])
}

test "the items have to be a set, with the right total" {
  expect check_rota(Solution { ..best_rota(), items: [1, 3] }) fails Flaw.unknown_item(3)
  expect check_rota(Solution { ..best_rota(), items: [-1] }) fails Flaw.unknown_item(-1)
  expect check_rota(Solution { ..best_rota(), items: [1, 2, 1] }) fails Flaw.repeated_item(1)
  expect check_rota(Solution { ..best_rota(), weight: 8 }) fails Flaw.wrong_total
}

test "the parts have to add up for every item, chosen or not" {
  best = best_rota()
  expect check_rota(Solution { ..best, first_weights: [3, 3] }) fails Flaw.wrong_certificate_size
  expect check_rota(Solution { ..best, second_weights: [] }) fails Flaw.wrong_certificate_size
  expect check_rota(Solution { ..best, first_weights: [0, 3, 1] }) fails Flaw.wrong_split(0)
}

test "parts that only add up by overflowing are refused" {
  rule = Rule.quotas([0], _ => 0)
  most = Int.max_value()
  forged = Solution { items: [], weight: 0, first_weights: [most], second_weights: [most] }
  expect matroid.check([-2], rule, rule, forged) fails Flaw.wrong_split(0)
}

test "the set has to be allowed and best under each rule" {
  best = best_rota()
  expect check_rota(Solution { ..best, items: [0, 1], weight: 9 }) fails Flaw.not_allowed(:first)
  expect check_rota(Solution { ..best, items: [0, 2], weight: 8 }) fails Flaw.not_allowed(:second)
  expect check_rota(Solution { ..best, items: [0], weight: 5 }) fails Flaw.not_best(:first)

  lopsided = Solution { ..best, first_weights: [0, 0, 0], second_weights: [5, 4, 3] }
  expect check_rota(lopsided) fails Flaw.not_best(:second)
}

test "a set that the first rule can beat is refused before the second rule is asked" {
  both_early = Solution {
    items: [0, 2],
    weight: 7,
    first_weights: [3, 4, 3],
    second_weights: [1, 0, 0],
  }

  expect check_rota(both_early, weights: [4, 4, 3]) fails Flaw.not_best(:first)
}

test "a solution's flaws say what's wrong" {
  expect "{Flaw.unknown_item(3)}" == "there is no item 3"
  expect "{Flaw.repeated_item(1)}" == "item 1 is chosen twice"
  expect "{Flaw.wrong_total}" == "the total isn't the sum of the chosen items' weights"
  expect "{Flaw.wrong_certificate_size}" == "the certificate doesn't have two parts for each item"
  expect "{Flaw.wrong_split(0)}" == "the two parts of item 0 don't add up to its weight"
  expect "{Flaw.not_allowed(:first)}" == "the first rule doesn't allow the chosen set"
  expect "{Flaw.not_best(:second)}"
    == "the second rule allows a set that's heavier by its part of the weights"
}

test "a rule for another number of items is refused" {
  three = Rule.quotas([0, 1, 2], _ => 1)
  one = Rule.acyclic([(0, 1)])
  expect matroid.check([5, 4, 3], three, one, best_rota()) fails WrongItemCount {
    side: :second,
    item_count: 1,
    weight_count: 3,
  }

  expect matroid.check([5], three, one, best_rota()) fails WrongItemCount {
    side: :first,
    item_count: 3,
    weight_count: 1,
  }
}

type Few = Int where 0 <= it <= 2
type Part = Int where -2 <= it <= 3
data Item { group: Few, from: Few, to: Few, first_part: Part, second_part: Part }

test "a set is confirmed just when it's best under each rule" (
  drawn: List<Item>,
  quotas: [Few; 3],
) {
  items = drawn.first_items(5)
  groups = items.map(item => Int(item.group))
  links = items.map(item => (Int(item.from), Int(item.to)))
  first_weights = items.map(item => Int(item.first_part))
  second_weights = items.map(item => Int(item.second_part))
  weights = items.map(item => item.first_part + item.second_part)
  first = Rule.quotas(groups, group => quotas[group])
  second = Rule.acyclic(links)
  first_best = best_weight(first_weights, set => is_within_quotas(groups, quotas, set))
  second_best = best_weight(second_weights, set => is_acyclic(links, set))

  for set in subsets(items.size) {
    solution = Solution {
      items: set,
      weight: weight_of(weights, set),
      first_weights,
      second_weights,
    }

    is_best = is_within_quotas(groups, quotas, set)
      and is_acyclic(links, set)
      and weight_of(first_weights, set) == first_best
      and weight_of(second_weights, set) == second_best
    if is_best {
      matroid.check(weights, first, second, solution)
    } else {
      expect matroid.check(weights, first, second, solution) fails Flaw.not_allowed(_)
        | Flaw.not_best(_)
    }
  }
}
