// What the two checkers have in common. The searches use none of it, so that one slip can't get
// past both a search and its checker.

import ./rule { Side }
import ./sets { is_set }
import ./terms { is_split, weight_of }

// Why a checker refused an answer. Only a Filling can have the last three.
pub type Flaw =
  | unknown_item(Int)
  | repeated_item(Int)
  | wrong_total
  | wrong_certificate_size
  | wrong_split(Int)
  | not_allowed(Side)
  | not_best(Side)
  | missing_required(Int)
  | wrong_bottleneck_item(Int)
  | wrong_bottleneck

Flaw is Shown {
  fn text(self) -> Text {
    match self {
      :unknown_item(item) => "there is no item {item}"
      :repeated_item(item) => "item {item} is chosen twice"
      :wrong_total => "the total isn't the sum of the chosen items' weights"
      :wrong_certificate_size => "the certificate doesn't have two parts for each item"
      :wrong_split(item) => "the two parts of item {item} don't add up to its weight"
      :not_allowed(side) => "the {side.name} rule doesn't allow the chosen set"
      :not_best(side) =>
        "the {side.name} rule allows a set that's heavier by its part of the weights"
      :missing_required(item) => "item {item} is required, but isn't chosen"
      :wrong_bottleneck_item(item) =>
        "item {item} of the bottleneck is unknown, repeated or required"
      :wrong_bottleneck => "the bottleneck doesn't add up to the number of chosen items"
    }
  }
}

pub fn check_is_set(items: [Int], item_count: Size) fails Flaw {
  claim succeeds == is_set(items, item_count)

  var is_seen = List.filled(item_count, false)
  for item in items {
    if not 0 <= item < item_count { fail :unknown_item(item) }
    if is_seen[item] { fail :repeated_item(item) }
    is_seen[item] = true
  }
}

pub fn check_split(weights: [Int], first_weights: [i128], second_weights: [i128]) fails Flaw {
  claim succeeds == is_split(weights, first_weights, second_weights)

  if first_weights.size != weights.size or second_weights.size != weights.size {
    fail :wrong_certificate_size
  }

  for item, weight in weights {
    sum = first_weights[item].checked_add(second_weights[item]) else fail :wrong_split(item)
    if sum != weight { fail :wrong_split(item) }
  }
}

internal fn total_weight(weights: [Int], items: [Int]) -> i128 {
  proved require every item in items { 0 <= item < weights.size }
  claim result == weight_of(weights, items)

  var total: i128 = 0
  for item in items { total += weights[item] }
  total
}
