// Why the sweeps hold every item that they have to, and no other.

part of bottleneck

// Each held candidate's blockers are held too, and any closed list has every held item.
spec fn is_under_way(candidates: [Candidate], is_required: [Bool], is_held: [Bool]) -> Bool {
  opaque

  claim if result { is_held.size == is_required.size }

  is_held.size == is_required.size
    and (every each in candidates {
      not is_marked(is_held, each.item) or every blocker in each.first.blockers() {
        is_marked(is_required, blocker) or is_marked(is_held, blocker)
      }
    })
    and every other: List<Int> {
      if is_closed(candidates, is_required, other) { has_marked(other, is_held) }
    }
}

spec fn has_marked(items: [Int], marks: [Bool]) -> Bool {
  every item, is_in in marks { not is_in or items.has(item) }
}

spec fn is_shut_out(fit: Fit, is_held: [Bool]) -> Bool {
  fit is not :free and every blocker in fit.blockers() { not is_marked(is_held, blocker) }
}

spec fn are_held_or_shut_out(candidates: [Candidate], is_held: [Bool]) -> Bool {
  every each in candidates {
    is_marked(is_held, each.item) or is_shut_out(each.second, is_held)
  }
}

// What's newly held is the item, and those of these blockers that aren't required.
spec fn is_held_with(
  was_held: [Bool],
  item: Int,
  blockers: [Int],
  is_required: [Bool],
  is_held: [Bool],
) -> Bool {
  is_held.size == was_held.size and every other, is_in in is_held {
    is_in
      == (was_held[other]
        or other == item
        or (blockers.has(other) and not is_marked(is_required, other)))
  }
}

proof fn holding_stays_under_way(
  candidates: [Candidate],
  is_required: [Bool],
  was_held: [Bool],
  at: Int,
  is_held: [Bool],
) {
  require are_apart(candidates, is_required.size), is_under_way(candidates, is_required, was_held)
  require 0 <= at < candidates.size, not is_shut_out(candidates[at].second, was_held)
  require is_held_with(
    was_held,
    candidates[at].item,
    candidates[at].first.blockers(),
    is_required,
    is_held,
  )
  claim is_under_way(candidates, is_required, is_held)
}
