// What a cycle is, in terms of the caller's own links. It's only for claims.

// One link of a trip, and which way it's crossed.
pub data Step { item: Int, is_backward: Bool }

pub spec fn has_cycle<Node: Key + Copy>(links: [(Node, Node)], items: [Int]) -> Bool {
  any steps: List<Step> {
    is_cycle(links, steps) and every step in steps { items.has(step.item) }
  }
}

// A round trip that crosses at least one link, and none twice.
pub spec fn is_cycle<Node: Key + Copy>(links: [(Node, Node)], steps: [Step]) -> Bool {
  steps.size > 0
    and steps.all_distinct(step => step.item)
    and (every step in steps { 0 <= step.item < links.size })
    and (every at in 1..steps.size { leads_to(links, steps[at - 1], steps[at]) })
    and leads_to(links, steps[steps.size - 1], steps[0])
}

// The first step ends at the node where the next one starts.
pub spec fn leads_to<Node: Key + Copy>(links: [(Node, Node)], step: Step, next: Step) -> Bool {
  (from, to) = links.get(step.item) else return false
  (next_from, next_to) = links.get(next.item) else return false
  end = if step.is_backward { from } else { to }
  end == if next.is_backward { next_to } else { next_from }
}
