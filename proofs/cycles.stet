// Why joining the ends of each link in turn finds just the sets that have a cycle.

part of forest

proof fn Forest.spans_its_own(self, items: [Int], item: Int) {
  require items.has(item)
  decreases items.size
  claim @spans(items, item)

  if items[items.size - 1] != item { @spans_its_own(items[..items.size - 1], item) }
}

spec fn Forest.start(self, step: Step) -> Int {
  if step.is_backward { @to(step.item) } else { @from(step.item) }
}

spec fn Forest.end(self, step: Step) -> Int {
  if step.is_backward { @from(step.item) } else { @to(step.item) }
}

spec fn Forest.is_trip(self, steps: [Step], a: Int, b: Int) -> Bool {
  if steps.size == 0 { return a == b }
  @start(steps[0]) == a
    and @end(steps[steps.size - 1]) == b
    and every at in 1..steps.size { @end(steps[at - 1]) == @start(steps[at]) }
}

proof fn Forest.trip_joins(self, items: [Int], steps: [Step], a: Int, b: Int) {
  require @is_trip(steps, a, b), every step in steps { items.has(step.item) }
  decreases steps.size
  claim @joins(items, a, b)

  if steps.last() is some(last) {
    @trip_joins(items, steps[..steps.size - 1], a, @start(last))
    @spans_its_own(items, last.item)
  }
}

// The link of a cycle that's added last has ends that the others have already joined.
proof fn Forest.cycle_is_found(self, items: [Int], steps: [Step], node: Int) {
  require steps.size > 0, steps.all_distinct(step => step.item), @is_trip(steps, node, node)
  require every step in steps { items.has(step.item) }
  decreases items.size
  claim not @is_forest(items)

  last = items[items.size - 1]
  rest = items[..items.size - 1]
  if steps.find_where(step => step.item == last) is some(at) {
    @trip_joins(rest, steps[..at], node, @start(steps[at]))
    @trip_joins(rest, steps[at + 1..], @end(steps[at]), node)
  } else {
    @cycle_is_found(rest, steps, node)
  }
}

// A trip along some of these links, which crosses none twice.
spec fn Forest.is_trail(self, items: [Int], steps: [Step], a: Int, b: Int) -> Bool {
  @is_trip(steps, a, b)
    and steps.all_distinct(step => step.item)
    and every step in steps { items.has(step.item) }
}

spec fn Forest.trail(self, items: [Int], a: Int, b: Int) -> List<Step> {
  opaque

  require is_set(items, @ends.size), @joins(items, a, b)
  decreases items.size
  claim @is_trail(items, result, a, b)

  last = items.last() else return []
  rest = items[..items.size - 1]
  if @joins(rest, a, b) { return @trail(rest, a, b) }
  step = Step { item: last, is_backward: not @joins(rest, a, @from(last)) }
  before = @trail(rest, a, @start(step))
  after = @trail(rest, @end(step), b)
  @trails_join(items, before, step, after, a, b)
  before + [step] + after
}

proof fn Forest.trail_stays_joined(self, items: [Int], steps: [Step], a: Int, b: Int) {
  require @is_trail(items, steps, a, b)
  claim every step in steps { @joins(items, a, @from(step.item)) }

  prove every at, step in steps { @joins(items, a, @from(step.item)) } by {
    @trip_joins(items, steps[..at], a, @start(step))
    @spans_its_own(items, step.item)
  }
}

// The two trails share no link, since nothing joined them before this step.
proof fn Forest.trails_join(
  self,
  items: [Int],
  before: [Step],
  step: Step,
  after: [Step],
  a: Int,
  b: Int,
) {
  require is_set(items, @ends.size), items.size > 0, step.item == items[items.size - 1]
  require @is_trail(items[..items.size - 1], before, a, @start(step))
  require @is_trail(items[..items.size - 1], after, @end(step), b)
  require not @joins(items[..items.size - 1], a, @end(step))
  claim @is_trail(items, before + [step] + after, a, b)

  rest = items[..items.size - 1]
  @trail_stays_joined(rest, before, a, @start(step))
  @trail_stays_joined(rest, after, @end(step), b)
}

spec fn Forest.cycle(self, items: [Int]) -> List<Step> {
  opaque

  require is_set(items, @ends.size), not @is_forest(items)
  decreases items.size
  claim result.size > 0 and @is_trail(items, result, @start(result[0]), @start(result[0]))

  last = items[items.size - 1]
  rest = items[..items.size - 1]
  if not @is_forest(rest) { return @cycle(rest) }
  prove not rest.has(last)
  @trail(rest, @to(last), @from(last)) + [Step { item: last, is_backward: false }]
}

proof fn Forest.round_trip_is_cycle(self, items: [Int], steps: [Step], node: Int) {
  require is_set(items, @ends.size), steps.size > 0, @is_trail(items, steps, node, node)
  claim has_cycle(@ends, items)

  pigeonhole_in_range(steps, step => step.item, 0, @ends.size)
}

proof fn Forest.is_forest_just_if_acyclic(self, items: [Int]) {
  require is_set(items, @ends.size)
  claim @is_forest(items) == not has_cycle(@ends, items)

  if @is_forest(items) {
    prove every steps: List<Step> {
      not (is_cycle(@ends, steps) and every step in steps { items.has(step.item) })
    } by {
      @cycle_is_found(items, steps, @start(steps[0]))
    }
  } else {
    steps = @cycle(items)
    @round_trip_is_cycle(items, steps, @start(steps[0]))
  }
}

// Two ends have the same number just if they're the same node.
spec fn Forest.stands_for<Node: Key + Copy>(self, links: [(Node, Node)]) -> Bool {
  @ends.size == links.size and every a in 0..links.size {
    every b in 0..links.size {
      (@ends[a].0 == @ends[b].0) == (links[a].0 == links[b].0)
        and (@ends[a].0 == @ends[b].1) == (links[a].0 == links[b].1)
        and (@ends[a].1 == @ends[b].0) == (links[a].1 == links[b].0)
        and (@ends[a].1 == @ends[b].1) == (links[a].1 == links[b].1)
    }
  }
}

proof fn Forest.has_the_same_cycles<Node: Key + Copy>(self, links: [(Node, Node)], items: [Int]) {
  require @stands_for(links)
  claim has_cycle(@ends, items) == has_cycle(links, items)
}
