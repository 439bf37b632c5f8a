// Why the sets that have no cycle are a matroid.

part of forest

// A set that spans each of another's links joins whatever that one does.
proof fn Forest.joins_more(self, small: [Int], large: [Int], a: Int, b: Int) {
  require every item in small { @spans(large, item) }
  require @joins(small, a, b)
  decreases small.size
  claim @joins(large, a, b)

  if small.last() is some(last) {
    rest = small[..small.size - 1]
    if @joins(rest, a, b) {
      @joins_more(rest, large, a, b)
    } else if @joins(rest, a, @from(last)) {
      @joins_more(rest, large, a, @from(last))
      @joins_more(rest, large, b, @to(last))
    } else {
      @joins_more(rest, large, a, @to(last))
      @joins_more(rest, large, b, @from(last))
    }
  }
}

proof fn Forest.root_is_smallest(self, items: [Int], node: Int) {
  require 0 <= node
  decreases items.size
  claim 0 <= @root(items, node) <= node and @joins(items, node, @root(items, node))

  if items.last() is some(last) {
    rest = items[..items.size - 1]
    @root_is_smallest(rest, node)
    @root_is_smallest(rest, @from(last))
    @root_is_smallest(rest, @to(last))
  }
}

// How many pieces the nodes are in.
spec fn Forest.piece_count(self, items: [Int]) -> Int {
  range_list(0, @node_count).count(node => @root(items, node) == node)
}

proof fn Forest.each_link_joins_two_pieces(self, items: [Int]) {
  require is_set(items, @ends.size), @is_forest(items)
  decreases items.size
  claim @piece_count(items) == @node_count - items.size

  if items.last() is some(last) {
    rest = items[..items.size - 1]
    @each_link_joins_two_pieces(rest)
    @root_is_smallest(rest, @from(last))
    @root_is_smallest(rest, @to(last))
    lost = max(@root(rest, @from(last)), @root(rest, @to(last)))

    count_differs_at(
      range_list(0, @node_count),
      lost,
      node => @root(items, node) == node,
      node => @root(rest, node) == node,
    )
  }
}

pub proof fn Forest.can_shrink(self, small: [Int], large: [Int]) {
  require is_set(small, @item_count()), is_set(large, @item_count()), @is_forest(large)
  require every item in small { large.has(item) }
  claim @is_forest(small)

  if not @is_forest(small) {
    steps = @cycle(small)
    @cycle_is_found(large, steps, @start(steps[0]))
  }
}

// If the smaller forest spanned all of the larger, it would leave no more pieces than that does.
pub proof fn Forest.can_grow(self, small: [Int], large: [Int]) {
  require is_set(small, @item_count()), is_set(large, @item_count())
  require @is_forest(small), @is_forest(large), small.size < large.size
  claim any item in large { not small.has(item) and @is_forest(small + [item]) }

  if large.first_where(item => not @spans(small, item)) is some(item) {
    if small.has(item) { @spans_its_own(small, item) }
  } else {
    prove every node in 0..@node_count {
      if @root(small, node) == node { @root(large, node) == node }
    } by {
      @root_is_smallest(large, node)
      @joins_more(large, small, node, @root(large, node))
    }

    // Each piece that the smaller leaves has a root that the larger leaves too.
    prove @piece_count(small) <= @piece_count(large)
    @each_link_joins_two_pieces(small)
    @each_link_joins_two_pieces(large)
  }
}
