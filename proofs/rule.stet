// Applies a matroid's conditions, and carries the facts about each kind of ready-made rule over to
// the Rule that holds it.

part of rule

pub proof fn Rule.shrink(self, n: Size, small: [Int], large: [Int]) {
  require @can_shrink(n), @permits(large, n), is_set(small, n), is_subset(small, large)
  claim @permits(small, n)

  // The condition is only about lists that code could hold.
  pigeonhole(small, item => item, large)
}

pub proof fn Rule.grow(self, n: Size, small: [Int], large: [Int]) {
  require @can_grow(n), @permits(small, n), @permits(large, n), small.size < large.size
  claim any item in large { @permits(small + [item], n) }
}

// An item of the larger set that the smaller can take.
pub spec fn Rule.addable(self, n: Size, small: [Int], large: [Int]) -> Int {
  opaque

  require @can_grow(n), @permits(small, n), @permits(large, n), small.size < large.size
  claim large.has(result) and not small.has(result) and @permits(small + [result], n)

  proof @grow(n, small, large)

  large.first_where(item => @permits(small + [item], n)) else 0
}

// The prover applies this lemma and the next wherever a ready-made rule has been made.
pub proof fn Rule.ready_made_permits_the_same(self, items: [Int], n: Size) {
  about @is_ready_made_for(n), @permits(items, n)
  claim if @is_ready_made_for(n) { @permits(items, n) == @ready_made_permits(items, n) }
}

pub proof fn Rule.ready_made_is_matroid(self, n: Size) {
  about @is_ready_made_for(n)
  claim if @is_ready_made_for(n) { @is_matroid(n) }

  if @is_ready_made_for(n) {
    prove every small: List<Int> {
      every large: List<Int> {
        if @permits(large, n) and is_set(small, n) and (every item in small { large.has(item) }) {
          @permits(small, n)
        }
      }
    } by {
      if @kind is :quotas(quotas) { quotas.can_shrink(small, large) }
      if @kind is :nested(quotas) { quotas.can_shrink(small, large) }
      if @kind is :acyclic(forest) { forest.can_shrink(small, large) }
    }

    prove every small: List<Int> {
      every large: List<Int> {
        if @permits(small, n) and @permits(large, n) and small.size < large.size {
          any item in large { @permits(small + [item], n) }
        }
      }
    } by {
      if @kind is :quotas(quotas) { quotas.can_grow(small, large) }
      if @kind is :nested(quotas) { quotas.can_grow(small, large) }
      if @kind is :acyclic(forest) { forest.can_grow(small, large) }
    }
  }
}

proof fn Rule.circuit_carries_over(self, chosen: [Int], blockers: [Int], item: Int, n: Size) {
  require not @is_custom(), @is_for(n), @permits(chosen, n), not @permits(chosen + [item], n)
  require is_set(chosen + [item], n), is_set(blockers, n), is_subset(blockers, chosen)
  require if @kind is :quotas(quotas) and quotas.are_met_by(chosen) {
    quotas.are_met_by(chosen + [item]) or quotas.is_circuit(blockers, item)
  }

  require if @kind is :nested(quotas) and quotas.are_met_by(chosen) {
    quotas.are_met_by(chosen + [item]) or quotas.is_circuit(blockers, item)
  }

  require if @kind is :acyclic(forest) and forest.is_forest(chosen) {
    forest.is_forest(chosen + [item]) or forest.is_circuit(blockers, item)
  }

  claim @is_circuit(blockers, item, n)

  prove not chosen.has(item)

  pigeonhole_in_range(chosen + [item], each => each, 0, n)
  pigeonhole_in_range(blockers + [item], each => each, 0, n)
}
