// Carries the facts about quotas and forests over to a Rule that's made of them.

part of rule

pub proof fn Rule.ready_made_is_matroid(self, n: Int) {
  claim if not @is_custom() and @is_for(n) { @is_matroid(n) }

  if not @is_custom() and @is_for(n) {
    prove every small: List<Int> {
      every large: List<Int> {
        if @permits(large, n) and is_set(small, n) and (every item in small { large.has(item) }) {
          @permits(small, n)
        }
      }
    } by {
      if @kind is :quotas(quotas) { quotas.can_shrink(small, large) }
      if @kind is :acyclic(forest) { forest.can_shrink(small, large) }
    }

    prove every small: List<Int> {
      every large: List<Int> {
        if @permits(small, n) and @permits(large, n) and small.size < large.size {
          any item in large { @permits(small + [item], n) }
        }
      }
    } by {
      if @kind is :quotas(quotas) { quotas.can_grow(small, large) }
      if @kind is :acyclic(forest) { forest.can_grow(small, large) }
    }
  }
}
