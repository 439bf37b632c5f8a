// Carries the facts about quotas over to a Rule that's made of them.

part of rule

proof fn quotas_are_a_matroid(rule: Rule, quotas: Quotas) {
  require rule.kind is :quotas(inner) and identical(inner, quotas)
  claim rule.is_matroid(quotas.item_count())

  n = quotas.item_count()
  prove every small: List<Int> {
    every large: List<Int> {
      if rule.permits(large, n) and is_set(small, n) and (every item in small { large.has(item) }) {
        rule.permits(small, n)
      }
    }
  } by {
    quotas.can_shrink(small, large)
  }

  prove every small: List<Int> {
    every large: List<Int> {
      if rule.permits(small, n) and rule.permits(large, n) and small.size < large.size {
        any item in large { rule.permits(small + [item], n) }
      }
    }
  } by {
    quotas.can_grow(small, large)
  }
}
