// A rule says which sets of items are allowed. Items are numbered from 0, and a set is a list of
// those numbers, in any order and with none repeated.

import ./quotas { Quota, Quotas }

pub type Rule { kind: Kind }

type Kind = quotas(Quotas)

// Item i belongs to `groups[i]`, and a set may have at most `quota(group)` items from each group.
// `quota` is called once for each group.
pub fn Rule.quotas<Group: Key + Copy>(groups: [Group], quota: fn(Group) -> Quota) -> Rule {
  Rule { kind: :quotas(Quotas.new(groups, quota)) }
}

// Says whether a set obeys the rule. Its items have to be ones that the rule was made for.
pub fn Rule.allows(self, items: [Int]) -> Bool {
  match @kind {
    :quotas(quotas) => quotas.allows(items)
  }
}
