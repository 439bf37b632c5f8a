// Picks the heaviest set of items that obeys two rules at once, by weighted matroid intersection.

pub module

import ./quotas
import ./rule

pub type Rule = rule.Rule
pub type Quota = quotas.Quota
