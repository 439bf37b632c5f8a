// Rules that both the tests and the scripts in test/ use. A script can't import a .tests file, so
// they aren't in helpers.tests.

import matroid { Rule }

// `Rule.custom(obeys(_, rule))` allows the same sets as the rule, but a search has to test it.
// Don't make that rule here, since proved.stet's claims cover each function that a module stores.
pub fn obeys(items: [Int], rule: Rule) -> Bool { rule.allows(items) }

// Job i is due on day `due[i]`, and at most d jobs can be due by day d.
pub fn on_time(due: [Int], last_day: Int) -> Rule {
  Rule.nested_quotas(due.map(day => List.filled_by(last_day - day + 1, k => day + k)), day => day)
}

// Each site along a road can be linked to the next or to a hub, and each crew can lay one of two
// links. So cycles are long, and the best paths run against the order of the items.
pub data Road { crews: Rule, no_loops: Rule }

// The hub is a site of its own, unless it's the road's start.
pub fn Road.new(link_count: Size, starts_at_hub: Bool = false) -> Road {
  links = List.filled_by(link_count, item => {
    site = item / 2
    if item % 2 == 0 {
      (site, site + 1)
    } else if starts_at_hub {
      (0, site + 1)
    } else {
      (site, link_count)
    }
  })

  crews = List.filled_by(link_count, item => (item + 1) / 2)
  Road { crews: Rule.quotas(crews, _ => 1), no_loops: Rule.acyclic(links) }
}
