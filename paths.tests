import ./heaviest_search { propose }
import ./tests/problems { Road }

const link_count = 120

fn plan_road(has_ties: Bool, is_swapped: Bool) -> i128 {
  // A round has at most n²/2 edges, since each joins a chosen item to a candidate under one of two
  // rules. The sets here have about half of the items, which makes under n³/4 in all.
  tested claim Paths.improve.calls.size <= link_count.power(3) / 4

  weights = List.filled_by(link_count, item => if has_ties { 1 } else { 1_000_000 - item })
  road = Road.new(link_count, starts_at_hub: not has_ties)
  var rules = [road.crews, road.no_loops]
  if is_swapped { rules.reverse() }
  propose(weights, rules[0], rules[1]).weight
}

test "a road of sites is quick to plan, with its rules in either order" {
  expect plan_road(has_ties: true, is_swapped: each(false, true)) == link_count / 2 + 1
}

// No two weights tie here, so the long paths can't be avoided.
test "a road whose links are worth less and less is quick to plan" {
  expect plan_road(has_ties: false, is_swapped: false)
    == plan_road(has_ties: false, is_swapped: true)
}
