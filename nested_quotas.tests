import ./heaviest_search { propose }
import ./rule { Rule }
import ./tests/problems { on_time }

// Counting a set takes as long as all of its items' lists of groups, which may be hundreds long. A
// search has at most n + 1 rounds, and can afford that once a round for each rule.
fn search_with_few_counts(weights: [Int], first: Rule, second: Rule) {
  tested claim NestedQuotas.allows.calls.size + NestedQuotas.tally.calls.size
    <= 2 * (weights.size + 1)

  _ = propose(weights, first, second)
}

type Day = Int where 0 <= it <= 6

data Job { weight: u8, first_due: Day, second_due: Day }

test "a search counts the chosen set once a round, however many items it tries" (jobs: List<Job>) {
  first = on_time(jobs.map(job => Int(job.first_due)), last_day: 6)
  second = on_time(jobs.map(job => Int(job.second_due)), last_day: 6)
  search_with_few_counts(jobs.map(job => Int(job.weight)), first, second)
}
