// Schedules 900 jobs by their deadlines, where a job has hundreds of nested groups, and prints how
// long that took. With making the rules, it has to be within three times what plain quotas take.

import matroid { Rule }
import ../tests/problems { on_time }

const job_count = 900

// A search's number of items, and their total.
type Answer = (Int, i128)

type Search = heaviest | fullest

// A third of the jobs can wait until the last day, and which third depends on `side`. The rest are
// due on day 300, or on one of the `spread` days that end with it.
fn deadlines(side: Int, spread: Int) -> List<Int> {
  List.filled_by(job_count, job => if job % 3 == side { job_count } else { 300 - job % spread })
}

fn nested(side: Int, spread: Int) -> Rule { on_time(deadlines(side, spread), last_day: job_count) }

// With a spread of 1, this allows the same sets as `nested`.
fn plain(side: Int) -> Rule { Rule.quotas(deadlines(side, spread: 1), _ => 300) }

fn solve(search: Search, first: Rule, second: Rule) -> Answer {
  weights = List.filled_by(job_count, job => 1000 + job * 37 % 1000 + 1000 * Int(job % 3 == 0))
  match search {
    :heaviest => {
      solution = matroid.heaviest(weights, first, second)
      (solution.items.size, solution.weight)
    }
    :fullest => {
      answer = matroid.fullest(weights, first, second, [])
      (answer.items.size, answer.weight)
    }
  }
}

// A busy machine can slow either run, so it's only too slow if it is three times in a row.
fn compare(search: Search, spread: Int, expected: Answer) {
  name = "{search.name}, with {spread + 1} deadlines"
  for _ in 0..3 {
    start = Clock.monotonic()
    _ = solve(search, plain(1), plain(2))
    middle = Clock.monotonic()
    answer = solve(search, nested(1, spread), nested(2, spread))
    (plain_time, nested_time) = (middle - start, Clock.monotonic() - middle)

    Console.print("{name}: {nested_time.ms()} ms, and {plain_time.ms()} ms with plain quotas")
    if answer != expected { panic("{name}: got {answer}, and not {expected}") }
    if nested_time <= plain_time * 3 { return }
  }

  panic("{name}: nested quotas are too slow")
}

fn main() {
  compare(:heaviest, spread: 1, expected: (498, 945_723))
  compare(:fullest, spread: 1, expected: (600, 888_000))
  compare(:heaviest, spread: 75, expected: (498, 945_723))
  compare(:fullest, spread: 75, expected: (598, 889_758))
}
