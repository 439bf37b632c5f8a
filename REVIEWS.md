# Reviews

## 2027-01-06, at 9beb983
I found no wrong answer, and one minor bug of speed.

### What I tried
All of it was from a separate project that imports the package.
- 30,000 random problems of up to 9 items, against a new model that tries every subset. They had every kind of rule, non-matroids, ties, the largest and least Ints, crossing groups and bad required items. The sets, splits, smallest bottlenecks and failures were all as promised.
- 15,390 altered answers. Both checkers agreed with the model on each.
- Rotas of 900 and 9,000 items with limits by day, week and contract, with equal, ranked and random weights, and with the rules swapped. Each took under 1 s with nested quotas, and less than with the custom rule.
- At 500 and 900 items: a chain with a known answer and extreme weights, long cycles, every item required, and deadlines.
- README.md's three programs, which print what it says.

### Bug: deeply nested quotas take a minute where a second would do
Deadlines are nested quotas, since at most d jobs can be due by day d:

```stet
fn on_time(due: [Int]) -> Rule {
  last = due.max() else 0
  Rule.nested_quotas(due.map(day => List.filled_by(last - day + 1, k => day + k)), day => day)
}
```

**Input.** There are 900 jobs, and none is required. Job i weighs `1000 + i * 37 % 1000`, and 1000 more if `i % 3 == 0`. Both rules are `on_time`. Each job is due on day 300, except that it's day 900 under the first rule if `i % 3 == 1`, and under the second if `i % 3 == 2`.

**Expected.** About a second, as README.md gives for ready-made rules at 900 items. `Rule.quotas` allows exactly the same sets, with those two tests as the groups and a quota of 300.

**Seen,** with `stet build`. The sizes and totals are right, but take nearly 40 times as long:

| | `heaviest` (498 items, 945,723) | `fullest` (600 items, 888,000) |
|-|-:|-:|
| `Rule.quotas` | 1.0 s | 1.4 s |
| `Rule.nested_quotas` | 37 s | 54 s |

With `300 - i % 75` in place of day 300, they take 47 and 67 s. A problem that isn't built to force swaps takes about 20 s: draw each job's two days a and b from 1 to 450, and let it weigh `1800 - a - b`, so that urgent jobs are worth more.

It's minor because I only saw it with hundreds of groups for each item, and a custom rule was slower still wherever I compared one.

### For the owner to decide
NOTES.md names these, so they aren't bugs, but each could hurt a user.
- **Crossing groups are refused, even harmless ones.** The ticket sets no such limit. The groups [Ann, Mon], [Ann, Mon, late] and [Ann, late], with every quota 1, just mean "at most one item", but fail with `CrossingGroups`.
- **A negative quota panics.** A planner who passes "contract less shifts already worked" gets no rota for anyone once Ann's is -1. The message is "The value doesn't meet its type's `where` clause", which names no group.
- **A ready-made rule inside a custom one isn't checked for length.** With three weights, one made for two items panics, and one made for four is accepted silently. Planners whose groups cross still have to wrap their rules like that.

The ticket for `fullest` accepted these two, and they still happen:
- A non-matroid can silently lose. With weights of 2, 3 and 2, and a custom rule where item 1 conflicts with the others, `heaviest` gives 3 and `check` confirms it, though 4 is allowed. This is what crossing quotas in a custom rule can do.
- `allows([0, 0])` counts the item twice, under nested quotas too.
