# Reviews

## 2027-01-06, at 9beb983
I found no wrong answer, and one minor bug of speed.

### What I tried
All of it was from a separate project that imports the package.
- 30,000 random problems of up to 9 items, against a new model that tries every subset. They had every kind of rule, non-matroids, ties, the largest and least Ints, crossing groups and bad required items. The sets, splits, smallest bottlenecks and failures were all as promised.
- 15,390 altered answers. Both checkers agreed with the model on each.
- Rotas of 900 and 9,000 items with limits by day, week and contract, with equal, ranked and random weights, and with the rules swapped. Each took under 1 s with nested quotas, and less than with the custom rule.
- At 500 and 900 items: a chain with a known answer and extreme weights, long cycles, every item required, and deadlines.
- README.md's three programs, which print what it says.

### Bug: deeply nested quotas take a minute where a second would do
Deadlines are nested quotas, since at most d jobs can be due by day d:

```stet
fn on_time(due: [Int]) -> Rule {
  last = due.max() else 0
  Rule.nested_quotas(due.map(day => List.filled_by(last - day + 1, k => day + k)), day => day)
}
```

**Input.** There are 900 jobs, and none is required. Job i weighs `1000 + i * 37 % 1000`, and 1000 more if `i % 3 == 0`. Both rules are `on_time`. Each job is due on day 300, except that it's day 900 under the first rule if `i % 3 == 1`, and under the second if `i % 3 == 2`.

**Expected.** About a second, as README.md gives for ready-made rules at 900 items. `Rule.quotas` allows exactly the same sets, with those two tests as the groups and a quota of 300.

**Seen,** with `stet build`. The sizes and totals are right, but take nearly 40 times as long:

| | `heaviest` (498 items, 945,723) | `fullest` (600 items, 888,000) |
|-|-:|-:|
| `Rule.quotas` | 1.0 s | 1.4 s |
| `Rule.nested_quotas` | 37 s | 54 s |

With `300 - i % 75` in place of day 300, they take 47 and 67 s. A problem that isn't built to force swaps takes about 20 s: draw each job's two days a and b from 1 to 450, and let it weigh `1800 - a - b`, so that urgent jobs are worth more.

It's minor because I only saw it with hundreds of groups for each item, and a custom rule was slower still wherever I compared one.

### For the owner to decide
NOTES.md names these, so they aren't bugs, but each could hurt a user.
- **Crossing groups are refused, even harmless ones.** The ticket sets no such limit. The groups [Ann, Mon], [Ann, Mon, late] and [Ann, late], with every quota 1, just mean "at most one item", but fail with `CrossingGroups`.
- **A negative quota panics.** A planner who passes "contract less shifts already worked" gets no rota for anyone once Ann's is -1. The message is "The value doesn't meet its type's `where` clause", which names no group.
- **A ready-made rule inside a custom one isn't checked for length.** With three weights, one made for two items panics, and one made for four is accepted silently. Planners whose groups cross still have to wrap their rules like that.

The ticket for `fullest` accepted these two, and they still happen:
- A non-matroid can silently lose. With weights of 2, 3 and 2, and a custom rule where item 1 conflicts with the others, `heaviest` gives 3 and `check` confirms it, though 4 is allowed. This is what crossing quotas in a custom rule can do.
- `allows([0, 0])` counts the item twice, under nested quotas too.

## 2027-01-06, second review, at 04436f5
I found no wrong answer, and two bugs that stop a user from releasing a correct program. I didn't retry the first review's findings, and no code has changed since.

### What I tried
All of it was from separate projects that import the package.
- `stet release` of more than a dozen small programs, which found the bugs below. Those that passed had recursive custom rules, custom rules inside custom ones, quota functions that print or can panic, `must only panic explicitly`, or a claim of their own.
- Groups that are variants, records, tuples, lists, Bools and borrowed text, and nodes that are records and borrowed text. Six tasks sharing one rule.
- 2,000 random problems of 15 to 120 items, with every ready-made rule, and custom ones for independent vectors and for jobs that can all be staffed. A new checker in Python confirmed both searches' sets and certificates. Each answer still passed its own checker after a trip through JSON, and reversing the required items changed none.
- 20,000 random lists of groups. Just the 12,235 that cross were refused, and each `CrossingGroups` named two groups that do cross.
- Rotas of 730 to 3,360 items where anyone can work any shift. The searches were always faster with nested quotas than with the custom rule. The checkers were up to 2.5 times slower, though the ticket says "no slower". I don't count that, since they took at most 1.2 ms for 900 items.

### Bug 1: a program can't be released if its custom rule makes a ready-made one
**Input.** Add the package with `stet add`, and make this src/main.stet:

```stet
import my/matroid { Rule }

// One shift each, and two in all.
fn fits(items: [Int], people: [Text]) -> Bool {
  items.size <= 2 and Rule.quotas(people, _ => 1).allows(items)
}

fn main() {
  people: List<Text> = ["Ann", "Ann", "Bo"]
  shifts = Rule.quotas(["early", "late", "early"], _ => 1)
  best = matroid.heaviest([5, 4, 3], Rule.custom(fits(_, people)), shifts)
  Console.print("{best.items} weigh {best.weight}")
}
```

**Expected.** `stet prove` and `stet release` pass. README.md says that "a custom rule can build on a ready-made one", and that proving the package's claims again just takes 15 to 35 seconds. The rule is a matroid and always ends, and the program has no claim of its own.

**Seen.** `stet check` and `stet build` pass, and `stet run` rightly prints `[1, 2] weigh 7`. But `stet prove` fails, even with `--thorough`, and no release is built:

```
It has to prove that the recursion ends. Give `decreases` a number, …
release: FAILED: the claim at deps/my.matroid/checker.stet:105 isn't proved.
```

The message names only the package's files, so nothing points the user to `fits`. `Rule.acyclic` and `Rule.nested_quotas` stop a release too. It passes if the ready-made rule is made in `main` and passed to `fits`, but neither README.md nor NOTES.md says to do that.

### Bug 2: nor can one whose custom rule runs a search, though it could before nested quotas
**Input.** A set of jobs is allowed if each can be given its own person, which is a matroid. The rule finds that out with `heaviest`, on two ready-made rules that are made in `main`.

```stet
import my/matroid { Rule }

fn can_staff(items: [Int], offers: [Int], by_job: Rule, by_person: Rule) -> Bool {
  wanted = offers.map(job => Int(items.has(job)))
  best = matroid.heaviest(wanted, by_job, by_person) catch _ { return false }
  best.items.size == items.size
}

fn main() {
  offers: List<Int> = [0, 1, 1, 2]  // Ann can do jobs 0 and 1, and Bo jobs 1 and 2.
  by_person = Rule.quotas(["Ann", "Ann", "Bo", "Bo"], _ => 1)
  staffed = Rule.custom(can_staff(_, offers, Rule.quotas(offers, _ => 1), by_person))
  best = matroid.heaviest([1, 2, 3], staffed, Rule.quotas([0, 1, 2], _ => 1))
  Console.print("{best.items} weigh {best.weight}")
}
```

**Expected.** `stet release` passes, as it does with the package at 17b94a4, just before the ticket for nested quotas. The program doesn't use those, so upgrading shouldn't break it.

**Seen.** `stet run` rightly prints `[1, 2] weigh 5`. `stet prove` fails, with the same words about recursion, and no release is built:

```
release: FAILED: 2 claims aren't proved (deps/my.matroid/checker.stet:105, deps/my.matroid/rule.stet:128).
```
