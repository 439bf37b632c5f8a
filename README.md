# matroid
Picks the heaviest set of items that obeys two rules at once, such as cables that form no loop and stay within each supplier's quota. It also returns a certificate that no better set exists, and includes a checker for that. The method is weighted matroid intersection.

Add the package to your project with `stet add DIR my/matroid`, where DIR is this folder.

```stet
import my/matroid { Rule }

fn main() {
  // Item 0 is Ann on the early shift, item 1 is Ann on the late one, and item 2 is Bo on the early.
  weights = [5, 4, 3]
  one_shift_each = Rule.quotas(["Ann", "Ann", "Bo"], _ => 1)
  one_person_each = Rule.quotas(["early", "late", "early"], _ => 1)

  best = matroid.heaviest(weights, one_shift_each, one_person_each)
  Console.print("{best.items} weigh {best.weight}")  // [1, 2] weigh 7

  // This fails if the set or its certificate is wrong.
  matroid.check(weights, one_shift_each, one_person_each, best)
}
```

Items are numbered from 0, by their position in `weights`. demo/main.stet is a longer program, with cables and a custom rule.

| Call | What it does |
|-|-|
| `Rule.quotas(groups, quota)` | Item i is in `groups[i]`. A set may have at most `quota(group)` items from each group. |
| `Rule.acyclic(links)` | Item i joins the two nodes of `links[i]`. A set may not contain a cycle. Links have no direction. |
| `Rule.custom(allows)` | Your function says whether a set is allowed. |
| `rule.allows(items)` | Tests one set, so that a custom rule can build on a ready-made one. |
| `heaviest(weights, first, second)` | Returns a `Solution`, with its `items` in ascending order, their `weight`, and the certificate. It fails with `NotAMatroid` if it catches a custom rule out. |
| `check(weights, first, second, solution)` | Confirms a solution, whoever made it, or fails with a `Flaw` that says what's wrong. |

Groups and nodes can be texts, numbers or anything else that can be a Map's key. `heaviest` and `check` fail with `WrongItemCount` if a ready-made rule was made for more or fewer items than there are weights.

A weight can be any Int, and the total is an i128. Of the sets that tie, you get one with the fewest items, so an item that weighs 0 or less is never chosen. The heaviest set isn't always the largest. To fill as many shifts or connect as many sites as possible, add the same bonus to every weight, and make it larger than the sum of the weights' absolute values. To find the cheapest such set, use the bonus less each item's cost.

## Your own rule
Write a named function that takes the numbers of some items, in any order and with none repeated. Pass it any other data by leaving a `_` for the items.

```stet
fn is_at_most(items: [Int], limit: Int) -> Bool { items.size <= limit }

fn any_three() -> Rule { Rule.custom(is_at_most(_, 3)) }
```

**The rule has to be a matroid, and the package can't establish that for you.** It means three things:
1. The empty set is allowed.
2. An allowed set is still allowed if you take items out of it.
3. If two sets are allowed and one has more items, the smaller can always take one more item from the larger, and still be allowed.

The third is the one to think about. It says that an early choice can't leave you stuck with fewer items than another choice would have.

| These are matroids | These usually aren't |
|-|-|
| At most k items in all | A budget. With 10 to spend, {5, 5} is allowed, and {9} can't take either 5. |
| Quotas inside quotas, such as for teams and their department | Quotas on groups that overlap, such as by supplier and by region. Those are two rules. |
| Jobs that take a day each can all meet their deadlines | Pairs that conflict. If B conflicts with A and C, then {A, C} is allowed, and {B} can't take either. |
| Vectors that are linearly independent | "At least k items", or "A only with B", which break the first two conditions. |

If your rule isn't a matroid, `heaviest` either fails with `NotAMatroid`, or returns a set that obeys both rules but **may not be the heaviest, even though `check` confirms it**.

## The certificate
Each item's weight is split in two: `weights[i] == first_weights[i] + second_weights[i]`. By `first_weights`, no set that the first rule allows is heavier than the chosen one, and likewise for the second. A set that obeys both rules can't win on either part, so it can't win on their sum.

Under a single matroid, the best set is easy to find: go from the heaviest item to the lightest, and take each one that adds weight and is still allowed. `check` does that once for each rule, and doesn't use the search's code.

## Speed
For n items, the search makes at most (n + 1)³ rule tests whatever the weights, and usually far fewer. The checker makes at most 2n + 2. These times are from test/large.stet:

| Problem | 500 items | 900 items |
|-|-:|-:|
| Ready-made rules | 0.02 to 0.2 s | 0.1 to 1 s |
| The same as custom rules, apart from the next row | 0.02 to 1 s | 0.1 to 7 s |
| Custom rules with full groups of hundreds of items, built to force many swaps | 12 s | 120 s |

Use a ready-made rule where one fits. A custom rule is slowest when an item could replace any of hundreds of chosen ones, since only tests can find those. Ordinary problems can be like that: with two rules of deadlines like the demo's, 900 random jobs take 4 to 20 s.

## What's proved
The ready-made rules:
- `Rule.quotas` allows a set exactly when none of your groups has more of its items than your quota for that group.
- `Rule.acyclic` allows a set exactly when it has no cycle, which is a round trip along your links that crosses none twice.
- Both are matroids.

If both rules are matroids, and fit the number of weights:
- `heaviest` always returns a set, with a true certificate. No set that obeys both rules is heavier, and none that's as heavy has fewer items.
- `check` confirms a solution exactly when the set obeys both rules, the total and the parts add up, and the set is best under each rule alone. No set that obeys both is heavier than one that it confirms.

Whatever the rules answer:
- A set that `check` confirms obeys both rules, has no repeated or unknown item, and has the right total and parts that add up. So does one that `heaviest` returns, whose items are also in ascending order and have positive weights. For a rule that isn't a matroid, that the set obeys it is checked on every call, and the call fails with `NotAMatroid` if it doesn't.
- `heaviest` fails with `WrongItemCount` exactly when a ready-made rule is for another number of items.
- `heaviest` and `check` always end, and never panic or overflow, for any weights and any solution.
- The search makes at most (n + 1)³ rule tests, and the checker at most 2n + 2. `heaviest` runs both.
- Your function is only asked about items that have a weight, with none repeated.
- Each round of the search, which adds one item, tries each possible swap at most once.

proved.stet puts these together for choosing cables, in terms of just the cables and their suppliers.

Where the proofs stop:
- They can't tell whether your own rule is a matroid, and they take it that your function returns. If it panics or never ends, so does the call. Any table of allowed sets stands in for it.
- They're made for groups and nodes that are Texts or Ints. The code is the same for other types.
- They take Stet's libraries as given, such as its Map, Heap, sort and UnionFind, and don't cover running out of memory.
- They say nothing about calling `allows` yourself with a repeated or unknown item.

A program that imports the package proves some of these again for its own rules, which takes about 15 seconds the first time.

## What's only tested
- Which `Flaw` a wrong solution gets, and the words of each failure.
- Which rules that aren't matroids are caught out.
- That every rule test goes through `Rule.ask`, which is where the proofs count them and look at their items.
- That the rule tests are usually far fewer than their limit, which is loose.
- That 500 items are solved, by test/large.stet. It prints the times above, and sets no limit on them.

As a check on the claims themselves, results are also compared with trying every subset for up to 8 items.
