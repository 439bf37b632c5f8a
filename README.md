# matroid
This package picks the best set of items that obeys two rules at once. A network planner can choose cables that form no loop and stay within each supplier's quota. A rota program can give each person one shift and each shift one person. Every answer comes with a certificate that no better set exists, and the package includes checkers for those. The method is weighted matroid intersection, and it suits hundreds of items.

## Which call do you need?
- Use **`heaviest`** if only the total weight matters, as when the weights are profits. It leaves a place empty if that makes the total greater, and never chooses an item that weighs 0 or less. Of the sets that tie, it gives you one with the fewest items.
- Use **`fullest`** if you have to fill as many places as possible, or keep some items that are already agreed. Of the largest sets it gives you the heaviest, so you can give costs as negative weights.

If one shift worth 10 keeps out two that are worth 1 and 2, `heaviest` takes the one, and `fullest` takes the two.

## A first program
Add the package to your project with `stet add DIR my/matroid`, where DIR is this folder. Save this as src/main.stet, and run it with `stet run src/main.stet`.

```stet
import my/matroid { Rule }

fn main() {
  // Item 0 is Ann on the early shift, item 1 is Ann on the late one, and item 2 is Bo on the early.
  weights = [5, 4, 3]
  one_shift_each = Rule.quotas(["Ann", "Ann", "Bo"], _ => 1)
  one_person_each = Rule.quotas(["early", "late", "early"], _ => 1)

  best = matroid.heaviest(weights, one_shift_each, one_person_each)
  Console.print("{best.items} weigh {best.weight}")  // [1, 2] weigh 7

  // This fails if the set or its certificate is wrong.
  matroid.check(weights, one_shift_each, one_person_each, best)
}
```

Items are numbered from 0, by their position in `weights`. A weight can be any Int, and the total is an i128. demo/main.stet is a longer program, with cables and a custom rule.

## Filling the most places
`fullest` also takes a list of the items that you require, which may be empty. It fails with `BadRequirement` if they're unknown, repeated or against a rule.

```stet
import my/matroid { Rule }

fn main() {
  weights = [-5, -3, -4, -2, -6]
  one_day_each = Rule.quotas(["Ann", "Ann", "Bo", "Cy", "Di"], _ => 1)
  one_person_each = Rule.quotas(["Mon", "Tue", "Wed", "Wed", "Thu"], _ => 1)
  agreed = [2]  // Bo has been promised Wednesday, though Cy costs less.

  rota = matroid.fullest(weights, one_day_each, one_person_each, agreed)
  Console.print("{rota.items} cost {-rota.weight}")  // [1, 2, 4] cost 13
  Console.print("held back: {rota.bottleneck}")  // held back: [0, 1]

  matroid.check_fullest(weights, one_day_each, one_person_each, agreed, rota)
}
```

That rota fills three days of four, and its `bottleneck` says why. It lists the items that the **first** rule is holding back. Here they're Monday and Tuesday, which only Ann can do. So a second day for Ann would help, and one for Di wouldn't. The list is empty if dropping the first rule would allow no larger set. To see what the other rule holds back, swap the two.

## Rules
| Rule | What it allows |
|-|-|
| `Rule.quotas(groups, quota)` | Item i is in `groups[i]`. A set may have at most `quota(group)` items from each group. |
| `Rule.nested_quotas(groups, quota)` | Item i counts once against each group in the list `groups[i]`. With `["Ann", "Ann Mon"]`, you can limit both Ann's week and her Monday. |
| `Rule.acyclic(links)` | Item i joins the two nodes of `links[i]`, in either direction. A set may not contain a cycle. |
| `Rule.custom(allows)` | Your function says whether a set is allowed. |

Groups and nodes can be anything that can be a Map's key. The searches and checkers fail with `WrongItemCount` if a ready-made rule was made for more or fewer items than there are weights.

For a custom rule, write a named function that takes the numbers of some items, in any order and with none repeated. Pass it any other data by leaving a `_` for the items.

```stet
fn is_at_most(items: [Int], limit: Int) -> Bool { items.size <= limit }

fn any_three() -> Rule { Rule.custom(is_at_most(_, 3)) }
```

Your function may test a ready-made rule with `rule.allows(items)`, and may even run a search. It's called for every test, so make any rule once and pass it in.

### What a matroid is
**Your own rule has to be a matroid, and the package can't establish that for you.** It means three things:
1. The empty set is allowed.
2. An allowed set is still allowed if you take items out of it.
3. If two sets are allowed and one has more items, the smaller can always take one more item from the larger, and still be allowed.

The third is the one to think about. It says that an early choice can't leave you stuck with fewer items than another choice would have.

| These are matroids | These usually aren't |
|-|-|
| At most k items in all | A budget. With 10 to spend, {5, 5} is allowed, and {9} can't take either 5. |
| Quotas inside quotas, such as for teams and their department. That's `Rule.nested_quotas`. | Quotas on groups that overlap, such as by supplier and by region. Those are two rules. |
| Jobs that take a day each can all meet their deadlines | Pairs that conflict. If B conflicts with A and C, then {A, C} is allowed, and {B} can't take either. |
| Vectors that are linearly independent | "At least k items", or "A only with B", which break the first two conditions. |

## The certificate
An answer splits each item's weight in two, so that `weights[i] == first_weights[i] + second_weights[i]`. By `first_weights`, no set that the first rule allows is heavier than the chosen one, and likewise for the second. A set that obeys both rules can't win on either part, so it can't win on their sum.

For `fullest`, the split compares only sets of the same size that have your required items. Only the differences between its parts matter, so don't read one as a price. Its bottleneck shows that no set is larger, because three numbers that no set can beat add up to its size. They count the required items, the most bottleneck items that the first rule alone lets you add to those, and the most other items that the second does. In the rota above, each is 1.

`check` and `check_fullest` confirm an answer, whoever made it, or fail with a `Flaw` that says what's wrong. They accept any tied set, with its items in any order. They work greedily, from the heaviest item to the lightest, and share no code with the searches apart from the rules.

## Limits
- **A rule that isn't a matroid can get a wrong answer.** A search either fails with `NotAMatroid`, or returns a set that obeys both rules but may not be the best, **even though its checker confirms it**.
- **Nested groups have to nest.** If two share an item, one has to have all of the other's items. "Ann Mon" and "Ann lates" would cross if she could work early or late on Monday, and late on Tuesday. Making the rule then fails with `CrossingGroups`, even if the crossing is harmless, so move one of the two to your other rule if you can. Items that a quota of 0 keeps out don't count, and nor does a group whose quota has room for all the rest of its items.
- **A negative quota stops the program.** Give 0 for someone who's already over their contract, as in `max(contract - worked, 0)`.
- **A ready-made rule inside a custom one isn't checked for length.** If it's too long, its extra items are ignored. If it's too short, it stops the program, saying "a ready-made rule was asked about item {item}, but was made for {item_count} items". A release prints just those words. To see the two numbers, use `stet run`, a test or a `--dev` build.
- **A program that calls a search isn't released under `must not panic` or `must terminate`.** That includes the first example. It is released under `must only panic explicitly`.
- **If your custom rule calls a search or a checker, a claim on a function of yours that calls one too may not be provable.** The release stops, saying "It has to prove that the recursion ends", or that a proof "can't use" one of the package's claims. Make that claim a `tested claim`. Your other claims are still proved.
- **A program with claims of its own takes longer to release,** since it proves some of the package's again. That takes up to about a minute the first time.

## Speed
Use a ready-made rule where one fits. A custom rule is slowest when an item could replace any of hundreds of chosen ones, since only tests can find those. These times for `heaviest` are from the scripts in test/, and `fullest` takes up to about twice as long.

| Problem | 500 items | 900 items |
|-|-:|-:|
| Ready-made rules | 0.02 to 0.2 s | 0.1 to 1.2 s |
| The same as custom rules, apart from the next row | 0.02 to 1 s | 0.1 to 7 s |
| Custom rules with full groups of hundreds of items, built to force many swaps | 12 s | 120 s |

Deadlines are nested quotas: a job's groups are all the days from its deadline on, and day d's quota is d. Give such a rule straight to the search, since it's far slower inside a custom one.

## What's proved
Each ready-made rule is a matroid, and allows exactly the sets that the table of rules says. Making nested quotas fails exactly when two groups cross. Testing a ready-made rule can only panic on an item that it wasn't made for.

If both rules are matroids that fit the number of weights, and allow any items that you require:
- `heaviest` always returns a set with a true certificate. No set that obeys both rules is heavier, and none as heavy has fewer items.
- `fullest` always returns a set with a true certificate and the smallest bottleneck. No set that has your required items and obeys both rules is larger, and none as large is heavier.
- Each checker confirms an answer exactly when its set, total and certificate are right, and a set that it confirms can't be beaten.

Even if a rule isn't a matroid:
- A set that a search returns or a checker confirms obeys both rules and has your required items. For such a rule, the search checks that on every call. The set has no repeated or unknown item, and its total and its parts add up.
- A search lists its items and any bottleneck in ascending order, and `heaviest` only chooses items of positive weight.
- Both searches and `check_fullest` fail with `WrongItemCount` and `BadRequirement` exactly when this page says.
- Both searches and both checkers always end, and never panic or overflow, so long as your own function ends without a panic.
- For n items, a search makes at most (n + 1)³ rule tests, and then runs its checker. `check` makes at most 2n + 2, and `check_fullest` at most 3n + 4. Each test is of real items, with none repeated.

The proofs are made for groups and nodes that are Texts or Ints, and the code is the same for other types. They take Stet's libraries as given, and don't cover running time or memory. They see only the rule tests that go through the package's `Rule.ask`, as all do today.

## What's only tested
- Making a ready-made rule ends without a panic, unless a quota is negative, and asks for each group's quota once.
- A failure names the right flaw, item, rule or groups, in the right words. So does the stop for a rule that's too short.
- `check` refuses a rule that was made for another number of items.
- The order of the required items doesn't change the answer.
- Some rules that aren't matroids are caught out.
- `heaviest`'s search and both checkers keep to their limits when every call of a rule is counted, and the search usually makes far fewer tests.
- A program can be released if its custom rule calls the package.
- Problems of 500 items are solved, and deadlines for 900 jobs take at most three times as long as plain quotas.

As a check on the claims themselves, results are also compared with trying every subset for up to 8 items.

To work on the package, start with AGENTS.md, which says where the code and the tests are, and NOTES.md, which has its rules.
