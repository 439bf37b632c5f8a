# matroid
Picks the heaviest set of items that obeys two rules at once, such as cables that form no loop and stay within each supplier's quota. It also returns a certificate that no better set exists, and includes a checker for that. It can also fill the most places, around items that you require. The method is weighted matroid intersection.

Add the package to your project with `stet add DIR my/matroid`, where DIR is this folder.

```stet
import my/matroid { Rule }

fn main() {
  // Item 0 is Ann on the early shift, item 1 is Ann on the late one, and item 2 is Bo on the early.
  weights = [5, 4, 3]
  one_shift_each = Rule.quotas(["Ann", "Ann", "Bo"], _ => 1)
  one_person_each = Rule.quotas(["early", "late", "early"], _ => 1)

  best = matroid.heaviest(weights, one_shift_each, one_person_each)
  Console.print("{best.items} weigh {best.weight}")  // [1, 2] weigh 7

  // This fails if the set or its certificate is wrong.
  matroid.check(weights, one_shift_each, one_person_each, best)
}
```

Items are numbered from 0, by their position in `weights`. demo/main.stet is a longer program, with cables and a custom rule.

| Call | What it does |
|-|-|
| `Rule.quotas(groups, quota)` | Item i is in `groups[i]`. A set may have at most `quota(group)` items from each group. |
| `Rule.nested_quotas(groups, quota)` | The same, but `groups[i]` is a list, and item i counts against every group in it. See below. |
| `Rule.acyclic(links)` | Item i joins the two nodes of `links[i]`. A set may not contain a cycle. Links have no direction. |
| `Rule.custom(allows)` | Your function says whether a set is allowed. |
| `rule.allows(items)` | Tests one set, so that a custom rule can build on a ready-made one. |
| `heaviest(weights, first, second)` | Returns a `Solution`, with its `items` in ascending order, their `weight`, and the certificate. It fails with `NotAMatroid` if it catches a custom rule out. |
| `check(weights, first, second, solution)` | Confirms a solution, whoever made it, or fails with a `Flaw` that says what's wrong. |
| `fullest(weights, first, second, required)` | Returns a `Filling`: the heaviest of the largest sets that have every required item. See below. |
| `check_fullest(weights, first, second, required, answer)` | Confirms a filling, whoever made it, or fails with a `Flaw`. |

A negative quota stops the program, so give 0 for someone who's already over their contract, as in `max(contract - worked, 0)`.

Groups and nodes can be texts, numbers or anything else that can be a Map's key. The searches and checkers fail with `WrongItemCount` if a ready-made rule was made for more or fewer items than there are weights.

A weight can be any Int, and the total is an i128. Of the sets that tie, `heaviest` gives you one with the fewest items, so an item that weighs 0 or less is never chosen. The heaviest set isn't always the largest.

## Several quotas for an item
Use `Rule.nested_quotas` to limit a person twice, such as to one shift a day and two in their contract.

```stet
import my/matroid { Rule }

fn main() {
  weights = [9, 8, 7, 6, 3]
  groups: List<List<Text>> = [
    ["Ann", "Ann Mon"], ["Ann", "Ann Mon"], ["Ann", "Ann Tue"], ["Ann", "Ann Wed"], ["Bo", "Bo Mon"],
  ]
  contracts = Rule.nested_quotas(groups, group => if group is "Ann" | "Bo" { 2 } else { 1 })
  one_person_each = Rule.quotas(["Mon early", "Mon late", "Tue", "Wed", "Mon late"], _ => 1)

  rota = matroid.heaviest(weights, contracts, one_person_each)
  Console.print("{rota.items} weigh {rota.weight}")  // [0, 2, 4] weigh 19
}
```

An item can have any number of groups, in any order. One that's listed twice counts once, and an empty list counts against nothing. A quota of 0 keeps out all of its group's items, and a negative one stops the program.

**The groups have to nest:** if two share an item, one has to have all of the other's items, as Ann has all of Ann's Monday. "Ann Mon" and "Ann lates" would cross, if she could work early or late on Monday, and late on Tuesday. Such quotas usually aren't a matroid, so you could get a set that isn't the best, and a checker would confirm it. Making the rule fails with `CrossingGroups` instead, even where the crossing happens to be harmless, and `groups[item][first]` and `groups[item][second]` are two that cross. Move one of them to your other rule if it nests there, or use a custom rule and do without the promise of the best set.

Two things don't have to nest: the items that a quota of 0 keeps out, and a group whose quota has room for all the rest of its items. So you can close Wednesday for everyone with a quota of 0.

## Filling the most places
To fill as many shifts or connect as many sites as possible, use `fullest`. Of the sets that have your required items and obey both rules, it returns one with the most items, and of those the heaviest. So it may choose items that weigh 0 or less, and you give costs as negative weights.

```stet
import my/matroid { Rule }

fn main() {
  weights = [-5, -3, -4, -2, -6]
  one_day_each = Rule.quotas(["Ann", "Ann", "Bo", "Cy", "Di"], _ => 1)
  one_person_each = Rule.quotas(["Mon", "Tue", "Wed", "Wed", "Thu"], _ => 1)
  agreed = [2]  // Bo has been promised Wednesday, though Cy costs less.

  rota = matroid.fullest(weights, one_day_each, one_person_each, agreed)
  Console.print("{rota.items} cost {-rota.weight}")  // [1, 2, 4] cost 13
  Console.print("held back: {rota.bottleneck}")  // held back: [0, 1]

  matroid.check_fullest(weights, one_day_each, one_person_each, agreed, rota)
}
```

The `items` are in ascending order, and include the required ones. Pass `[]` to require nothing. Both calls fail with a `BadRequirement` that names the first required entry that's unknown or repeated, or else the first rule that the required items break.

### Reading a bottleneck
That rota fills three days of four, and its `bottleneck` says why. It lists the items that the **first** rule is holding back. Here they're Monday and Tuesday, which only Ann can do, and she can only work one day. These three numbers add up to the set's size:

| | Here |
|-|-|
| The required items | 1: Bo on Wednesday |
| The most bottleneck items that the first rule alone lets you add to them | 1: one of Ann's two days |
| The most other items that the second rule alone lets you add to them | 1: Di on Thursday |

No set can beat any of the three, so none is larger. To fill more by easing the first rule, it has to allow more of the bottleneck's items: a second day for Ann would help, and one for Di wouldn't. A bottleneck can have both chosen and unchosen items, but never a required one.

You get the smallest list that adds up, in ascending order. For matroids there's just one, whatever the weights. It's empty if dropping the first rule would allow no larger set. To see what the other rule holds back, swap the two.

### Checking a filling
`first_weights` and `second_weights` show why no set as large is heavier. They add up to your weights. By each rule's part, no set of the same size that has the required items and obeys that rule alone is heavier than the chosen one. Only the differences between a rule's parts matter, so don't read one as a price. They're i128s, since they can be far larger than any weight.

`check_fullest` is greedy, and shares no code with the search. It accepts lists in any order, any tied set, and any bottleneck that adds up. Besides the flaws that `check` finds in a set or its total, it tells these apart:

| What's wrong | `Flaw` |
|-|-|
| A required item is missing | `missing_required(item)` |
| The bottleneck | `wrong_bottleneck` if it doesn't add up, or `wrong_bottleneck_item(item)` for one that's unknown, repeated or required |
| The split | `wrong_split(item)` or `wrong_certificate_size` if it doesn't add up, or `not_best(side)` if a rule allows a heavier set by its part |

## Your own rule
Write a named function that takes the numbers of some items, in any order and with none repeated. Pass it any other data by leaving a `_` for the items.

```stet
fn is_at_most(items: [Int], limit: Int) -> Bool { items.size <= limit }

fn any_three() -> Rule { Rule.custom(is_at_most(_, 3)) }
```

Your function may make ready-made rules and run searches. It's called for every test, so it's faster to make a rule once and pass it in.

A ready-made rule inside yours doesn't get `WrongItemCount`. If it was made for too few items, it stops the program when it comes to one that it doesn't have, saying "a ready-made rule was asked about item {item}, but was made for {item_count} items". `stet run`, a test or a `--dev` build prints those two numbers above the message. Other builds, including a release, print just the words, since Stet leaves values out of their panics. **A rule that was made for too many items can't be noticed there,** and its extra items are ignored.

**The rule has to be a matroid, and the package can't establish that for you.** It means three things:
1. The empty set is allowed.
2. An allowed set is still allowed if you take items out of it.
3. If two sets are allowed and one has more items, the smaller can always take one more item from the larger, and still be allowed.

The third is the one to think about. It says that an early choice can't leave you stuck with fewer items than another choice would have.

| These are matroids | These usually aren't |
|-|-|
| At most k items in all | A budget. With 10 to spend, {5, 5} is allowed, and {9} can't take either 5. |
| Quotas inside quotas, such as for teams and their department. That's `Rule.nested_quotas`. | Quotas on groups that overlap, such as by supplier and by region. Those are two rules. |
| Jobs that take a day each can all meet their deadlines | Pairs that conflict. If B conflicts with A and C, then {A, C} is allowed, and {B} can't take either. |
| Vectors that are linearly independent | "At least k items", or "A only with B", which break the first two conditions. |

If your rule isn't a matroid, `heaviest` either fails with `NotAMatroid`, or returns a set that obeys both rules but **may not be the heaviest, even though `check` confirms it**. So does `fullest`, whose set always has your required items, but may not be the largest either.

## The certificate
In a `Solution`, each item's weight is split in two: `weights[i] == first_weights[i] + second_weights[i]`. By `first_weights`, no set that the first rule allows is heavier than the chosen one, and likewise for the second. A set that obeys both rules can't win on either part, so it can't win on their sum.

Under a single matroid, the best set is easy to find: go from the heaviest item to the lightest, and take each one that adds weight and is still allowed. `check` does that once for each rule, and doesn't use the search's code.

## Speed
For n items, either search makes at most (n + 1)³ rule tests whatever the weights, and usually far fewer. `check` makes at most 2n + 2, and `check_fullest` 3n + 4. These times for `heaviest` are from test/large.stet:

| Problem | 500 items | 900 items |
|-|-:|-:|
| Ready-made rules | 0.02 to 0.2 s | 0.1 to 1 s |
| The same as custom rules, apart from the next row | 0.02 to 1 s | 0.1 to 7 s |
| Custom rules with full groups of hundreds of items, built to force many swaps | 12 s | 120 s |

`fullest` takes about as long, unless its larger set needs many more swaps. In the last row it does, and 500 items take about twice the time.

On the rotas in test/rota.stet, the searches are about 2 to 5 times as fast with `Rule.nested_quotas` as with two quota rules inside a custom one. Testing one set takes about the same time with either, for hundreds of items.

Deadlines are nested quotas too: a job's groups are all the days from its deadline on, and day d's quota is d. In test/deadlines.stet, 900 jobs have up to 675 groups each, and are built to force many swaps. Including making the rules, `heaviest` takes about 1.2 s and `fullest` 1.5 s, where plain quotas take 1.0 and 1.3 s. Testing one set goes through all of its items' groups, so give such a rule straight to the search, and not inside a custom one.

Use a ready-made rule where one fits. A custom rule is slowest when an item could replace any of hundreds of chosen ones, since only tests can find those. Ordinary problems can be like that: with two rules of deadlines like the demo's, 900 random jobs take 4 to 20 s.

## What's proved
The ready-made rules:
- `Rule.quotas` allows a set exactly when none of your groups has more of its items than your quota for that group.
- So does `Rule.nested_quotas`, where an item is in each group that it lists. Making it fails exactly when two groups cross, as described above.
- `Rule.acyclic` allows a set exactly when it has no cycle, which is a round trip along your links that crosses none twice.
- All three are matroids.
- Testing one with any list of numbers can only panic in the check for an item that it wasn't made for.

If both rules are matroids, and fit the number of weights:
- `heaviest` always returns a set, with a true certificate. No set that obeys both rules is heavier, and none that's as heavy has fewer items.
- `check` confirms a solution exactly when the set obeys both rules, the total and the parts add up, and the set is best under each rule alone. No set that obeys both is heavier than one that it confirms.
- If both rules allow your required items, `fullest` always returns a set, with a true bottleneck and split. No set that has those items and obeys both rules is larger, and none as large is heavier. Any other bottleneck that adds up has all of this one's items.
- For such required items, `check_fullest` confirms an answer exactly when the set has them and obeys both rules, the total, the parts and the bottleneck add up, and the set is the best of its size under each rule alone. One that it confirms can't be beaten, on size or then on weight.

Even if a rule isn't a matroid:
- A set that a search returns or a checker confirms obeys both rules, and has every item that you required. For such a rule, the search checks that on every call, and fails with `NotAMatroid` if it doesn't hold.
- That set has no repeated or unknown item, its total is right, and each item's two parts add up to its weight.
- A search lists its items, and any bottleneck, in ascending order. `heaviest` only chooses items of positive weight.
- `heaviest`, `fullest` and `check_fullest` fail with `WrongItemCount` exactly when a ready-made rule is for another number of items. Otherwise the last two fail with `BadRequirement` exactly when you require items that are unknown, repeated or against a rule.
- Both searches and both checkers always end, and never panic or overflow, for any weights, required items and answer.
- A search makes at most (n + 1)³ rule tests, and then runs its checker. `check` makes at most 2n + 2, and `check_fullest` at most 3n + 4.
- A rule test only asks your function about items that have a weight, with none repeated.
- To add one item, a search tries no more swaps than there are possible ones.

proved.stet puts these together in a planner's own data. A plan of cables has no loop, overdraws no supplier and can't be beaten. A rota exceeds no limit, and is only refused if its groups cross.

Where the proofs stop:
- They can't tell whether your own rule is a matroid. Your function may give any answers, but if it panics or never ends, so does the call.
- They don't show that making a ready-made rule ends without a panic. That's only tested, and a negative quota does panic.
- They only see the rule tests that go through the package's own `Rule.ask`. All do today, but nothing proves that.
- They're made for groups and nodes that are Texts or Ints. The code is the same for other types.
- They take Stet's libraries as given, such as its Map, Heap, sort and UnionFind, and don't cover running time or running out of memory.
- They don't promise an answer if you call `allows` yourself with a repeated or unknown item.

A program that has no claims of its own proves none of these again. One that has any proves some of them for its own rules, which takes 15 to 45 seconds the first time.

There's one limit. If your custom rule calls a search or a checker, your own claims can't rely on what those promise, such as that `heaviest` succeeds, since the promise would be defined in terms of itself. The release stops, saying "It has to prove that the recursion ends", or that a proof "can't use" one of the package's claims. Make that claim of yours a `tested claim`. Your other claims are still proved.

## What's only tested
- Which `Flaw` a wrong answer gets, which item or rule a `BadRequirement` names, which groups a `CrossingGroups` names, and the words of each failure. So are the item and the count that a rule gives when it's too short.
- That the order of the required items doesn't change the answer.
- Which rules that aren't matroids are caught out.
- That the limits on rule tests hold for `heaviest`'s search and both checkers when every call of a rule is counted, and not just those through `Rule.ask`.
- That the rule tests are usually far fewer than their limit, which is loose.
- That a program can be released if its custom rule calls the package, by test/release.sh.
- That 500 items are solved, by test/large.stet and test/rota.stet. They print the searches' times, and set no limit on them.
- That deadlines take at most three times as long as plain quotas, by test/deadlines.stet.

As a check on the claims themselves, results are also compared with trying every subset for up to 8 items.
