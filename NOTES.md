# Notes

## Rules that must always hold
1. The set that I get obeys both of my rules, and has every item that I required, even if a rule isn't a matroid.
2. If both rules are matroids that allow any items that I required, I always get a set, and no set that has those items and obeys both rules beats it. For `heaviest`, none is heavier. For `fullest`, none is larger, and none as large is heavier.
3. For matroids, my certificate is true. Its two parts add up to each item's weight, and my set is best under each rule alone for that rule's part. For `fullest`, that's among the sets of its size that have my required items, and my bottleneck is the smallest that adds up to that size.
4. If both rules are matroids, neither checker ever confirms a set that can be beaten, whoever wrote the certificate.
5. A quota is never exceeded, however many an item counts against. An acyclic rule never lets a cycle through. A ready-made rule refuses no other set, and is always a matroid.
6. Any integer weights work. Nothing overflows.
7. My rule is tested a polynomial number of times, whatever the weights and even if it isn't a matroid, so hundreds of items are practical. It's only asked about real items, with none repeated.
8. My program can be released, within the limits that README.md gives, even if its custom rule makes a ready-made rule, or runs a search or a checker. "Keeping programs releasable" in rule.stet says what that asks of the code.

## Other rules
- The same call always returns the same set. Which of several tied sets that is may change if the items or the rules are reordered.
- If an answer has several flaws, a checker names the first that it finds. `check` finishes with the first rule before it tries the second, while `check_fullest` asks whether both allow the set before it asks whether the set is best.
- `check_fullest` accepts any bottleneck that adds up, in any order. Its flaws tell apart a missing required item, a wrong split, a bottleneck that doesn't add up, and one with an item that's unknown, repeated or required.
- For matroids, the bottleneck is the same whatever the weights. It can have both chosen and unchosen items, but never a required one.
- `WrongItemCount` comes before any other failure. A `BadRequirement` names the first required entry that's unknown or repeated, or else the first rule that the required items break.
- Under nested quotas, an item can have any number of groups, in any order, and an empty list counts against nothing. A `CrossingGroups` names two that cross as `groups[item][first]` and `groups[item][second]`.
- An empty list of required items is never refused. If a custom rule refuses even the empty set, the fault is that it isn't a matroid.
- A ready-made rule's `allows` goes through the items in order. So it counts a repeated item twice, and if it refuses a set before it comes to an unknown item, it answers and doesn't stop.
