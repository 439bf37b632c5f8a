# Notes

## Open questions
- Is it enough that a rule that's too short gives its two numbers only under `stet run`, in tests and in `--dev` builds? A release prints the message with `{item}` and `{item_count}` as written, because Stet leaves values out of its panics. Logging them would need a port, which a custom rule can't use, and a failure would change what `allows` returns for every caller.

## Rules that must always hold
1. The set that I get obeys both of my rules, and has every item that I required, even if a rule isn't a matroid.
2. If both rules are matroids, `heaviest` always gives me a set, and no set that obeys both is heavier.
3. If both rules are matroids that allow my required items, `fullest` always gives me a set. No set that has those items and obeys both is larger, and none as large is heavier.
4. The certificate's two parts add up to each item's weight, and my set is best under each rule alone for that rule's part. For `fullest`, that's among the sets of its size that have my required items.
5. For matroids, my bottleneck adds up to my set's size, and is the smallest that does.
6. If both rules are matroids, neither checker ever confirms a set that can be beaten, whoever wrote the certificate.
7. A quota is never exceeded, however many an item counts against. An acyclic rule never lets a cycle through. A ready-made rule refuses no other set, and is always a matroid.
8. Any integer weights work. Nothing overflows.
9. My rule is tested a polynomial number of times, whatever the weights and even if it isn't a matroid, so hundreds of items are practical. It's only asked about real items, with none repeated.
10. My program can be released even if its custom rule makes a ready-made rule, or runs a search or a checker. README.md gives the one limit, on my own claims. So no `pub` function has a `proved require`, and no `proved require` or claim of making a rule leads to what a custom rule answers.

## Other rules
- The same call always returns the same set. Which of several tied sets that is may change if the items or the rules are reordered, but not if the required items are.
- `check` accepts a solution's items in any order, and any heaviest set, even one that `heaviest` wouldn't pick in a tie.
- An empty list of required items is never refused. If a custom rule refuses even the empty set, the fault is that it isn't a matroid.
- A ready-made rule's `allows` goes through the items in order, so if it refuses a set before it comes to an unknown item, it answers and doesn't stop. Asking it about a repeated item is the caller's mistake, and the item counts twice.
