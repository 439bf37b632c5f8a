# Notes

## Open questions
- The spec asks for the heaviest set, of any size. A planner who needs every site connected, or every shift filled, wants the heaviest of the *largest* sets. That's taken to be the caller's job, by adding a bonus to every weight.
- The spec doesn't say what happens when a custom rule isn't a matroid. The call fails if it notices, and otherwise returns a set that both rules allow, which may not be the heaviest. A budget is the likely mistake: with 10 to spend on items that cost 9, 5 and 5 and weigh 9, 6 and 6, it returns 9 where 12 is possible, and `check` confirms that.
- The spec says that hundreds of items should suit, but gives no time. Custom rules can take 12 s for 500 items and 2 minutes for 900. Doing much better would take a search that doesn't list every item's blockers, and new proofs for it.
- Should `allows` refuse a list with a repeated item? Today a ready-made rule counts it twice. Checking would slow every custom rule that builds on a ready-made one.

## Rules that must always hold
1. The set that I get obeys both of my rules, even if one of them isn't a matroid.
2. If both rules are matroids, I always get a set, and no set that obeys both is heavier.
3. The certificate's two parts add up to each item's weight, and my set is best under each rule alone for that rule's part.
4. If both rules are matroids, the checker never confirms a set that can be beaten, whoever wrote the certificate.
5. A quota is never exceeded, an acyclic rule never lets a cycle through, and neither refuses anything else.
6. Any integer weights work. Nothing overflows.
7. My rule is tested a polynomial number of times, whatever the weights and even if it isn't a matroid, so hundreds of items are practical.

## Other rules
- The same call always returns the same set. Which of several equally heavy and equally small sets that is may change if the items or the rules are reordered.
- `check` accepts a solution's items in any order, and any heaviest set, even one that `heaviest` wouldn't pick in a tie.
- A negative quota is the caller's mistake and panics, and so may asking a ready-made rule's `allows` about an item that it wasn't made for.
- A ready-made rule inside a custom one doesn't get `WrongItemCount`. If it's for too few items the call may panic, and any extra items are ignored.
