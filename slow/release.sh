#!/bin/sh
# Releases a program whose custom rule calls `heaviest`, and which has a claim on a function that
# calls `fullest`. That proves much of the package again, so it's too slow for test/release.sh.

work=$(mktemp -d)
trap 'rm -rf "$work"' EXIT
package=$PWD
cd "$work" && mkdir src && cp "$package/package.stet" . || exit 1

cat > src/main.stet <<'END'
import my/matroid { Rule }

// At most as many items as there are different weights.
fn fits(items: [Int], weights: [Int]) -> Bool {
  one_each = Rule.quotas(weights, _ => 1)
  best = matroid.heaviest(weights, one_each, one_each) catch _ { return false }
  items.size <= best.items.size
}

fn places_filled(weights: [Int]) -> Int {
  claim result >= 0

  rule = Rule.custom(fits(_, weights))
  answer = matroid.fullest(weights, rule, rule, []) catch _ { return 0 }
  answer.items.size
}

fn main() { Console.print("{places_filled([5, 5, 3])}") }
END

{ stet add "$package" my/matroid && stet release; } > log 2>&1 || { cat log; exit 1; }
[ "$(out/main)" = 2 ] || { echo "it printed '$(out/main)', and not 2"; exit 1; }
