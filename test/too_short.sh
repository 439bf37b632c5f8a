#!/bin/sh
# Asks each ready-made rule about an item that it wasn't made for. The program has to stop, and say
# which item that was and how many the rule has. A test inside the package can't see those numbers.

work=$(mktemp -d)
trap 'rm -rf "$work"' EXIT
package=$PWD
cd "$work" && mkdir src && cp "$package/package.stet" . || exit 1

cat > src/main.stet <<'END'
import my/matroid { Rule }

fn fits(items: [Int], one_each: Rule) -> Bool { items.size <= 2 and one_each.allows(items) }

fn main() {
  [kind, asked] = Env.args() else panic("expected a kind of rule, and an item or the word search")
  rule = match kind {
    "quotas" => Rule.quotas(["Ann", "Ann"], _ => 1)
    "nested" => Rule.nested_quotas([["Ann"], ["Ann"]], _ => 1)
    else => Rule.acyclic([("A", "B"), ("B", "C")])
  }

  if asked.to_int() is some(item) {
    Console.print("{rule.allows([item])}")
  } else {
    shifts = Rule.quotas(["early", "late", "early"], _ => 1)
    Console.print("{matroid.heaviest([5, 4, 3], Rule.custom(fits(_, rule)), shifts).items}")
  }
}
END

{ stet add "$package" my/matroid && stet build --dev -o program; } > log 2>&1 || { cat log; exit 1; }
status=0

# Takes the program's two arguments, and the item that it should name.
expect_stop() {
  if ./program "$1" "$2" > log 2>&1 \
    || ! grep -q "was asked about item {item}, but was made for {item_count} items" log \
    || ! grep -qx "item = $3" log \
    || ! grep -qx "item_count = 2" log; then
    echo "$1 $2 didn't stop and name item $3 of 2:"
    cat log
    status=1
  fi
}

for kind in quotas nested acyclic; do
  expect_stop $kind search 2
  for item in 2 7 -1; do expect_stop $kind $item $item; done
done

exit $status
