#!/bin/sh
# Makes each kind of quota rule with a negative quota, which has to stop the program. A test inside
# the package can't expect a panic.

work=$(mktemp -d)
trap 'rm -rf "$work"' EXIT
package=$PWD
cd "$work" && mkdir src && cp "$package/package.stet" . || exit 1

cat > src/main.stet <<'END'
import my/matroid { Rule }

fn main() {
  [kind, word] = Env.args() else panic("expected a kind of rule, and Ann's quota")
  anns_quota = word.to_int() else panic("expected a number")
  _ = match kind {
    "quotas" => Rule.quotas(["Ann", "Bo"], name => if name == "Ann" { anns_quota } else { 2 })
    else => Rule.nested_quotas([["Ann"], ["Bo"]], name => if name == "Ann" { anns_quota } else { 2 })
  }
}
END

{ stet add "$package" my/matroid && stet build --dev -o program; } > log 2>&1 || { cat log; exit 1; }
status=0

for kind in quotas nested; do
  ./program $kind 0 || status=1
  if ./program $kind -1 > log 2>&1 || ! grep -q "doesn't meet its type's .where. clause" log; then
    echo "$kind didn't stop at a quota of -1:"
    cat log
    status=1
  fi
done

exit $status
