#!/bin/sh
# Releases programs that import the package, each in a project of its own, and runs them. A release
# can stop on the package's claims, which no test inside the package would see.

package=$PWD
work=$(mktemp -d)
trap 'rm -rf "$work"' EXIT
status=0

# Takes a name and what the program should print. The program is on standard input.
expect_release() {
  mkdir -p "$work/$1/src"
  cd "$work/$1" || exit 1
  cat > src/main.stet
  cp "$package/package.stet" .
  if ! { stet add "$package" my/matroid && stet release; } > log 2>&1; then
    echo "$1 wasn't released:"
    cat log
    status=1
  elif [ "$(out/main)" != "$2" ]; then
    echo "$1 printed '$(out/main)', and not '$2'"
    status=1
  fi
}

# Ann can do jobs 0 and 1, and Bo jobs 1 and 2.
expect_release heaviest_in_a_rule "[1, 2] weigh 5" <<'END'
import my/matroid { Rule }

fn can_staff(items: [Int], offers: [Int], by_job: Rule, by_person: Rule) -> Bool {
  wanted = offers.map(job => Int(items.has(job)))
  best = matroid.heaviest(wanted, by_job, by_person) catch _ { return false }
  best.items.size == items.size
}

fn main() {
  offers: List<Int> = [0, 1, 1, 2]
  by_person = Rule.quotas(["Ann", "Ann", "Bo", "Bo"], _ => 1)
  staffed = Rule.custom(can_staff(_, offers, Rule.quotas(offers, _ => 1), by_person))
  best = matroid.heaviest([1, 2, 3], staffed, Rule.quotas([0, 1, 2], _ => 1))
  Console.print("{best.items} weigh {best.weight}")
}
END

expect_release fullest_in_a_rule "[0, 2] weigh 4" <<'END'
import my/matroid { Rule }

fn can_staff(items: [Int], offers: [Int], by_job: Rule, by_person: Rule) -> Bool {
  wanted = offers.map(job => Int(items.has(job)))
  best = matroid.fullest(wanted, by_job, by_person, []) catch _ { return false }
  best.weight == items.size
}

fn main() {
  offers: List<Int> = [0, 1, 1, 2]
  by_person = Rule.quotas(["Ann", "Ann", "Bo", "Bo"], _ => 1)
  staffed = Rule.custom(can_staff(_, offers, Rule.quotas(offers, _ => 1), by_person))
  best = matroid.fullest([1, 2, 3], staffed, Rule.quotas([0, 1, 2], _ => 1), [0])
  Console.print("{best.items} weigh {best.weight}")
}
END

expect_release quotas_made_in_a_rule "[1, 2] weigh 7" <<'END'
import my/matroid { Rule }

fn fits(items: [Int], people: [Text]) -> Bool {
  items.size <= 2 and Rule.quotas(people, _ => 1).allows(items)
}

fn main() {
  people: List<Text> = ["Ann", "Ann", "Bo"]
  shifts = Rule.quotas(["early", "late", "early"], _ => 1)
  best = matroid.heaviest([5, 4, 3], Rule.custom(fits(_, people)), shifts)
  Console.print("{best.items} weigh {best.weight}")
}
END

expect_release quotas_passed_to_a_rule "[1, 2] weigh 7" <<'END'
import my/matroid { Rule }

fn fits(items: [Int], one_each: Rule) -> Bool { items.size <= 2 and one_each.allows(items) }

fn main() {
  one_each = Rule.quotas(["Ann", "Ann", "Bo"], _ => 1)
  shifts = Rule.quotas(["early", "late", "early"], _ => 1)
  best = matroid.heaviest([5, 4, 3], Rule.custom(fits(_, one_each)), shifts)
  Console.print("{best.items} weigh {best.weight}")
}
END

expect_release acyclic_made_in_a_rule "[0, 1, 3] weigh 14" <<'END'
import my/matroid { Rule }

fn fits(items: [Int], links: [(Text, Text)]) -> Bool {
  items.size <= 3 and Rule.acyclic(links).allows(items)
}

fn main() {
  links: List<(Text, Text)> = [("A", "B"), ("B", "C"), ("A", "C"), ("C", "D"), ("D", "E")]
  anything = Rule.quotas([0, 1, 2, 3, 4], _ => 1)
  best = matroid.heaviest([6, 5, 4, 3, 2], Rule.custom(fits(_, links)), anything)
  Console.print("{best.items} weigh {best.weight}")
}
END

expect_release nested_quotas_made_in_a_rule "[0, 2] weigh 16" <<'END'
import my/matroid { Rule }

fn quota(group: Text) -> Size { if group is "Ann" | "Bo" { 2 } else { 1 } }

fn fits(items: [Int], groups: [List<Text>]) -> Bool {
  contracts = Rule.nested_quotas(groups, group => quota(group)) catch _ { return false }
  items.size <= 2 and contracts.allows(items)
}

fn main() {
  groups: List<List<Text>> = [
    ["Ann", "Ann Mon"], ["Ann", "Ann Mon"], ["Ann", "Ann Tue"], ["Ann", "Ann Wed"], ["Bo", "Bo Mon"],
  ]
  shifts = Rule.quotas(["Mon early", "Mon late", "Tue", "Wed", "Mon late"], _ => 1)
  best = matroid.heaviest([9, 8, 7, 6, 3], Rule.custom(fits(_, groups)), shifts)
  Console.print("{best.items} weigh {best.weight}")
}
END

# A program whose rules don't call the package can rely on what it promises.
expect_release claims_success "[1, 2] weigh 7" <<'END'
import my/matroid { Rule, Solution }

fn plan(weights: [Int], people: [Text], shifts: [Text]) -> Solution {
  proved require people.size == weights.size and shifts.size == weights.size
  claim succeeds

  matroid.heaviest(weights, Rule.quotas(people, _ => 1), Rule.quotas(shifts, _ => 1))
}

fn main() {
  best = plan([5, 4, 3], ["Ann", "Ann", "Bo"], ["early", "late", "early"])
  Console.print("{best.items} weigh {best.weight}")
}
END

# Add each new public call here. See "Keeping programs releasable" in rule.stet.
cat > "$work/every_call.stet" <<'END'
import my/matroid { Rule }

fn is_at_most(items: [Int], limit: Int) -> Bool { items.size <= limit }

fn fits(items: [Int], weights: [Int]) -> Bool {
  places = List.filled_by(weights.size, item => item)
  {
    only_these = Rule.quotas(places, place => Int(items.has(place)))
    one_each = Rule.nested_quotas(places.map(place => List.filled(1, place)), _ => 1)
    matroid.check(weights, only_these, one_each, matroid.heaviest(weights, only_these, one_each))

    road = Rule.acyclic(places.map(place => (place, place + 1)))
    any_two = Rule.custom(is_at_most(_, 2))
    answer = matroid.fullest(weights, road, any_two, items)
    matroid.check_fullest(weights, road, any_two, items, answer)
    road.allows(answer.items)
  } catch _ { false }
}

fn main() {
  weights: List<Int> = [5, 4, 3]
  rule = Rule.custom(fits(_, weights))
  best = matroid.heaviest(weights, rule, rule)
  Console.print("{best.items} weigh {best.weight}")
}
END

expect_release every_call_in_a_rule "[0, 1] weigh 9" < "$work/every_call.stet"
if ! stet prove --json | grep -q '"all_claims":\[\]'; then
  echo "a program with no claims has to prove some of the package's. Is there a proved require on a"
  echo "pub function? Make that function internal."
  status=1
fi

# A program that has any claim at all proves the package's preconditions again, for its own rules.
cat >> "$work/every_call.stet" <<'END'

pub fn pay(shifts: u8) -> Int {
  claim result >= 0

  80 * Int(shifts)
}
END

expect_release with_a_claim "[0, 1] weigh 9" < "$work/every_call.stet"

exit $status
