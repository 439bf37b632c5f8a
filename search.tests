import random

// The proved limit counts calls of `Rule.ask`. This one would also see a test that went round it.
fn propose_within_limit(weights: [Int], first: Rule, second: Rule) {
  tested claim Rule.allows.calls.size <= (weights.size + 1).power(3)

  _ = propose(weights, first, second) catch NotAMatroid(_) { return }
}

// Any rule at all on up to six items. Each set has a bit in `refusals`.
fn is_unrefused(set: [Int], refusals: u64) -> Bool {
  (refusals >> set.sum(item => 1 << item)) & 1 == 0
}

fn random_rule(edit rng: random.Rng) -> Rule {
  var refusals: u64 = 0
  for bit in 1..64 {
    if rng.below(4) == 0 { refusals |= u64(1) << bit }
  }

  Rule.custom(is_unrefused(_, refusals))
}

test "the search makes at most (n + 1)^3 rule tests" (drawn: List<u8>, seed: u32) {
  var rng = random.new(seed)
  weights = drawn.first_items(6).map(Int)
  first = random_rule(edit rng)
  propose_within_limit(weights, first, random_rule(edit rng))
}
