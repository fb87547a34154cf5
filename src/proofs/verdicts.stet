// Why the rounds' shares of the chance of a false alarm add up to less than the whole.
part of verdicts

// If the rounds before this one risked (round - 1) / round of what the odds allow, then with this
// one they risk round / (round + 1) of it.
pub proof fn one_more_risk(limit: Limit, odds: Int, round: Int, tests: Int, earlier: Int) {
  spec whole = power_of_two(128)

  require odds > 0, round > 0, tests >= 0, limit.allows_for(odds, round, tests)
  require odds * round * earlier <= (round - 1) * whole

  claim odds * (round + 1) * (earlier + limit.risk(tests)) <= round * whole

  powers_multiply(limit.strictness, 128 - limit.strictness)

  // Put both risks over the same denominator.
  prove odds * round * (round + 1) * limit.risk(tests) <= whole
  prove odds * round * (round + 1) * earlier <= (round + 1) * (round - 1) * whole
}

proof fn powers_multiply(a: Int, b: Int) {
  require a >= 0, b >= 0
  decreases a
  claim power_of_two(a) * power_of_two(b) == power_of_two(a + b)

  if a > 0 { powers_multiply(a - 1, b) }
}
