// Adds up the chances of a false alarm, a round at a time.
part of rounds

proof fn risks_add_up(outcomes: [Outcome], odds: Int) {
  require odds > 0
  require every index, outcome in outcomes {
    outcome.limit.allows_for(odds, index + 1, outcome.tried)
  }

  decreases outcomes.size
  claim odds * (outcomes.size + 1) * risk_of(outcomes) <= outcomes.size * verdicts.power_of_two(128)

  if outcomes.last() is some(last) {
    earlier = outcomes[..outcomes.size - 1]
    risks_add_up(earlier, odds)
    verdicts.one_more_risk(last.limit, odds, outcomes.size, last.tried, risk_of(earlier))
  }
}
