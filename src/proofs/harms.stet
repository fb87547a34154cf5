// Adds up the chances of a false alarm, a round at a time, and then an input at a time. Then finds
// how much input is enough for the near measures.
part of harms

proof fn risks_add_up(outcomes: [Outcome], odds: Int) {
  require odds > 0
  require every index, outcome in outcomes {
    outcome.limit.allows_for(odds, index + 1, outcome.tried)
  }

  decreases outcomes.size
  claim odds * (outcomes.size + 1) * risk_of(outcomes) <= outcomes.size * verdicts.power_of_two(128)

  if outcomes.last() is some(last) {
    earlier = outcomes[..outcomes.size - 1]
    risks_add_up(earlier, odds)
    verdicts.one_more_risk(last.limit, odds, outcomes.size, last.tried, risk_of(earlier))
  }
}

proof fn shares_add_up(inspections: [Inspection], odds: Odds, inputs: Int) {
  require every inspection in inspections {
    inspection.odds == odds and inspection.inputs == inputs
  }

  decreases inspections.size
  claim odds * inputs * inspections.sum(inspection => risk_of(inspection.outcomes))
    <= inspections.size * (verdicts.power_of_two(128) - 1)

  if inspections.last() is some(last) {
    shares_add_up(inspections[..inspections.size - 1], odds, inputs)
    false_alarms_stay_within_odds(last)
  }
}

proof fn near_measures_fit_in_288_words(
  round: Round,
  tests: [Test],
  row: [Tally],
  input: [u8],
  measure: Measure,
) {
  spec selection = round.selection

  require measure.distance() <= 32 * selection.size()
  require packing.is_row_of(row, measure, selection, input, round.bytes)
  require are_tests_of_row(tests, measure, selection, row)

  claim if 8 * round.bytes >= 288 * selection.width {
    every test in tests { round.verdict(test) != :skipped }
  }

  if 8 * round.bytes >= 288 * selection.width {
    size = packing.packed(selection, input, 8 * round.bytes).size
    packing.whole_words_are_packed(selection, input, 8 * round.bytes, 288)
    prove every rank, tally in row { tally.trials >= 256 } by {
      tallies.near_trials(measure, rank, selection.size(), size)
    }
  }
}
