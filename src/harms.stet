// The harms that a verdict must never do, each stated of the input or of the tests themselves, and
// not of the rule that prevents it. Nothing here runs.
import ./inspections { Inspection, words_needed }
import ./measures { Lag, Measure }
import ./packing { Suite }
import ./rounds { Outcome, Round, Test, are_tests_of, are_tests_of_row }
import ./tallies { Tallies, Tally }
import ./verdicts { Odds }

part proofs/harms

// A chosen bit that never changes fails or skips balance.
pub proof fn stuck_bit_never_passes(
  round: Round,
  tests: [Test],
  row: [Tally],
  input: [u8],
  rank: Size,
) {
  spec selection = round.selection

  require packing.is_row_of(row, :balance, selection, input, round.bytes)
  require are_tests_of_row(tests, :balance, selection, row), rank < selection.size()
  require tallies.never_changes(selection.positions[rank], selection.width, input, 8 * round.bytes)

  claim round.verdict(tests[1 + rank]) != :passed

  packing.row_of_whole_words(row, :balance, :balance, 0, selection, input, round.bytes, rank)
  tallies.stuck_bit_hits_all_or_none(
    selection.positions[rank],
    selection.width,
    input,
    8 * round.bytes,
  )
}

// A length with a stuck bit never earns the generator a pass, whatever its other tests say.
pub proof fn stuck_bit_earns_no_pass(
  round: Round,
  suite: Suite,
  totals: Tallies,
  input: [u8],
  rank: Size,
) {
  spec selection = suite.selection

  require suite.measures.has(:balance), round.selection == selection, rank < selection.size()
  require packing.are_tallies_of(totals, suite, input, round.bytes)
  require are_tests_of(round.tests, suite, totals)
  require tallies.never_changes(selection.positions[rank], selection.width, input, 8 * round.bytes)

  claim round.outcome().verdict != :passed

  if suite.measures.find(:balance) is some(index) {
    tests = round.tests[index * (1 + selection.size())..][..1 + selection.size()]
    stuck_bit_never_passes(round, tests, totals.rows[index], input, rank)
  }
}

// Pooling can't hide a chosen position that has too little data.
pub proof fn pooled_test_needs_every_position(
  round: Round,
  tests: [Test],
  row: [Tally],
  input: [u8],
  measure: Measure,
) {
  require packing.is_row_of(row, measure, round.selection, input, round.bytes)
  require are_tests_of_row(tests, measure, round.selection, row)
  claim (round.verdict(tests[0]) == :skipped) == any tally in row { tally.trials < 256 }

  if row.find_where(tally => tally.trials < 256) is some(short) {
    size = packing.packed(round.selection, input, 8 * round.bytes).size
    prove every rank, tally in row { tally.trials <= 256 } by {
      tallies.trials_are_nearly_equal(measure, rank, short, round.selection.size(), size)
    }

    prove row.without(short).sum(tally => tally.trials) <= 256 * (row.size - 1)
  }
}

// A lag's tests all have enough data just when the input reaches the highest chosen bit of the
// 256th word after the lag. If every bit is chosen, that's the end of the word.
pub proof fn lag_needs_256_more_words(
  round: Round,
  tests: [Test],
  row: [Tally],
  input: [u8],
  lag: Lag,
  measure: Measure,
) {
  spec selection = round.selection
  spec highest = selection.positions[selection.size() - 1]

  require measure.distance() == lag * selection.size()
  require packing.is_row_of(row, measure, selection, input, round.bytes)
  require are_tests_of_row(tests, measure, selection, row)

  claim (every test in tests { round.verdict(test) != :skipped })
    == (8 * round.bytes > (words_needed(lag) - 1) * selection.width + highest)

  prove every rank, tally in row {
    (tally.trials >= 256)
      == (8 * round.bytes > (lag + 255) * selection.width + selection.positions[rank])
  } by {
    counted = Measure.agreement(lag * selection.width)
    packing.row_of_whole_words(row, measure, counted, lag, selection, input, round.bytes, rank)
    tallies.trials_of_lag(lag, selection.positions[rank], selection.width, 8 * round.bytes)
  }
}

// In a pass, no test of a lag that was named is skipped at the last length.
pub proof fn pass_skips_no_named_lag(
  inspection: Inspection,
  round: Round,
  totals: Tallies,
  input: [u8],
  lag: Lag,
  index: Size,
) {
  spec suite = inspection.suite
  spec per_measure = 1 + suite.selection.size()

  require round.bytes == inspection.bytes(), round.selection == suite.selection
  require packing.are_tallies_of(totals, suite, input, round.bytes)
  require are_tests_of(round.tests, suite, totals), inspection.request.lags.has(lag)
  require index < suite.measures.size,
    suite.measures[index].distance() == lag * suite.selection.size()

  claim if inspection.verdict() == :passed {
    every test in round.tests[index * per_measure..][..per_measure] {
      round.verdict(test) != :skipped
    }
  }

  tests = round.tests[index * per_measure..][..per_measure]
  lag_needs_256_more_words(round, tests, totals.rows[index], input, lag, suite.measures[index])
}

// A pass has compared the words. At the last length, no test that looks back 32 words or less is
// skipped.
pub proof fn pass_skips_nothing_near(
  inspection: Inspection,
  round: Round,
  totals: Tallies,
  input: [u8],
  index: Size,
) {
  spec suite = inspection.suite
  spec per_measure = 1 + suite.selection.size()

  require round.bytes == inspection.bytes(), round.selection == suite.selection
  require every outcome in inspection.outcomes { outcome.bytes <= round.bytes }
  require packing.are_tallies_of(totals, suite, input, round.bytes)
  require are_tests_of(round.tests, suite, totals)
  require index < suite.measures.size,
    suite.measures[index].distance() <= 32 * suite.selection.size()

  claim if inspection.verdict() == :passed {
    every test in round.tests[index * per_measure..][..per_measure] {
      round.verdict(test) != :skipped
    }
  }

  tests = round.tests[index * per_measure..][..per_measure]
  near_measures_fit_in_288_words(round, tests, totals.rows[index], input, suite.measures[index])
}

// However many lengths are tried, the bounds on all their tests' chances of a false alarm add up to
// less than this input's share of 1 in `odds`.
pub proof fn false_alarms_stay_within_odds(inspection: Inspection) {
  claim inspection.odds * inspection.inputs * risk_of(inspection.outcomes)
    < verdicts.power_of_two(128)

  risks_add_up(inspection.outcomes, inspection.odds * inspection.inputs)
}

// Over all of a run's inputs, the chances of a false alarm add up to less than 1 in `odds`.
pub proof fn false_alarms_of_run_stay_within_odds(inspections: [Inspection], odds: Odds) {
  require every inspection in inspections {
    inspection.odds == odds and inspection.inputs == inspections.size
  }

  claim odds * inspections.sum(inspection => risk_of(inspection.outcomes))
    < verdicts.power_of_two(128)

  shares_add_up(inspections, odds, inspections.size)
}

spec fn risk_of(outcomes: [Outcome]) -> Int {
  outcomes.sum(outcome => outcome.limit.risk(outcome.tried))
}
