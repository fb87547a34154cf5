import ./samples

test "a good generator passes, and the distances that are out of reach are skipped" {
  inspection = samples.inspected(samples.good(512))
  round = inspection.latest()

  expect inspection.verdict() == :passed and inspection.first_failed is none
  for test in round.tests {
    expect round.verdict(test)
      == if test.measure.distance() > 256 * 32 { :skipped } else { :passed }
  }

  // Each measure has 32 positions and a pooled test. Eight of the 106 are for 512 words or more.
  expect round.tried() == 98 * 33 and round.count(:skipped) == 8 * 33
  expect round.limit.strictness == 24  // 2 * 1000 * 2 * 3234 is about 2^23.6.
}

test "nothing is tested on fewer than 256 words, and that isn't a pass" {
  inspection = samples.inspected(samples.good(each(0, 1, 255)))

  expect inspection.verdict() == :skipped and inspection.latest().tried() == 0
}

test "an unfinished word isn't enough for a pass, even if it has all the chosen bits" {
  selection = Selection.new(32, [0, 7])

  // At 256 words, those are balance at both positions and pooled, and transitions at bit 7. At 288,
  // they're the three tests of each measure up to 32 words.
  (words, passed) = each((256, 4), (288, 3 * 35))
  short = samples.inspected(samples.good(words)[..4 * words - each(3, 1)], selection)

  expect short.latest().count(:passed) == passed and short.verdict() == :skipped
  expect samples.inspected(samples.good(288), selection).verdict() == :passed
}

test "a pooled test has the sum of its positions' tallies" {
  tests = samples.inspected([0xff, 0x01, 0x00, 0x80, 0x03]).latest().tests

  expect tests[0]
    == Test { measure: :balance, position: none, tally: Tally { trials: 40, hits: 12 } }
  expect tests[1] == Test { measure: :balance, position: 0, tally: Tally { trials: 2, hits: 2 } }
}

test "a round with a failed test hasn't passed, however many of the others did" {
  round = samples.inspected(samples.words(512, 1, (word, _) => word | 8)).latest()

  expect round.has(:passed) and round.outcome().verdict == :failed
}

test "enough words don't make a pass if a position's tally is too short for balance" {
  var row = List.filled(8, Tally { trials: 512, hits: 256 })
  row[3] = Tally { trials: 255, hits: 128 }
  suite = samples.suite_of(8, [:balance])
  round = Round.new(suite.selection, 1000, 1, 1, 512, tests_of(suite, Tallies { rows: [row] }))

  expect round.has(:passed) and round.outcome().verdict == :skipped
}
