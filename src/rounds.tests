import ./samples

test "a good generator passes, and the distances that are out of reach are skipped" {
  inspection = samples.inspected(samples.good(512))
  round = inspection.latest()

  expect inspection.verdict() == :passed and inspection.first_trouble() is none
  for test in round.tests {
    expect round.verdict(test)
      == if test.measure.distance() > 256 * 32 { :skipped } else { :passed }
  }

  // Each measure has 32 positions and a pooled test. Eight of the 106 are for 512 words or more.
  expect round.tried() == 98 * 33 and round.count(:skipped) == 8 * 33
  expect round.limit.strictness == 24  // 2 * 1000 * 2 * 3234 is about 2^23.6.
}

test "nothing is tested on fewer than 256 words, and that isn't a pass" {
  inspection = samples.inspected(samples.good(each(0, 1, 255)))

  expect inspection.verdict() == :skipped and inspection.latest().tried() == 0
}

test "an unfinished word isn't enough for a pass, even if it has all the chosen bits" {
  selection = Selection.new(32, [0, 7])

  // At 256 words, those are balance at both positions and pooled, and transitions at bit 7. At 288,
  // they're the three tests of each measure up to 32 words.
  (words, passed) = each((256, 4), (288, 3 * 35))
  short = samples.inspected(samples.good(words)[..4 * words - each(3, 1)], selection)

  expect short.latest().count(:passed) == passed and short.verdict() == :skipped
  expect samples.inspected(samples.good(288), selection).verdict() == :passed
}

test "a pooled test has the sum of its positions' tallies" {
  tests = samples.inspected([0xff, 0x01, 0x00, 0x80, 0x03]).latest().tests

  expect tests[0]
    == Test { measure: :balance, position: none, tally: Tally { trials: 40, hits: 12 } }
  expect tests[1] == Test { measure: :balance, position: 0, tally: Tally { trials: 2, hits: 2 } }
}

test "the lengths double, and the limit rises with them" {
  var inspection = Inspection.new(samples.suite_of(32, [:balance]), 1000)
  for _ in 0..4 {
    samples.add_round(edit inspection, samples.good(inspection.next_length() / 4))
  }

  expect inspection.outcomes.map(round => Int(round.bytes)) == [2048, 4096, 8192, 16_384]
  expect inspection.outcomes.map(round => Int(round.limit.strictness)) == [18, 19, 20, 21]
}

fn first_strictness(odds: Odds, inputs: InputCount) -> Int {
  var inspection = Inspection.new(samples.suite_of(32, [:balance]), odds, inputs: inputs)
  samples.add_round(edit inspection, samples.good(512))
  inspection.latest().limit.strictness
}

test "the limit rises with the number of inputs, as it would with the odds" {
  // There are 33 tests, and 2 * 1000 * 2 * 33 is about 2^17.01.
  expect [1, 2, 3, 4, 300].map(inputs => first_strictness(1000, inputs)) == [18, 19, 19, 20, 26]
  expect first_strictness(1000, 300) == first_strictness(300_000, 1)

  // It goes on rising past the longest odds that can be asked for.
  expect first_strictness(1_000_000_000_000, 1 << 20) == first_strictness(1_000_000_000_000, 1) + 20
}

test "passing later doesn't clear a failure, and nor does falling short" {
  // Bit 0 is fair, then stuck at 1, and then stuck at 0 for long enough to cancel that out.
  input = samples.words(2048, 1, (word, earlier) => match earlier.size {
    512..=1023 => word | 1
    1024..=1535 => word & ~1
    else => word
  })

  request = each(Request {}, Request { lags: [5000], max_bytes: 1 << 20 })
  var inspection = Inspection.new(samples.suite_of(32, [:balance]), 1000, request)
  for _ in 0..3 {
    samples.add_round(edit inspection, input[..inspection.next_length()])
  }

  expect inspection.outcomes.map(round => round.has_failed) == [false, true, false]
  expect inspection.first_trouble() == 1 and inspection.verdict() == :failed
  expect inspection.first_failed?.bytes == 4096 and inspection.latest().bytes == 8192
}
