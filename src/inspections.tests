import ./samples

test "the lengths double, and the limit rises with them" {
  var inspection = Inspection.new(samples.suite_of(32, [:balance]), 1000)
  for _ in 0..4 {
    samples.add_round(edit inspection, samples.good(inspection.next_length() / 4))
  }

  expect inspection.outcomes.map(round => Int(round.bytes)) == [2048, 4096, 8192, 16_384]
  expect inspection.outcomes.map(round => Int(round.limit.strictness)) == [18, 19, 20, 21]
}

fn first_strictness(odds: Odds, inputs: InputCount) -> Int {
  var inspection = Inspection.new(samples.suite_of(32, [:balance]), odds, inputs: inputs)
  samples.add_round(edit inspection, samples.good(512))
  inspection.latest().limit.strictness
}

test "the limit rises with the number of inputs, as it would with the odds" {
  // There are 33 tests, and 2 * 1000 * 2 * 33 is about 2^17.01.
  expect [1, 2, 3, 4, 300].map(inputs => first_strictness(1000, inputs)) == [18, 19, 19, 20, 26]
  expect first_strictness(1000, 300) == first_strictness(300_000, 1)

  // It goes on rising past the longest odds that can be asked for.
  expect first_strictness(1_000_000_000_000, 1 << 20) == first_strictness(1_000_000_000_000, 1) + 20
}

test "passing later doesn't clear a failure, and nor does falling short" {
  // Bit 0 is fair, then stuck at 1, and then stuck at 0 for long enough to cancel that out.
  input = samples.words(2048, 1, (word, earlier) => match earlier.size {
    512..=1023 => word | 1
    1024..=1535 => word & ~1
    else => word
  })

  request = each(Request {}, Request { lags: [5000], max_bytes: 1 << 20 })
  var inspection = Inspection.new(samples.suite_of(32, [:balance]), 1000, request)
  for _ in 0..3 {
    samples.add_round(edit inspection, input[..inspection.next_length()])
  }

  expect inspection.outcomes.map(round => round.verdict) == [:passed, :failed, :passed]
  expect inspection.verdict() == :failed
  expect inspection.first_failed?.bytes == 4096 and inspection.latest().bytes == 8192
}
