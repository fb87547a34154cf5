// 2 * 1000 * 2 * 1 = 4000, and the next power of two is 2^12.
expect Limit.adjusted(1000, 1, 1).strictness == 12
expect Limit.adjusted(1000, 1, 3000).strictness == 24
expect Limit.adjusted(1000, 20, 3000).strictness == 32
expect Limit.adjusted(1024, 1, 1).strictness == 12
expect Limit.adjusted(1025, 1, 1).strictness == 13
expect Limit.adjusted(1_000_000_000_000, 64, 1 << 56).strictness == 109

expect overall([:passed, :passed]) == :passed
expect overall([:passed, :skipped, :passed]) == :skipped
expect overall([:skipped, :failed, :passed]) == :failed

test "the verdicts on each side of a limit" {
  limit = Limit { strictness: 24 }  // The excess may be sqrt(1.387 * 24 * 10,000) = 576.96.

  expect limit.judge(Tally { trials: 10_000, hits: each(4712, 5000, 5288) }, 1) == :passed
  expect limit.judge(Tally { trials: 10_000, hits: each(0, 4711, 5289, 10_000) }, 1) == :failed
  expect limit.sigmas().to_fixed(2) == "5.77"
  expect sigmas(Tally { trials: 10_000, hits: 4711 }).to_fixed(2) == "5.78"
}

test "too little data is skipped, whether it looks good or bad" {
  limit = Limit { strictness: 24 }

  expect limit.judge(Tally {}, 1) == :skipped
  expect limit.judge(Tally { trials: 255, hits: each(0, 128) }, 1) == :skipped
  expect limit.judge(Tally { trials: 256, hits: 128 }, 1) == :passed
  expect limit.judge(Tally { trials: 8191, hits: 4096 }, 32) == :skipped
  expect limit.judge(Tally { trials: 8192, hits: 4096 }, 32) == :passed
}

test "the longest input doesn't overflow" {
  limit = Limit { strictness: 128 }

  expect limit.judge(Tally { trials: 1 << 56, hits: 0 }, 64) == :failed
  expect limit.judge(Tally { trials: 1 << 56, hits: 1 << 55 }, 64) == :passed
}

// This doesn't rely on Hoeffding's inequality. It adds up the binomial distribution itself.
test "fair bits fail no more often than the limit promises" {
  trials = each(256, 257, 1000, 5000)
  limit = Limit { strictness: each(3, 12, 24, 40, 109) }
  n = F64(trials)

  var chance = 0.0
  for hits in 0..=trials {
    if limit.judge(Tally { trials, hits }, 1) != :failed { continue }
    k = F64(hits)
    ways = (n + 1.0).ln_gamma() - (k + 1.0).ln_gamma() - (n - k + 1.0).ln_gamma()
    chance += (ways - n * F64(2).ln()).exp()
  }

  expect 0.0 < chance <= F64(1 - limit.strictness).exp2()
}
