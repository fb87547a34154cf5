test "the standard distances" {
  plan = Plan.new(8)
  in_bits = List.filled_by(16, i => i)
  in_words = List.filled_by(31, i => i + 2) + List.filled_by(11, i => 64 << i)

  expect plan.measures[..3] == [:balance, :transitions, :agreement(2)]
  expect plan.measures.map(measure => Int(measure.distance()))
    == in_bits + in_words.map(lag => 8 * lag)
  expect plan.history_bytes() == 65536
}

test "an extra lag is measured once, however often it's asked for" {
  plan = Plan.new(32, [100_000, 607, 1, 64, 607])

  expect plan.measures.size == Plan.new(32).measures.size + 2
  expect plan.measures.has(:agreement(607 * 32))
  expect plan.history_bytes() == 400_000
}

test "with one bit in a word, transitions stands in for agreement at 1 word" {
  expect measures_for(1, [])[..4] == [:balance, :transitions, :agreement(2), :agreement(3)]
  expect measures_for(1, [1]) == measures_for(1, [])
}
