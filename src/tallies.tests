import ./samples

test "a count by hand" {
  plan = Plan { width: 8, measures: [:balance, :transitions, :agreement(8)] }
  rows = samples.tallies_of(plan, [0b0000_0011, 0b1000_0001]).rows

  expect rows[0].map(tally => tally.hits) == [2, 1, 0, 0, 0, 0, 0, 1]
  expect rows[1].map(tally => tally.hits) == [1, 1, 1, 0, 0, 0, 0, 1]
  expect rows[1].map(tally => tally.trials) == [1, 2, 2, 2, 2, 2, 2, 2]
  expect rows[2].map(tally => tally.hits) == [1, 0, 1, 1, 1, 1, 1, 0]
  expect rows[2].all(tally => tally.trials == 1)
}
