// Gives the tallies that the chosen bits would have if they were packed into words of their own.
//
// No bits are moved. Chosen bits that are up to two packed words apart are up to two words apart in
// the input, where every distance is counted at every position anyway. The longer distances are
// whole words in both. So each tally is among those of the whole words, and only has to be found.
import ./measures { Lag, Measure, Plan, are_measures_for, measures_for }
import ./selection { Selection }
import ./tallies { Tallies, Tally }

// The measures to test, in order of distance. Unlike a plan's, these count chosen bits only.
pub data Suite { selection: Selection, measures: List<Measure> }

pub fn Suite.new(take selection: Selection, extra_lags: [Lag] = []) -> Suite {
  claim result.selection == old selection
  claim are_measures_for(result.measures, result.selection.size(), extra_lags)

  measures = measures_for(selection.size(), extra_lags)
  Suite { selection, measures }
}

// Returns a row for each of the suite's measures, with a tally for each chosen position. `totals`
// are those of the plan for the same words and lags.
pub fn Suite.tallies(self, plan: Plan, totals: Tallies) -> Tallies {
  require plan.width == @selection.width

  var rows = List<List<Tally>>()
  for measure in @measures {
    rows.push(
      List.filled_by(@selection.size(), rank => tally_at(@selection, measure, rank, plan, totals))
    )
  }

  Tallies { rows }
}

fn tally_at(
  selection: Selection,
  measure: Measure,
  rank: Size,
  plan: Plan,
  totals: Tallies,
) -> Tally {
  distance = selection.input_distance(rank, measure.distance())
  index = plan.measures.partition_point(each => each.distance() < distance)
  counted = plan.measures[index]
  if counted.distance() != distance { panic("the plan has every distance that the suite needs") }

  // Across a gap, the transitions are the trials in which the two bits didn't agree.
  tally = totals.rows[index][selection.positions[rank]]
  is_opposite = (measure is :agreement(_)) != (counted is :agreement(_))
  if is_opposite { Tally { ..tally, hits: tally.trials - tally.hits } } else { tally }
}
