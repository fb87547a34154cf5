// The report for programs: every test at every length, as tab-separated values.
import ./measures { Measure }
import ./rounds { Round }

pub const heading: Str = "bytes\tmeasure\tdistance\tposition\ttrials\thits\tverdict\n"

pub fn rows(round: Round) -> Text {
  var text = ""
  for test in round.tests {
    position = if test.position is some(bit) { "{bit}" } else { "pooled" }
    text.add("{round.bytes}\t{kind(test.measure)}\t{test.measure.distance()}\t{position}\t")
    text.add("{test.tally.trials}\t{test.tally.hits}\t{round.verdict(test).name}\n")
  }

  text
}

table kind(measure: Measure) -> Str {
  :balance      => "balance"
  :transitions  => "transitions"
  :agreement(_) => "agreement"
}
