// The report for people: a table with a row for each length, and then the conclusion.
import ./measures { Measure, Width }
import ./rounds { Inspection, Round }
import ./verdicts

pub fn heading(inspection: Inspection) -> Text {
  plan = inspection.plan
  "Testing {plan.width}-bit words by {plan.measures.size} measures. "
    + "A good generator fails at most 1 run in {inspection.odds.with_commas()}.\n"
    + "The limit and the worst result are in standard deviations (sd).\n\n"
    + columns("length", ["passed", "failed", "skipped", "tried", "limit", "worst"])
}

// The row for the latest round. "Tried" includes the tests of the rounds before it.
pub fn row(inspection: Inspection) -> Text {
  round = inspection.latest()
  judged = round.tests.filter(test => round.verdict(test) != :skipped)
  worst = judged.map(test => verdicts.sigmas(test.tally)).max_by(sigmas => sigmas)

  columns(length(round.bytes), [
    "{round.count(:passed)}",
    "{round.count(:failed)}",
    "{round.count(:skipped)}",
    "{inspection.rounds.sum(each => each.tried())}",
    if worst is none { "-" } else { round.limit.sigmas().to_fixed(2) },
    if worst is some(sigmas) { sigmas.to_fixed(2) } else { "-" },
  ])
}

fn columns(first: Str, others: [Text]) -> Text {
  var line = first.pad_start(19)
  for cell in others { line.add(" {cell.pad_start(8)}") }
  line + "\n"
}

pub fn conclusion(inspection: Inspection) -> Text {
  last = inspection.latest()
  match inspection.verdict() {
    :passed => "\nPASSED: no trouble in {length_and_words(last)}.\n{skipped(last)}"
    :failed => "\n{trouble(inspection)}{skipped(last)}"
    :skipped => "\nSKIPPED: {length(last.bytes)} is too little to test. "
      + "It takes at least {verdicts.min_trials} words.\n"
  }
}

fn trouble(inspection: Inspection) -> Text {
  first = inspection.first_trouble() else panic("a failed inspection has a failed round")
  "FAILED: trouble first appears at {length_and_words(inspection.rounds[first])}.\n"
}

// The tests are in order of distance, and the longer ones need more data.
fn skipped(round: Round) -> Text {
  first = round.tests.first_where(test => round.verdict(test) == :skipped) else return ""
  "Skipped for lack of data: {round.count(:skipped).with_noun("test", "tests")}, "
    + "starting with {name(first.measure, round.width)}.\n"
}

fn name(measure: Measure, width: Width) -> Text {
  match measure {
    :balance => "balance"
    :transitions => "transitions"
    :agreement(distance) if distance % width == 0 => "agreement at {words(distance / width)}"
    :agreement(distance) => "agreement at {distance} bits"
  }
}

fn words(count: Int) -> Text {
  if count == 1 { "1 word" } else { "{count.with_commas()} words" }
}

// Uses the largest unit that's exact.
fn length(bytes: Size) -> Text {
  for (unit, size) in [("TiB", 1 << 40), ("GiB", 1 << 30), ("MiB", 1 << 20), ("KiB", 1 << 10)] {
    if bytes > 0 and bytes % size == 0 { return "{(bytes / size).with_commas()} {unit}" }
  }

  "{bytes.with_commas()} B"
}

fn length_and_words(round: Round) -> Text {
  "{length(round.bytes)} ({words(round.bytes / (round.width / 8))})"
}
