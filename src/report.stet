// The report for people: a table with a row for each length, and then the conclusion. Several
// files get just a line each, and one conclusion.
import ./inspections { Inspection }
import ./locating
import ./measures { Measure, PackedWidth, Position }
import ./packing { Suite }
import ./rounds { Round, Test }
import ./selection { Selection }
import ./verdicts { Odds, Verdict }

pub fn first_line(suite: Suite, odds: Odds) -> Text {
  "Testing {bits_of(suite.selection)}{suite.selection.width}-bit words "
    + "by {suite.measures.size} measures. "
    + "A good generator fails at most 1 run in {odds.with_commas()}.\n"
}

pub fn heading(inspection: Inspection) -> Text {
  first_line(inspection.suite, inspection.odds)
    + "The limit and the worst result are in standard deviations (sd).\n\n"
    + columns("length", ["passed", "failed", "skipped", "tried", "limit", "worst"])
}

// Says which bits were tested, if some were left out.
fn bits_of(selection: Selection) -> Text {
  if selection.size() == selection.width { return "" }
  "{if selection.size() == 1 { "bit" } else { "bits" }} {ranges(selection.positions)} of "
}

// The row for the latest round. "Tried" includes the tests of the rounds before it.
pub fn row(inspection: Inspection) -> Text {
  round = inspection.latest()
  results = round.tests.filter_map(test => {
    if round.verdict(test) == :skipped { none } else { verdicts.sigmas(test.tally) }
  })

  worst = results.max_by(sigmas => sigmas)

  columns(length(round.bytes), [
    "{round.count(:passed)}",
    "{round.count(:failed)}",
    "{round.count(:skipped)}",
    "{inspection.outcomes.sum(outcome => outcome.tried)}",
    if worst is none { "-" } else { round.limit.sigmas().to_fixed(2) },
    if worst is some(sigmas) { sigmas.to_fixed(2) } else { "-" },
  ])
}

fn columns(first: Str, others: [Text]) -> Text {
  var line = first.pad_start(19)
  for cell in others { line.add(" {cell.pad_start(8)}") }
  line + "\n"
}

pub fn conclusion(inspection: Inspection) -> Text {
  last = inspection.latest()
  if inspection.first_failed is some(first) {
    "\n{trouble(first, last)}{hint(last)}{skipped(last)}"
  } else if inspection.verdict() == :passed {
    "\nPASSED: no trouble in {bits_of(last.selection)}{length_and_words(last)}.\n" + skipped(last)
  } else if inspection.has_passed_a_round() {
    "\n{shortfall(inspection)}{skipped(last)}"
  } else {
    "\nSKIPPED: {length(last.bytes)} is too little to test. "
      + "It takes at least {rounds.words_for_a_pass} words.\n"
  }
}

// Escapes the control characters in a file's name, which could forge a line or hide one.
pub fn shown_name(name: [u8]) -> List<u8> {
  claim every byte in result { byte >= 32 and byte != 127 }
  claim if every byte in name { byte >= 32 and byte != 127 } { result == name }

  var shown = List<u8>()
  for byte in name {
    if byte < 32 or byte == 127 { shown.extend("\\x{byte.hex(2)}") } else { shown.push(byte) }
  }

  shown
}

// Returns what follows the name of one of several files, on its line.
pub fn summary(inspection: Inspection) -> Text {
  last = inspection.latest()
  if inspection.first_failed is some(first) {
    involved = locating.involved_first_or_last(inspection)
    "failed at {length_and_words(first)}."
      + if involved.is_empty() { "" } else { " Bit positions involved: {ranges(involved)}" }
  } else if inspection.verdict() == :passed {
    "passed at {length_and_words(last)}."
      + if last.has(:skipped) { " {skipped_count(last)}." } else { "" }
  } else {
    "too little at {length_and_words(last)}."
  }
}

pub fn conclusion_of_files(of_files: [Verdict], selection: Selection) -> Text {
  claim result.starts_with("\nPASSED") == every verdict in of_files { verdict == :passed }

  overall = verdicts.overall(of_files)
  files = "{of_files.size.with_commas()} files"
  count = of_files.count(verdict => verdict == overall).with_commas()
  match overall {
    :passed => "\nPASSED: no trouble in {bits_of(selection)}{files}.\n"
    :failed => "\nFAILED: trouble in {count} of {files}.\n"
    :skipped => "\nSKIPPED: no trouble, but too little in {count} of {files}.\n"
  }
}

// Says what was asked for that the input was too short for.
fn shortfall(inspection: Inspection) -> Text {
  var text = "SKIPPED: no trouble in {length_and_words(inspection.latest())}, "
    + "but that is too little for what was asked.\n"
  for lag in inspection.skipped_lags() {
    text.add("Agreement at {words(lag)} takes at least {words(inspections.words_needed(lag))}.\n")
  }

  if inspection.unreached_size() is some(size) {
    text.add("The input ended before the {length(size)} of --max-bytes.\n")
  }

  text
}

// Explains the first round that failed, and the last round too if the inspection went on.
fn trouble(first: Round, last: Round) -> Text {
  var text = "FAILED: trouble first appears at {length_and_words(first)}.\n\n{findings(first)}"
  if last.bytes > first.bytes { text.add("\n{findings(last)}") }
  text
}

fn findings(round: Round) -> Text {
  failures = locating.failures(round)
  if failures.is_empty() { return "At {length(round.bytes)}, no test fails.\n" }

  var text = "At {length(round.bytes)}, {failures.size.with_noun("test fails", "tests fail")}.\n"
  involved = locating.involved(round)
  if involved.is_empty() {
    text.add("No bit position fails by itself.\n")
  } else {
    text.add("Bit positions involved: {ranges(involved)}\n")
  }

  suspects = locating.suspects(round)
  if not suspects.is_empty() {
    text.add("Suspects, still within the limit: {ranges(suspects)}\n")
  }

  text.add("     bit   failed    worst  the worst test\n")
  for position in involved {
    rank = round.selection.rank(position)
    own = failures.filter(test => locating.involves(test, rank, round.selection))
    text.add(evidence("{position}", own, round.selection))
  }

  text + evidence("pooled", failures.filter(test => test.position is none), round.selection)
}

// Suggests leaving out the bits that the generator may never have meant to fill.
fn hint(round: Round) -> Text {
  zeros = locating.always_zero(round)
  others = round.selection.positions.filter(position => not zeros.has(position))
  if zeros.is_empty() or others.is_empty() { return "" }

  "Bit positions that are always 0: {ranges(zeros)}. "
    + "If that's by design, try --bits {ranges(others, ",")}.\n"
}

// Returns a row about the worst of `failures`, or nothing if there are none.
fn evidence(label: Str, failures: [Test], selection: Selection) -> Text {
  worst = failures.min_by(test => -verdicts.sigmas(test.tally)) else return ""
  tally = worst.tally
  percent = 100.0 * F64(tally.hits) / F64(tally.trials)
  cells = [copy label, "{failures.size}", verdicts.sigmas(tally).to_fixed(2)]

  "{cells.map(cell => cell.pad_start(8)).join(" ")}  {event(worst, selection)}: "
    + "{tally.hits.with_commas()} of {tally.trials.with_commas()} ({percent.to_fixed(3)}%)\n"
}

// Says what a test counts.
fn event(test: Test, selection: Selection) -> Text {
  position = test.position else return name(test.measure, selection.size())
  words_back = -(selection.rank(position) - test.measure.distance()).floor_div(selection.size())
  place = if words_back == 0 { "in the same word" } else { "from {words(words_back)} earlier" }
  partner = selection.partner(position, test.measure.distance())
  other = if partner == position { "itself {place}" } else { "bit {partner} {place}" }

  match test.measure {
    :balance => "bit {position} is 1"
    :transitions => "bit {position} differs from {other}"
    :agreement(_) => "bit {position} equals {other}"
  }
}

// Writes positions that are in order as "0-3, 7".
fn ranges(positions: [Position], separator: Str = ", ") -> Text {
  var parts = List<Text>(), start = 0
  for index, position in positions {
    if positions.get(index + 1) == position + 1 { continue }
    parts.push(if start == index { "{position}" } else { "{positions[start]}-{position}" })
    start = index + 1
  }

  parts.join(separator)
}

// The tests are in order of distance, and the longer ones need more data.
fn skipped(round: Round) -> Text {
  first = round.tests.first_where(test => round.verdict(test) == :skipped) else return ""
  "{skipped_count(round)}, starting with {name(first.measure, round.selection.size())}.\n"
}

fn skipped_count(round: Round) -> Text {
  "Skipped for lack of data: {round.count(:skipped).with_noun("test", "tests")}"
}

fn name(measure: Measure, width: PackedWidth) -> Text {
  match measure {
    :balance => "balance"
    :transitions => "transitions"
    :agreement(distance) if distance % width == 0 => "agreement at {words(distance / width)}"
    :agreement(distance) => "agreement at {distance} bits"
  }
}

fn words(count: Int) -> Text {
  if count == 1 { "1 word" } else { "{count.with_commas()} words" }
}

// Uses the largest unit that's exact.
fn length(bytes: Size) -> Text {
  for (unit, size) in [("TiB", 1 << 40), ("GiB", 1 << 30), ("MiB", 1 << 20), ("KiB", 1 << 10)] {
    if bytes > 0 and bytes % size == 0 { return "{(bytes / size).with_commas()} {unit}" }
  }

  "{bytes.with_commas()} B"
}

fn length_and_words(round: Round) -> Text { "{length(round.bytes)} ({words(round.words())})" }
