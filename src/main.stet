// bit-inspector [FILE...]
//
// Tests a random generator's output at doubling lengths, and reports where it goes wrong.
import cli
import io
import settings
import system
import ./listing
import ./measures { Lag, Plan, Position, Width }
import ./packing { Suite }
import ./reading { Input }
import ./report
import ./rounds { InputCount, Inspection, Request, length_of_round }
import ./selection { BitList, Selection }
import ./stopping { StoppingRule }
import ./verdicts { Odds, Verdict }

// Tests a random generator's raw binary output, from each FILE or from standard input.
// Exits with 0 if it passed, 1 if it failed, 2 on an error, and 3 if there was too little to test.
// Several files, such as one for each seed, get a line each and one verdict. All have to pass.
// Each is tested by itself with the same options, but --odds is for the whole run.
// A pass needs 288 words, 256 more than each --lag, and all of --max-bytes if that's given.
// Leave out --max-bytes to test an input of any length.
// Without -k, a failure ends the reading once it's traced to a bit, or at 256 times its length.
// That limit also cuts off any later pipe or device, unless --max-bytes is given.
// A file that changes while it's read is an error, unless one of its tests has failed.
// With --bits, distances count chosen bits, but lengths and --lag are still in the input's words.
data Options {
  files: List<cli.FileOrDash>,
  word_bits: Width = 32,  // the size of a little-endian word: 8, 16, 32 or 64
  bits: BitList?,         // test just these bit positions, such as 0-30 or 0-3,8,12-15
  odds: Odds = 1000,      // let a good generator fail at most 1 run in N
  lags: List<Lag>,        // also test agreement at this many words, such as a suspected period
  max_bytes: ByteCount?,  // test this much input, such as 4096, 64M or 1G, and no less for a pass
  keep_going: Bool,       // read on after a failure, even once it's traced to a bit position
  tallies: Bool,          // list every test as tab-separated values, in place of the report
}
  where bits is not some(list) or list.fits(word_bits), "--bits has a position outside the word",
    files.size <= 1 or not tallies, "--tallies can't be used with several files",
    files.size <= 1 or files.all(file => file.file() is not none), "- can't be one of several files"

Options is cli.Cli {
  files as "FILE",
  word_bits as "-w --word-bits",
  bits as "--bits LIST",
  lags as "--lag WORDS",
  max_bytes as "-n --max-bytes SIZE",
  keep_going as "-k --keep-going"
}

// With no file, the one input is standard input.
fn Options.inputs(self) -> InputCount { max(@files.size, 1) }

fn Options.selection(self) -> Selection {
  claim result.width == @word_bits
  claim every position: Position {
    result.positions.has(position)
      == if @bits is some(list) { list.positions.has(position) } else { position < @word_bits }
  }

  list = @bits else return Selection.all(@word_bits)
  Selection.new(@word_bits, list.positions)
}

data ByteCount { bytes: Size }

ByteCount is Shown {
  fn text(self) -> Text { "{@bytes}" }
}

ByteCount is FromText {
  misfit = "must be a size, such as 4096, 64M or 1G"

  fn read(text: Str) -> ByteCount? {
    ByteCount { bytes: try Size.of(try settings.SizeBase.binary.parse_size(text)) }
  }
}

table exit_code(verdict: Verdict) -> u8 {
  :passed  => 0
  :failed  => 1
  :skipped => 3
}

// What's written about each round as soon as it's known, since the input may never end.
type Progress = rows | tallies | quiet

fn Progress.show(self, inspection: Inspection) {
  (heading, rows) = match self {
    :rows => (report.heading(inspection), report.row(inspection))
    :tallies => (copy listing.heading, listing.rows(inspection.latest()))
    :quiet => return
  }

  io.write_stdout(if inspection.outcomes.size == 1 { heading + rows } else { rows })
}

// A round is for its doubling length, or for --max-bytes if that's less.
spec fn goal_of_round(options: Options, index: Int) -> Int {
  length = length_of_round(options.word_bits, index)
  if options.max_bytes is some(most) { min(length, most.bytes) } else { length }
}

// Says that this was just opened, or is what an earlier count left of it.
spec fn is_read_from_start(input: Input) -> Bool {
  (any Input.open returned opened { identical(input, opened) and input.bytes_read == 0 })
    or any Input.count_up_to returned counted { identical(input, counted.1) }
}

spec fn has_had_no_error() -> Bool {
  Input.open never failed
    and Input.count_up_to never failed
    and Input.check_unchanged never failed
    and io.write_stdout never failed
}

// Reads standard input if there's no file.
fn run_rounds(
  options: Options,
  file: cli.FileOrDash?,
  rule: StoppingRule,
  progress: Progress,
) -> Inspection {
  // It reads the input that was named, and takes the standard measures and every --lag.
  claim before Input.open(path, opened_for, _, most) {
    identical(path, file?.path())
      and opened_for == Plan.new(options.word_bits, options.lags)
      and most == options.max_bytes?.bytes
  }

  claim if succeeds { has_had_no_error() }

  // The harm: bits of another file. It opens one input, and counts nothing but that.
  claim Input.open.calls.size <= 1
  claim before Input.count_up_to(input, _) { is_read_from_start(input) }

  // The verdict will be held to every --lag and to --max-bytes, and to what was really read.
  claim if succeeds {
    result.request == Request { lags: options.lags, max_bytes: options.max_bytes?.bytes }
      and result.width() == options.word_bits
      and any Input.count_up_to returned counted { counted.1.bytes_read == result.bytes() }
  }

  claim if succeeds {
    every outcome in result.outcomes { outcome.bytes <= result.bytes() }
  }

  // Every round is written, or none is.
  claim if succeeds {
    io.write_stdout.calls.size == if progress == :quiet { 0 } else { result.outcomes.size }
  }

  // It asks for each length in turn.
  claim before Input.count_up_to(_, goal) {
    goal == goal_of_round(options, Inspection.add_round.calls.size)
  }

  // Each round judges the chosen bits' part of what was counted for it, and nothing else, by the
  // measures and at the odds that were asked for, which all the files share.
  claim before Inspection.add_round(inspection, bytes, totals) {
    inspection.odds == options.odds
      and inspection.inputs == max(options.files.size, 1)
      and inspection.suite == Suite.new(options.selection(), options.lags)
      and any Input.count_up_to(_, goal) returned counted {
        goal == goal_of_round(options, inspection.outcomes.size)
          and any Suite.tallies(suite, plan, given) returned packed {
            suite == inspection.suite
              and plan == counted.1.plan
              and identical(given, counted.0)
              and identical(totals, packed)
          }
          and bytes == counted.1.bytes_read
      }
  }

  // A round only follows one that had its full length, was shorter and left the matter open.
  claim before Inspection.add_round(inspection, bytes, _) {
    not rule.settles(inspection) and every index, outcome in inspection.outcomes {
      outcome.bytes == length_of_round(options.word_bits, index) and outcome.bytes < bytes
    }
  }

  // The harm: an input that has failed is read for ever. The lengths double, so this bounds them.
  claim before Inspection.add_round(inspection, bytes, _) {
    if not rule.keep_going and inspection.first_failed is some(first) { bytes <= 256 * first.bytes }
  }

  // Nor is one read for ever after an earlier input has failed.
  claim before Inspection.add_round(inspection, bytes, _) {
    if not rule.keep_going
        and inspection.first_failed is none
        and rule.first_failed_length is some(earlier)
        and (any Input.open returned opened { opened.may_never_end() }) {
      inspection.outcomes.is_empty() or bytes <= 256 * earlier
    }
  }

  // The last round covers all that was read.
  claim if succeeds {
    every Input.count_up_to returned counted {
      result.outcomes.last() is some(outcome) and counted.1.bytes_read <= outcome.bytes
    }
  }

  // It only stops when a failure is settled, at --max-bytes, or when the input runs out. Or else it
  // was cut off, which takes an earlier input's failure.
  claim if succeeds {
    match result.ending {
      :settled => rule.settles(result)
      :ran_out => (options.max_bytes is some(most) and result.bytes() == most.bytes)
        or any Input.count_up_to(_, goal) returned counted { counted.1.bytes_read < goal }
      :cut_off => rule.cuts_off(result)
        and any Input.open returned opened { opened.may_never_end() }
      none => false
    }
  }

  // The harm: a pass for under 288 whole words, or less than --max-bytes or some --lag needs.
  claim if succeeds and result.verdict() == :passed {
    any Input.count_up_to returned counted {
      counted.1.bytes_read / (options.word_bits / 8) >= 288
        and (if options.max_bytes is some(most) { counted.1.bytes_read >= most.bytes })
        and every lag in options.lags {
          counted.1.bytes_read / (options.word_bits / 8) - lag >= 256
        }
    }
  }

  // The harm: a verdict on a mixture of two versions of a file. Unless a test has failed, the input
  // is checked for changes, and nothing is read after that.
  claim if succeeds {
    (result.first_failed is none) == (Input.check_unchanged returned _)
  }

  claim before Input.check_unchanged(input) { is_read_from_start(input) }
  claim before Input.count_up_to { Input.check_unchanged never called }

  plan = Plan.new(options.word_bits, options.lags)
  request = Request { lags: options.lags, max_bytes: options.max_bytes?.bytes }
  var input = Input.open(file?.path(), plan, max_bytes: request.max_bytes)
  suite = Suite.new(options.selection(), options.lags)
  var inspection = Inspection.new(suite, options.odds, request, options.inputs())

  loop {
    invariant inspection.suite == suite and inspection.odds == options.odds
    invariant inspection.inputs == options.inputs()
    invariant input.plan == plan and is_read_from_start(input)
    invariant Inspection.add_round.calls.size == inspection.outcomes.size
    invariant io.write_stdout.calls.size
      == if progress == :quiet { 0 } else { inspection.outcomes.size }
    invariant input.bytes_read == (inspection.outcomes.last()?.bytes else 0)
    invariant every Input.count_up_to returned counted { counted.1.bytes_read <= input.bytes_read }
    invariant every index, outcome in inspection.outcomes {
      outcome.bytes == length_of_round(options.word_bits, index) <= input.bytes_read
    }

    invariant not rule.settles(inspection) and inspection.ending is none
    invariant every Input.open returned opened { opened.may_never_end() == input.may_never_end() }
    invariant if input.may_never_end() {
      inspection.outcomes.is_empty() or not rule.cuts_off(inspection)
    }

    length = inspection.next_length()
    goal = if options.max_bytes is some(most) { min(length, most.bytes) } else { length }
    (totals, rest) = input.count_up_to(goal)
    input = rest

    // An input that ends just where the last round did has nothing new to test.
    if inspection.outcomes.last()?.bytes != input.bytes_read {
      inspection.add_round(input.bytes_read, suite.tallies(plan, totals))
      progress.show(inspection)
    }

    if rule.ending(inspection, length, input.may_never_end()) is some(ending) {
      inspection.end(ending)
      break
    }
  }

  if inspection.first_failed is none { input.check_unchanged() }
  inspection
}

// Writes the full report, or the tallies.
fn inspect_one(options: Options) -> Verdict {
  claim run_rounds.calls.size == 1
  claim before run_rounds(given, file, rule, progress) {
    identical(given, options)
      and identical(file, options.files.first())
      and rule == StoppingRule { keep_going: options.keep_going, first_failed_length: none }
      and progress != :quiet
  }

  claim if succeeds { has_had_no_error() }
  claim if succeeds {
    every run_rounds returned inspection { result == inspection.verdict() }
  }

  rule = StoppingRule { keep_going: options.keep_going }
  progress: Progress = if options.tallies { :tallies } else { :rows }
  inspection = run_rounds(options, options.files.first(), rule, progress)
  if not options.tallies { io.write_stdout(report.conclusion(inspection)) }
  inspection.verdict()
}

// Writes a line for each file, and then one conclusion.
fn inspect_several(options: Options) -> Verdict {
  // Each file is tested in its turn, with the same options, until there's an error.
  claim before run_rounds(given, file, rule, progress) {
    identical(given, options)
      and identical(file, options.files.get(run_rounds.calls.size))
      and rule.keep_going == options.keep_going
      and progress == :quiet
      and run_rounds never failed
      and has_had_no_error()
  }

  claim if succeeds {
    run_rounds.calls.size == options.files.size and run_rounds never failed and has_had_no_error()
  }

  claim if succeeds { sums_up_inputs(result) }

  // The harm: a pass in words, although some file didn't pass.
  claim before report.conclusion_of_files(of_files, _) {
    of_files.size == options.files.size
      and run_rounds.calls.size == options.files.size
      and run_rounds never failed
      and every run_rounds returned inspection { of_files.has(inspection.verdict()) }
  }

  suite = Suite.new(options.selection(), options.lags)
  io.write_stdout("{report.first_line(suite, options.odds)}\n")

  var rule = StoppingRule { keep_going: options.keep_going }, of_files = List<Verdict>()
  for done, file in options.files {
    invariant of_files.size == done and run_rounds.calls.size == done
    invariant every run_rounds returned inspection { of_files.has(inspection.verdict()) }
    invariant every verdict in of_files {
      any run_rounds returned inspection { inspection.verdict() == verdict }
    }

    inspection = run_rounds(options, file, rule, :quiet)
    name = report.shown_name(system.raw_name_bytes(file.text()))
    io.write_stdout(concat([name, ": {report.summary(inspection)}\n"]))
    rule.remember(inspection)
    of_files.push(inspection.verdict())
  }

  io.write_stdout(report.conclusion_of_files(of_files, suite.selection))
  verdicts.overall(of_files)
}

// Says that the run failed just if some input did, and passed just if every input did.
spec fn sums_up_inputs(verdict: Verdict) -> Bool {
  (verdict == :failed) == (any run_rounds returned inspection { inspection.verdict() == :failed })
    and (verdict == :passed)
      == every run_rounds returned inspection { inspection.verdict() == :passed }
}

fn inspect(options: Options) -> Verdict {
  claim before run_rounds(given, file, _, progress) {
    identical(given, options)
      and identical(file, options.files.get(run_rounds.calls.size))
      and (progress == :quiet) == (options.files.size > 1)
  }

  claim if succeeds {
    run_rounds.calls.size == max(options.files.size, 1) and has_had_no_error()
  }

  // The harm: a pass by the exit code, although some file didn't pass.
  claim if succeeds { sums_up_inputs(result) }

  if options.files.size > 1 { inspect_several(options) } else { inspect_one(options) }
}

fn main() -> u8 {
  claim inspect called or cli.read<Options> failed _
  claim before inspect(given) {
    last cli.read<Options> returned parsed and identical(given, parsed)
  }

  claim if inspect returned :passed { result == 0 }
  claim if inspect returned :failed { result == 1 }
  claim if inspect returned :skipped { result == 3 }
  claim if inspect failed _ { result == 2 }

  // Input that couldn't be read or has changed, or output that was lost, is never taken for a
  // verdict.
  claim if not has_had_no_error() { result == 2 }

  options = cli.read<Options>("bit-inspector") catch e { return cli.report(e) }
  verdict = inspect(options) catch e { return io.report(2, "bit-inspector: {e}") }
  exit_code(verdict)
}
