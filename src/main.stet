// bit-inspector [FILE...]
//
// Tests a random generator's output at doubling lengths, and reports where it goes wrong.
import cli
import io
import settings
import system
import ./inspections { Inspection, Request }
import ./measures { Lag, Plan, Position, Width }
import ./packing { Suite }
import ./reading { Input }
import ./report
import ./rounds { InputCount }
import ./running { Progress }
import ./selection { BitList, Selection }
import ./stopping { StoppingRule }
import ./verdicts { Odds, Verdict }

// Tests a random generator's raw binary output, from each FILE or from standard input.
// Exits with 0 if it passed, 1 if it failed, 2 on an error, and 3 if there was too little to test.
// Several files, such as one for each seed, get a line each and one verdict. All have to pass.
// Each is tested by itself with the same options, but --odds is for the whole run.
// A pass needs 288 words, 256 more than each --lag, and all of --max-bytes if that's given.
// Leave out --max-bytes to test an input of any length.
// Without -k, a failure ends the reading once it's traced to a bit, or at 256 times its length.
// That limit also cuts off any later pipe or device, unless --max-bytes is given.
// A file that changes while it's read is an error, unless one of its tests has failed.
// With --bits, distances count chosen bits, but lengths and --lag are still in the input's words.
data Options {
  files: List<cli.FileOrDash>,
  word_bits: Width = 32,  // the size of a little-endian word: 8, 16, 32 or 64
  bits: BitList?,         // test just these bit positions, such as 0-30 or 0-3,8,12-15
  odds: Odds = 1000,      // let a good generator fail at most 1 run in N
  lags: List<Lag>,        // also test agreement at this many words, such as a suspected period
  max_bytes: ByteCount?,  // test this much input, such as 4096, 64M or 1G, and no less for a pass
  keep_going: Bool,       // read on after a failure, even once it's traced to a bit position
  tallies: Bool,          // list every test as tab-separated values, in place of the report
}
  where bits is not some(list) or list.fits(word_bits), "--bits has a position outside the word",
    files.size <= 1 or not tallies, "--tallies can't be used with several files",
    files.size <= 1 or files.all(file => file.file() is not none), "- can't be one of several files"

Options is cli.Cli {
  files as "FILE",
  word_bits as "-w --word-bits",
  bits as "--bits LIST",
  lags as "--lag WORDS",
  max_bytes as "-n --max-bytes SIZE",
  keep_going as "-k --keep-going"
}

// With no file, the one input is standard input.
fn Options.inputs(self) -> InputCount { max(@files.size, 1) }

fn Options.selection(self) -> Selection {
  claim result.width == @word_bits
  claim every position: Position {
    result.positions.has(position)
      == if @bits is some(list) { list.positions.has(position) } else { position < @word_bits }
  }

  list = @bits else return Selection.all(@word_bits)
  Selection.new(@word_bits, list.positions)
}

fn Options.suite(self) -> Suite { Suite.new(@selection(), @lags) }

// Says that an inspection has the measures and the odds that were asked for, which all the files
// share, and holds its verdict to every --lag and to --max-bytes.
spec fn Options.ask_for(self, inspection: Inspection) -> Bool {
  inspection.suite == Suite.new(@selection(), @lags)
    and inspection.width() == @word_bits
    and inspection.odds == @odds
    and inspection.inputs == max(@files.size, 1)
    and inspection.request == Request { lags: @lags, max_bytes: @max_bytes?.bytes }
}

data ByteCount { bytes: Size }

ByteCount is Shown {
  fn text(self) -> Text { "{@bytes}" }
}

ByteCount is FromText {
  misfit = "must be a size, such as 4096, 64M or 1G"

  fn read(text: Str) -> ByteCount? {
    ByteCount { bytes: try Size.of(try settings.SizeBase.binary.parse_size(text)) }
  }
}

table exit_code(verdict: Verdict) -> u8 {
  :passed  => 0
  :failed  => 1
  :skipped => 3
}

// Says that this was just opened, or is what an earlier count left of it.
spec fn is_read_from_start(input: Input) -> Bool {
  (any Input.open returned opened { identical(input, opened) and input.bytes_read == 0 })
    or any Input.count_up_to returned counted { identical(input, counted.1) }
}

spec fn has_had_no_error() -> Bool {
  Input.open never failed
    and Input.count_up_to never failed
    and Input.check_unchanged never failed
    and io.write_stdout never failed
}

// Opens and tests one input, which is standard input if there's no file.
fn inspect_input(
  options: Options,
  file: cli.FileOrDash?,
  rule: StoppingRule,
  progress: Progress,
) -> Inspection {
  // It reads the input that was named, and takes the standard measures and every --lag.
  claim before Input.open(path, opened_for, _, most) {
    identical(path, file?.path())
      and opened_for == Plan.new(options.word_bits, options.lags)
      and most == options.max_bytes?.bytes
  }

  // It runs the rounds once, as it was asked to, and nothing else here counts, judges or writes.
  claim if succeeds { running.run_rounds.calls.size == 1 }
  claim before running.run_rounds(_, _, given, shown) { given == rule and shown == progress }
  claim before Inspection.add_round(so_far, _, _) { options.ask_for(so_far) }
  claim never uses Input.count_up_to except [running.run_rounds]
  claim never uses Inspection.add_round except [running.run_rounds]
  claim never uses io.write_stdout except [running.run_rounds]

  // It returns what they found, unless there was an error.
  claim if succeeds { has_had_no_error() }
  claim if succeeds { options.ask_for(result) }
  claim if succeeds {
    every running.run_rounds(_, inspection) returned _ { identical(result, inspection) }
  }

  // The harm: bits of another file. It opens one input, and counts nothing but that.
  claim Input.open.calls.size <= 1
  claim before Input.count_up_to(input, _) { is_read_from_start(input) }

  // The harm: a pass for under 288 whole words, or less than --max-bytes or some --lag needs.
  claim if succeeds and result.verdict() == :passed {
    any Input.count_up_to returned counted {
      words = counted.1.bytes_read / (options.word_bits / 8)
      words >= 288
        and (if options.max_bytes is some(most) { counted.1.bytes_read >= most.bytes })
        and every lag in options.lags { words - lag >= 256 }
    }
  }

  // The harm: a verdict on a mixture of two versions of a file. Unless a test has failed, the input
  // is checked for changes, and nothing is read after that.
  claim if succeeds {
    (result.first_failed is none) == (Input.check_unchanged returned _)
  }

  claim before Input.check_unchanged(input) { is_read_from_start(input) }
  claim before Input.count_up_to { Input.check_unchanged never called }

  request = Request { lags: options.lags, max_bytes: options.max_bytes?.bytes }
  plan = Plan.new(options.word_bits, options.lags)
  input = Input.open(file?.path(), plan, max_bytes: request.max_bytes)
  var inspection = Inspection.new(options.suite(), options.odds, request, options.inputs())

  finished = running.run_rounds(input, edit inspection, rule, progress)
  if inspection.first_failed is none { finished.check_unchanged() }
  inspection
}

// Writes the full report, or the tallies.
fn inspect_one(options: Options) -> Verdict {
  claim inspect_input.calls.size == 1
  claim before inspect_input(given, file, rule, progress) {
    identical(given, options)
      and identical(file, options.files.first())
      and rule == StoppingRule { keep_going: options.keep_going, first_failed_length: none }
      and progress != :quiet
  }

  claim if succeeds { has_had_no_error() }
  claim if succeeds {
    every inspect_input returned inspection { result == inspection.verdict() }
  }

  rule = StoppingRule { keep_going: options.keep_going }
  progress: Progress = if options.tallies { :tallies } else { :rows }
  inspection = inspect_input(options, options.files.first(), rule, progress)
  if not options.tallies { io.write_stdout(report.conclusion(inspection)) }
  inspection.verdict()
}

// Writes a line for each file, and then one conclusion.
fn inspect_several(options: Options) -> Verdict {
  // Each file is tested in its turn, with the same options, until there's an error.
  claim before inspect_input(given, file, rule, progress) {
    identical(given, options)
      and identical(file, options.files.get(inspect_input.calls.size))
      and rule.keep_going == options.keep_going
      and progress == :quiet
      and inspect_input never failed
      and has_had_no_error()
  }

  claim if succeeds {
    inspect_input.calls.size == options.files.size
      and inspect_input never failed
      and has_had_no_error()
  }

  claim if succeeds { sums_up_inputs(result) }

  // The harm: a pass in words, although some file didn't pass.
  claim before report.conclusion_of_files(of_files, _) {
    of_files.size == options.files.size
      and inspect_input.calls.size == options.files.size
      and inspect_input never failed
      and every inspect_input returned inspection { of_files.has(inspection.verdict()) }
  }

  suite = options.suite()
  io.write_stdout("{report.first_line(suite, options.odds)}\n")

  var rule = StoppingRule { keep_going: options.keep_going }, of_files = List<Verdict>()
  for file in options.files {
    invariant every inspect_input returned inspection { of_files.has(inspection.verdict()) }
    invariant every verdict in of_files {
      any inspect_input returned inspection { inspection.verdict() == verdict }
    }

    inspection = inspect_input(options, file, rule, :quiet)
    name = report.shown_name(system.raw_name_bytes(file.text()))
    io.write_stdout(concat([name, ": {report.summary(inspection)}\n"]))
    rule.remember(inspection)
    of_files.push(inspection.verdict())
  }

  io.write_stdout(report.conclusion_of_files(of_files, suite.selection))
  verdicts.overall(of_files)
}

// Says that the run failed just if some input did, and passed just if every input did.
spec fn sums_up_inputs(verdict: Verdict) -> Bool {
  (verdict == :failed)
      == (any inspect_input returned inspection { inspection.verdict() == :failed })
    and (verdict == :passed)
      == every inspect_input returned inspection { inspection.verdict() == :passed }
}

fn inspect(options: Options) -> Verdict {
  claim before inspect_input(given, file, _, progress) {
    identical(given, options)
      and identical(file, options.files.get(inspect_input.calls.size))
      and (progress == :quiet) == (options.files.size > 1)
  }

  claim if succeeds {
    inspect_input.calls.size == max(options.files.size, 1) and has_had_no_error()
  }

  // The harm: a pass by the exit code, although some file didn't pass.
  claim if succeeds { sums_up_inputs(result) }

  if options.files.size > 1 { inspect_several(options) } else { inspect_one(options) }
}

fn main() -> u8 {
  claim inspect called or cli.read<Options> failed _
  claim before inspect(given) {
    last cli.read<Options> returned parsed and identical(given, parsed)
  }

  claim if inspect returned :passed { result == 0 }
  claim if inspect returned :failed { result == 1 }
  claim if inspect returned :skipped { result == 3 }
  claim if inspect failed _ { result == 2 }

  // Input that couldn't be read or has changed, or output that was lost, is never taken for a
  // verdict.
  claim if not has_had_no_error() { result == 2 }

  options = cli.read<Options>("bit-inspector") catch e { return cli.report(e) }
  verdict = inspect(options) catch e { return io.report(2, "bit-inspector: {e}") }
  exit_code(verdict)
}
