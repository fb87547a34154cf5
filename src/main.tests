// Runs the real main on a simulated machine. The tests are in command/, in a file for each subject,
// and these are their helpers.
//
// command/inputs/ has the owner's samples. All but utf8_* and ascii_300 are text like that of
// `samples.six_bits`, in which only bits 0-5 are fair. One that's named six_bits_SIZE has no other
// fault, and is kept because a test expects its exact figures.
import server/scenarios { CommandResult, run_command }
import ./samples

// The machine has good.bin, which is 1,024 good words.
pub fn with_tool(scene: fn()) {
  scenarios.run(main, autostart: false, files: [("good.bin", samples.good(1024))], scene)
}

pub fn first_line(tested: Str = "32-bit words", measures: Int = 106, odds: Str = "1,000") -> Text {
  "Testing {tested} by {measures} measures. A good generator fails at most 1 run in {odds}.\n"
}

// Most of the owner's samples are run with -w 8 --bits 0-5.
pub const six_bits_line: Text = first_line("bits 0-5 of 8-bit words", 54)

const column_names: Str =
  "             length   passed   failed  skipped    tried    limit    worst\n"

// Returns the result of a run on one input. `rest` begins with the table's first row.
pub fn full_report(exit_code: u8, first: Str, rest: Str) -> CommandResult {
  legend = "The limit and the worst result are in standard deviations (sd).\n"
  CommandResult { exit_code, stdout: "{first}{legend}\n{column_names}{rest}\n" }
}

// Returns the result of a run on several files. `rest` begins with the first file's line.
pub fn short_report(exit_code: u8, first: Str, rest: Str) -> CommandResult {
  CommandResult { exit_code, stdout: "{first}\n{rest}\n" }
}

// Returns the first column of a full report's table, which ends at a blank line.
pub fn lengths(stdout: Str) -> List<Text> {
  (_, some(rest)) = stdout.cut_text(column_names) else panic("there's no table in {stdout}")
  rest.cut_text("\n\n").0.lines().map(row => row.words().list()[..2].join(" "))
}

test "a good generator passes, from a file or from standard input" with scenarios {
  expected = """
    Testing 32-bit words by 106 measures. A good generator fails at most 1 run in 1,000.
    The limit and the worst result are in standard deviations (sd).

                 length   passed   failed  skipped    tried    limit    worst
                  2 KiB     3234        0      264     3234     5.77     3.76
                  4 KiB     3267        0      231     6501     6.01     3.78

    PASSED: no trouble in 4 KiB (1,024 words).
    Skipped for lack of data: 231 tests, starting with agreement at 1,024 words.

    """

  with_tool(() => {
    expect run_command("good.bin") == CommandResult { stdout: expected }
    expect run_command(each("", "-"), input: samples.good(1024))
      == CommandResult { stdout: expected }
  })
}
