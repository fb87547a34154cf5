// These tests run the real main on a simulated machine.
import file_details
import random
import sim
import server/scenarios { CommandResult, main_host, run_command, write_file }
import ./samples { six_bits }

fn with_tool(scene: fn()) {
  scenarios.run(main, autostart: false, files: [("good.bin", samples.good(1024))], scene)
}

fn first_line(tested: Str = "32-bit words", measures: Int = 106, odds: Str = "1,000") -> Text {
  "Testing {tested} by {measures} measures. A good generator fails at most 1 run in {odds}.\n"
}

// Most of the owner's samples are run with -w 8 --bits 0-5.
const six_bits_line: Text = first_line("bits 0-5 of 8-bit words", 54)

const column_names: Str =
  "             length   passed   failed  skipped    tried    limit    worst\n"

// Returns the result of a run on one input. `rest` begins with the table's first row.
fn full_report(exit_code: u8, first: Str, rest: Str) -> CommandResult {
  legend = "The limit and the worst result are in standard deviations (sd).\n"
  CommandResult { exit_code, stdout: "{first}{legend}\n{column_names}{rest}\n" }
}

// Returns the result of a run on several files. `rest` begins with the first file's line.
fn short_report(exit_code: u8, first: Str, rest: Str) -> CommandResult {
  CommandResult { exit_code, stdout: "{first}\n{rest}\n" }
}

// Returns the first column of a full report's table, which ends at a blank line.
fn lengths(stdout: Str) -> List<Text> {
  (_, some(rest)) = stdout.cut_text(column_names) else panic("there's no table in {stdout}")
  rest.cut_text("\n\n").0.lines().map(row => row.words().list()[..2].join(" "))
}

test "a good generator passes, from a file or from standard input" with scenarios {
  expected = """
    Testing 32-bit words by 106 measures. A good generator fails at most 1 run in 1,000.
    The limit and the worst result are in standard deviations (sd).

                 length   passed   failed  skipped    tried    limit    worst
                  2 KiB     3234        0      264     3234     5.77     3.76
                  4 KiB     3267        0      231     6501     6.01     3.78

    PASSED: no trouble in 4 KiB (1,024 words).
    Skipped for lack of data: 231 tests, starting with agreement at 1,024 words.

    """

  with_tool(() => {
    expect run_command("good.bin") == CommandResult { stdout: expected }
    expect run_command(each("", "-"), input: samples.good(1024))
      == CommandResult { stdout: expected }
  })
}

test "the last length is the whole input, even if it ends inside a word" with scenarios {
  with_tool(() => {
    input = samples.good(1025)[..4097]

    expect lengths(run_command("", input).stdout) == ["2 KiB", "4 KiB", "4,097 B"]
    expect lengths(run_command("-w 64", input).stdout) == ["4 KiB", "4,097 B"]
    expect lengths(run_command("-w 8", input[..1500]).stdout) == ["512 B", "1 KiB", "1,500 B"]
  })
}

test "an input or a limit that's a byte either side of a length ends just there" with scenarios {
  (size, expected) =
    each((1023, "512 B, 1,023 B"), (1024, "512 B, 1 KiB"), (1025, "512 B, 1 KiB, 1,025 B"))

  with_tool(() => {
    expect lengths(run_command("-w 8", samples.good(300)[..size]).stdout).join(", ") == expected
    expect lengths(run_command("-w 8 -n {size} good.bin").stdout).join(", ") == expected
  })
}

test "too little data isn't a pass" with scenarios {
  with_tool(() => {
    result = run_command("", input: samples.good(each(0, 255, 256, 287)))

    expect result.exit_code == 3 and not result.stdout.contains("PASSED")
    expect result.stdout.ends_with("B is too little to test. It takes at least 288 words.\n")
  })
}

test "a stuck bit fails once its 256th word is whole, but a pass takes 288" with scenarios {
  with_tool(() => {
    top_bit_stuck = samples.words(256, 1, (word, _) => word | (1 << 31))
    result = run_command("", input: top_bit_stuck[..each(1021, 1022, 1023)])

    expect result.exit_code == 3
    expect result.stdout.ends_with("B is too little to test. It takes at least 288 words.\n")
    expect run_command("", input: top_bit_stuck).exit_code == 1
    expect run_command("", input: samples.good(288)[..each(1024, 1151)]).exit_code == 3
    expect run_command("", input: samples.good(288)).exit_code == 0
  })
}

// Bit 0 of this generator just alternates.
fn congruential(count: Size, seed: u32) -> List<u8> {
  samples.words(count, 1, (_, earlier) => 1_664_525 *% (earlier.last() else seed) +% 1_013_904_223)
}

test "a generator whose words were never compared doesn't pass" with scenarios {
  with_tool(() => {
    for seed in 1..=3 { write_file("{seed}.bin", congruential(256, u32(seed))) }

    expect run_command(each("1.bin", "1.bin 2.bin 3.bin")).exit_code == 3
    expect run_command("", congruential(257, 1)).exit_code == 1
  })
}

test "it reports the length at which trouble first appears" with scenarios {
  with_tool(() => {
    input =
      samples.words(4096, 1, (word, earlier) => if earlier.size < 1024 { word } else { word | 8 })
    result = run_command("", input)

    expect result.exit_code == 1
    expect result.stdout.contains("\nFAILED: trouble first appears at 8 KiB (2,048 words).\n")
  })
}

test "it stops once a position is to blame, unless it's told to keep going" with scenarios {
  with_tool(() => {
    input = samples.words(2048, 1, (word, _) => word | 8)
    stopped = run_command("", input)
    finished = run_command("--keep-going", input)

    expect lengths(stopped.stdout) == ["2 KiB"]
    expect lengths(finished.stdout) == ["2 KiB", "4 KiB", "8 KiB"]
    for result in [stopped, finished] {
      expect result.exit_code == 1
      expect result.stdout.contains("trouble first appears at 2 KiB (512 words).\n")
      expect result.stdout.contains("Bit positions involved: 3\n")
    }
  })
}

test "it reads on after a pooled test fails, to find the positions" with scenarios {
  with_tool(() => {
    // Every bit is 1 about 53% of the time.
    var rng = random.new(7)
    input = samples.words(1 << 15, 1, (word, _) => {
      var extra = u32.max_value()
      for _ in 0..4 { extra &= u32.wrap(rng.next()) }
      word | extra
    })

    report = run_command("", input).stdout
    (first, some(last)) =
      report.cut_text("No bit position fails by itself.\n") else panic("{report}")

    expect first.contains("trouble first appears at 2 KiB")
    expect last.contains("Bit positions involved: ")
    expect not lengths(report).has("128 KiB")
  })
}

test "--max-bytes sets the last length" with scenarios {
  with_tool(() => {
    expect lengths(run_command("good.bin -n 2K").stdout) == ["2 KiB"]
    expect lengths(run_command("good.bin -n 3000").stdout) == ["2 KiB", "3,000 B"]
    expect lengths(run_command("good.bin -n 1G").stdout) == ["2 KiB", "4 KiB"]
    expect run_command("good.bin -n 0").exit_code == 3
  })
}

test "--lag finds a repeat at a distance that isn't a standard one" with scenarios {
  with_tool(() => {
    input = samples.words(1024, 1, (word, earlier) => {
      if earlier.size < 607 { word } else { (word & ~4) | (earlier[earlier.size - 607] & 4) }
    })

    expect run_command("", input).exit_code == 0

    report = run_command("--lag 607 --lag 4294967296", input).stdout
    expect report.contains("Bit positions involved: 2\n")
    expect report.contains("bit 2 equals itself from 607 words earlier: 417 of 417 (100.000%)\n")
  })
}

test "--tallies lists every test" with scenarios {
  with_tool(() => {
    result = run_command("--tallies -w 8", input: List.filled(256, u8(0b0000_0001)))
    lines = result.stdout.lines()

    expect result.exit_code == 1 and lines.size == 1 + 58 * 9
    expect lines[0] == "bytes\tmeasure\tdistance\tposition\ttrials\thits\tverdict"
    expect lines[1] == "256\tbalance\t0\tpooled\t2048\t256\tfailed"
    expect lines[2] == "256\tbalance\t0\t0\t256\t256\tfailed"
    expect lines[11] == "256\ttransitions\t1\t0\t255\t255\tskipped"
    expect lines.last() == "256\tagreement\t524288\t7\t0\t0\tskipped"
  })
}

test "longer odds raise the limit" with scenarios {
  with_tool(() => {
    expect run_command("good.bin --odds 1000000000").stdout.contains("     3234     7.81 ")
  })
}

test "errors exit with 2, and give no verdict" with scenarios {
  with_tool(() => {
    expect run_command("x")
      == CommandResult { exit_code: 2, stderr: "bit-inspector: \"x\": no such file or folder\n" }

    result =
      run_command(each("-w 7", "-w 128", "--odds 1", "--lag 0", "-n lots", "-n -1", "good.bin -"))
    expect result.exit_code == 2 and result.stdout == ""
  })
}

// The tests from here on are about getting no pass for less than was asked for. At these odds, the
// owner's samples of text can pass for random bytes.
const lenient: Str = "-w 8 --odds 1000000000000"

const utf8_300: [u8] = embed "command/inputs/utf8_300.txt"
const utf8_512: [u8] = embed "command/inputs/utf8_512.txt"

fn lenient_report(exit_code: u8, measures: Int, rest: Str) -> CommandResult {
  full_report(exit_code, first_line("8-bit words", measures, "1,000,000,000,000"), rest)
}

test "just enough for a lag and for --max-bytes is a pass" with scenarios {
  with_tool(() => {
    result = run_command("{lenient} --lag 44 --max-bytes 300", utf8_300)

    expect result == lenient_report(0, 59, """
                    300 B      432        0       99      432     8.41     7.58

      PASSED: no trouble in 300 B (300 words).
      Skipped for lack of data: 99 tests, starting with agreement at 64 words.
      """)
  })
}

test "a lag that's one word short isn't a pass" with scenarios {
  with_tool(() => {
    result = run_command("{lenient} --lag 45", utf8_300)

    expect result == lenient_report(3, 59, """
                    300 B      423        0      108      423     8.41     7.58

      SKIPPED: no trouble in 300 B (300 words), but that is too little for what was asked.
      Agreement at 45 words takes at least 301 words.
      Skipped for lack of data: 108 tests, starting with agreement at 45 words.
      """)
  })
}

test "a standard distance can't be skipped once it's named" with scenarios {
  with_tool(() => {
    write_file("out.bin", utf8_300)
    result = run_command("{lenient} --lag 64 --lag 2 out.bin")

    expect result == lenient_report(3, 58, """
                    300 B      423        0       99      423     8.41     7.58

      SKIPPED: no trouble in 300 B (300 words), but that is too little for what was asked.
      Agreement at 64 words takes at least 320 words.
      Skipped for lack of data: 99 tests, starting with agreement at 64 words.
      """)
  })
}

test "a lag takes whole words, of any size, and with --tallies too" with scenarios {
  (width, lag) = (each(8, 16, 32, 64), each(1, 33, 300))
  input = samples.good(2000)[..(lag + 256) * width / 8]

  with_tool(() => {
    for (size, is_short) in [(input.size, false), (input.size - 1, true)] {
      listed = run_command("-w {width} --lag {lag} --tallies", input[..size])
      skipped = listed.stdout.lines().filter(line => {
        line.starts_with("{size}\tagreement\t{lag * width}\t") and line.ends_with("\tskipped")
      })

      expect listed.exit_code == if is_short or lag + 256 < 288 { 3 } else { 0 }
      expect skipped.is_empty() == not is_short and not listed.stdout.contains("SKIPPED")
    }
  })
}

test "a lag that --max-bytes leaves no room for isn't a pass" with scenarios {
  with_tool(() => {
    result = run_command("good.bin --lag 33 -n 1152")

    expect result.exit_code == 3
    expect result.stdout.contains("\nAgreement at 33 words takes at least 289 words.\nSkipped for ")
    expect run_command("good.bin --lag 1 -n 1K").stdout.ends_with(" at least 288 words.\n")
  })
}

test "a file that's one byte short of --max-bytes isn't a pass" with scenarios {
  with_tool(() => {
    write_file("out.bin", utf8_300)
    result = run_command("{lenient} --max-bytes 301 out.bin")

    expect result == lenient_report(3, 58, """
                    300 B      423        0       99      423     8.41     7.58

      SKIPPED: no trouble in 300 B (300 words), but that is too little for what was asked.
      The input ended before the 301 B of --max-bytes.
      Skipped for lack of data: 99 tests, starting with agreement at 64 words.
      """)
  })
}

test "nor is a pipe that ends early, just at one of the lengths" with scenarios {
  with_tool(() => {
    result = run_command("{lenient} --max-bytes 1G", utf8_512)

    expect result == lenient_report(3, 58, """
                    512 B      450        0       72      450     8.41     7.69

      SKIPPED: no trouble in 512 B (512 words), but that is too little for what was asked.
      The input ended before the 1 GiB of --max-bytes.
      Skipped for lack of data: 72 tests, starting with agreement at 512 words.
      """)
  })
}

test "each lag that fell short is listed once, shortest first, and then the size" with scenarios {
  with_tool(() => {
    result =
      run_command("{lenient} --lag 1000 --lag 45 --lag 44 --lag 1000 --max-bytes 1K", utf8_300)

    expect result == lenient_report(3, 61, """
                    300 B      432        0      117      432     8.41     7.58

      SKIPPED: no trouble in 300 B (300 words), but that is too little for what was asked.
      Agreement at 45 words takes at least 301 words.
      Agreement at 1,000 words takes at least 1,256 words.
      The input ended before the 1 KiB of --max-bytes.
      Skipped for lack of data: 117 tests, starting with agreement at 45 words.
      """)
  })
}

// This is ASCII, so bit 7 is always 0, and bit 5 is mostly 1.
const ascii_300: [u8] = embed "command/inputs/ascii_300.txt"

test "a failure is reported as one, however short the input fell" with scenarios {
  with_tool(() => {
    result = run_command("{lenient} --lag 1000 --max-bytes 1M", ascii_300)

    expect result == lenient_report(1, 59, """
                    300 B      385       38      108      423     8.41    17.32

      FAILED: trouble first appears at 300 B (300 words).

      At 300 B, 38 tests fail.
      Bit positions involved: 7
      Suspects, still within the limit: 5
           bit   failed    worst  the worst test
             7       33    17.32  bit 7 is 1: 0 of 300 (0.000%)
        pooled        5     8.84  agreement at 31 words: 1,281 of 2,152 (59.526%)
      Bit positions that are always 0: 7. If that's by design, try --bits 0-6.
      Skipped for lack of data: 108 tests, starting with agreement at 64 words.
      """)
  })
}

test "under 288 words, the report only says that there's too little to test" with scenarios {
  with_tool(() => {
    result = run_command("{lenient} --lag 1000 --max-bytes 1K", utf8_512[..130])

    expect result == lenient_report(3, 59, """
                    130 B        0        0      531        0        -        -

      SKIPPED: 130 B is too little to test. It takes at least 288 words.
      """)
  })
}

test "--max-bytes is met to the byte, by a file or a pipe, and with --tallies too" with scenarios {
  (size, exit_code) = each((2048, 0), (4095, 0), (4096, 0), (4097, 3), (8192, 3))
  command = "-n {size} {each("good.bin", "-")} {each("", "--tallies", "--keep-going")}"

  with_tool(() => {
    expect run_command(command, input: samples.good(1024)).exit_code == exit_code
  })
}

test "with --keep-going, a failure's report is the same when the input falls short" with scenarios {
  input = samples.words(1024, 1, (word, _) => word | 1)

  with_tool(() => {
    result = run_command("-k --lag 1024 -n 1M", input)

    expect result.exit_code == 1
    expect result == run_command("-k --lag 1024", input) and not result.stdout.contains("SKIPPED")
  })
}

// The tests from here on are about --bits. In the owner's samples, only each byte's low six bits
// are fair.
const six_bits_511: [u8] = embed "command/inputs/six_bits_511.txt"
const six_bits_521: [u8] = embed "command/inputs/six_bits_521.txt"
const six_bits_575: [u8] = embed "command/inputs/six_bits_575.txt"
const six_bits_600: [u8] = embed "command/inputs/six_bits_600.txt"
const six_bits_1061: [u8] = embed "command/inputs/six_bits_1061.txt"
const six_bits_1152: [u8] = embed "command/inputs/six_bits_1152.txt"
const six_bits_1200: [u8] = embed "command/inputs/six_bits_1200.txt"

test "a stuck bit that's left out doesn't prevent a pass" with scenarios {
  with_tool(() => {
    result = run_command("-w 8 --bits 0-5", six_bits_600)

    expect result == full_report(0, six_bits_line, """
                    512 B      322        0       56      322     5.40     3.26
                    600 B      322        0       56      644     5.52     3.17

      PASSED: no trouble in bits 0-5 of 600 B (600 words).
      Skipped for lack of data: 56 tests, starting with agreement at 512 words.
      """)
  })
}

// In 16-bit words, bit 8 is a copy of bit 3, and bit 0 is a copy of bit 11 of the word before.
const copies_across_gaps: [u8] = embed "command/inputs/copies_across_gaps.txt"

test "distances count chosen bits, and positions keep their own numbers" with scenarios {
  with_tool(() => {
    write_file("out.bin", copies_across_gaps)
    result = run_command("-w 16 --bits '8-11, 0-3,2' out.bin")

    expect result == full_report(1, first_line("bits 0-3, 8-11 of 16-bit words", 58), """
                    600 B      420        3       99      423     5.40    17.32

      FAILED: trouble first appears at 600 B (300 words).

      At 600 B, 3 tests fail.
      Bit positions involved: 0, 3, 8, 11
           bit   failed    worst  the worst test
             0        1    17.29  bit 0 differs from bit 11 from 1 word earlier: 0 of 299 (0.000%)
             3        1    17.32  bit 8 differs from bit 3 in the same word: 0 of 300 (0.000%)
             8        1    17.32  bit 8 differs from bit 3 in the same word: 0 of 300 (0.000%)
            11        1    17.29  bit 0 differs from bit 11 from 1 word earlier: 0 of 299 (0.000%)
        pooled        1    12.64  transitions: 890 of 2,399 (37.099%)
      Skipped for lack of data: 99 tests, starting with agreement at 64 words.
      """)
  })
}

test "one chosen bit has a pooled test too, and transitions stands in for --lag 1" with scenarios {
  distances = List.filled_by(33, i => i) + List.filled_by(11, i => 64 << i)
  hits = [
    131, 118, 122, 147, 134, 139, 120, 121, 132, 127, 121, 120, 114, 126, 114, 122, 130, 118,
    124, 122, 112, 118, 122, 131, 130, 109, 122, 113, 98, 111, 118, 117, 106, 102, 62, 4, 0, 0,
    0, 0, 0, 0, 0, 0,
  ]

  var stdout = "bytes\tmeasure\tdistance\tposition\ttrials\thits\tverdict\n"
  for index, distance in distances {
    measure = ["balance", "transitions", "agreement"][min(distance, 2)]
    tally = "{max(261 - distance, 0)}\t{hits[index]}"
    verdict = if distance <= 5 { "passed" } else { "skipped" }
    for position in ["pooled", "2"] {
      stdout.add("521\t{measure}\t{distance}\t{position}\t{tally}\t{verdict}\n")
    }
  }

  with_tool(() => {
    expect run_command("-w 16 --bits 2 --lag 1 --tallies", six_bits_521)
      == CommandResult { exit_code: 3, stdout }
  })
}

test "a pass takes 288 whole words, whichever bits are chosen" with scenarios {
  with_tool(() => {
    result = run_command("-w 16 --bits 0-4", six_bits_511)

    expect result == full_report(3, first_line("bits 0-4 of 16-bit words", 52), """
                    511 B       16        0      296       16     4.71     3.38

      SKIPPED: 511 B is too little to test. It takes at least 288 words.
      """)
  })
}

test "--lag and --max-bytes are still in the input's own words and bytes" with scenarios {
  with_tool(() => {
    write_file("out.bin", six_bits_1200)
    result = run_command("--bits 25 --lag 45 --max-bytes 2K out.bin")

    expect result == full_report(3, first_line("bit 25 of 32-bit words", 45), """
                  1,200 B       66        0       24       66     5.13     1.85

      SKIPPED: no trouble in 1,200 B (300 words), but that is too little for what was asked.
      Agreement at 45 words takes at least 301 words.
      The input ended before the 2 KiB of --max-bytes.
      Skipped for lack of data: 24 tests, starting with agreement at 45 words.
      """)
  })
}

test "a lag takes whole words too, though an unfinished one has all its trials" with scenarios {
  (lag, bits) = (each(32, 45), each("3", "0-7"))
  input = samples.good(lag + 256)

  with_tool(() => {
    short = run_command("--bits {bits} --lag {lag}", input[..input.size - 1])

    expect short.exit_code == 3 and short.stdout.contains(" takes at least {lag + 256} words.\n")
    expect run_command("--bits {bits} --lag {lag}", input).exit_code == 0
  })
}

test "a chosen bit that's stuck fails, even in an unfinished 256th word" with scenarios {
  input = samples.words(256, 1, (word, _) => word | 8)

  with_tool(() => {
    expect run_command("--bits {each("3", "0-7")}", input[..each(1021, 1024)]).exit_code == 1
  })
}

test "the PASSED line names a single chosen bit" with scenarios {
  with_tool(() => {
    report = run_command("--bits 5 good.bin").stdout

    expect report.contains("\nPASSED: no trouble in bit 5 of 4 KiB (1,024 words).\n")
  })
}

test "a bad list is an error that names --bits" with scenarios {
  command = each(
    "--bits 0-16 -w 16",
    "--bits 32",
    "-w 64 --bits 64",
    "--bits ''",
    "--bits 1,,2",
    "--bits 3-2",
    "--bits -1",
    "--bits x",
    "--bits",
  )

  with_tool(() => {
    result = run_command(command, six_bits_600[..40])

    expect result.exit_code == 2 and result.stdout == "" and result.stderr.contains("--bits")
  })
}

test "choosing every bit is exactly like leaving the option out" with scenarios {
  width = each(8, 64)
  options = "-w {width} {each("", "--tallies")}"
  input = each(samples.good(600), six_bits_1200 + six_bits_1200)

  with_tool(() => {
    expect run_command("{options} --bits 4-{width - 1},0-3", input) == run_command(options, input)
  })
}

test "what's in the bits that are left out changes nothing" (
  mask: u32,
  stuck: u32,
  cut: u8,
  is_listed: Bool,
) with scenarios {
  chosen = mask | (u32(1) << (cut % 32))
  positions = List.filled_by(32, bit => bit).filter(bit => ((chosen >> bit) & 1) == 1)
  list = positions.map(bit => "{bit}").join(",")
  command = "-k --bits {list} {if is_listed { "--tallies" } else { "" }}"
  size = 4 * 560 - Int(cut)

  // The bits that are left out are fair, all 0, all 1, or copies of their neighbors.
  inputs = List.filled_by(4, kind => samples.words(560, 1, (word, _) => {
    own = word & chosen & ~stuck
    own | ([word, 0, u32.max_value(), own.rotate_left(1)][kind] & ~chosen)
  }))

  with_tool(() => {
    expected = run_command(command, inputs[0][..size])
    expect expected.exit_code <= 1
    for input in inputs[1..] { expect run_command(command, input[..size]) == expected }
  })
}

test "a bit that's always 0 gets a hint, and still fails" with scenarios {
  with_tool(() => {
    result = run_command("-w 8 {each("--bits 4-7,0-3", "")}", six_bits_600)

    expect result == full_report(1, first_line("8-bit words", 58), """
                    512 B      335      115       72      450     5.40    22.63

      FAILED: trouble first appears at 512 B (512 words).

      At 512 B, 115 tests fail.
      Bit positions involved: 6-7
           bit   failed    worst  the worst test
             6       40    21.74  bit 6 is 1: 502 of 512 (98.047%)
             7       40    22.63  bit 7 is 1: 0 of 512 (0.000%)
        pooled       39    17.98  agreement at 15 words: 2,555 of 3,976 (64.261%)
      Bit positions that are always 0: 7. If that's by design, try --bits 0-6.
      Skipped for lack of data: 72 tests, starting with agreement at 512 words.
      """)
  })
}

test "the hint comes once, after the last table, and suggests chosen bits" with scenarios {
  with_tool(() => {
    result = run_command("-w 16 --bits 0-3,7-9,15 -k", six_bits_1061)

    expect result == full_report(1, first_line("bits 0-3, 7-9, 15 of 16-bit words", 58), """
                    1 KiB      334      116       72      450     5.40    22.63
                  1,061 B      334      116       72      900     5.65    23.04

      FAILED: trouble first appears at 1 KiB (512 words).

      At 1 KiB, 116 tests fail.
      Bit positions involved: 7, 15
           bit   failed    worst  the worst test
             7       40    22.63  bit 7 is 1: 0 of 512 (0.000%)
            15       40    22.63  bit 15 is 1: 0 of 512 (0.000%)
        pooled       40    17.50  agreement at 7 words: 2,576 of 4,040 (63.762%)

      At 1,061 B, 116 tests fail.
      Bit positions involved: 7, 15
           bit   failed    worst  the worst test
             7       40    23.04  bit 7 is 1: 0 of 531 (0.000%)
            15       40    23.02  bit 15 is 1: 0 of 530 (0.000%)
        pooled       40    17.78  agreement at 7 words: 2,670 of 4,189 (63.738%)
      Bit positions that are always 0: 7, 15. If that's by design, try --bits 0-3,8-9.
      Skipped for lack of data: 72 tests, starting with agreement at 512 words.
      """)
  })
}

fn hint_for(command: Str, input: [u8]) -> Text? {
  result = run_command(command, input)
  expect result.exit_code == 1

  copy try result.stdout.lines().first_where(line => line.contains("always 0"))
}

test "there's no hint if every chosen bit is 0, or a stuck bit is 1, or with --tallies"
    with scenarios {
  with_tool(() => {
    expect hint_for("", List.filled(2048, u8(0))) is none
    expect hint_for("-w 16 --bits {each("7", "7,15")}", six_bits_1061) is none
    expect hint_for("", samples.words(512, 1, (word, _) => word | 8)) is none
    expect hint_for("-w 8 --tallies", six_bits_600) is none
  })
}

test "the hint goes by the last length, where a single 1 takes a bit out of it" with scenarios {
  input = samples.words(1024, 1, (word, earlier) => if earlier.size == 600 { 8 } else { word & ~9 })

  with_tool(() => {
    expect hint_for("", input)
      == "Bit positions that are always 0: 0, 3. If that's by design, try --bits 1-2,4-31."
    expect hint_for("-k", input)
      == "Bit positions that are always 0: 0. If that's by design, try --bits 1-31."
    expect hint_for("-k --bits 1-31", input) is none
  })
}

test "the hint doesn't name a position whose balance was skipped" with scenarios {
  with_tool(() => {
    expect hint_for("-w 16", List.filled(511, u8(0)))
      == "Bit positions that are always 0: 0-7. If that's by design, try --bits 8-15."
  })
}

// The tests from here on are about several files.
test "several files get a line each, and one verdict" with scenarios {
  with_tool(() => {
    write_file("a.bin", samples.good(2048))
    write_file("b.bin", samples.words(2048, 2, (word, _) => word & 0x7fff_fff0))
    write_file("c.bin", samples.good(100, 3))

    expect run_command("a.bin b.bin c.bin") == short_report(1, first_line(), """
      a.bin: passed at 8 KiB (2,048 words). Skipped for lack of data: 198 tests.
      b.bin: failed at 2 KiB (512 words). Bit positions involved: 0-3, 31
      c.bin: too little at 400 B (100 words).

      FAILED: trouble in 1 of 3 files.
      """)
  })
}

test "it's only a pass if every file passed, in whatever order they come" with scenarios {
  names = List.filled_by(3, _ => copy each("good.bin", "bad.bin", "short.bin"))
  (failed, short) =
    (names.count(name => name == "bad.bin"), names.count(name => name == "short.bin"))
  (exit_code, verdict) = if failed > 0 {
    (1, "FAILED: trouble in {failed} of 3 files.")
  } else if short > 0 {
    (3, "SKIPPED: no trouble, but too little in {short} of 3 files.")
  } else {
    (0, "PASSED: no trouble in 3 files.")
  }

  with_tool(() => {
    write_file("bad.bin", samples.words(256, 1, (word, _) => word | 8))
    write_file("short.bin", samples.good(255))
    result = run_command(names.join(" "))
    lines = result.stdout.lines()

    expect result.exit_code == exit_code and lines[5..] == ["", verdict]
    expect lines[2..5].map(line => copy line.cut(':').0) == names
  })
}

test "no bit of one file is compared with a bit of another" with scenarios {
  // Joined, these would repeat after 512 words, and the odd byte would shift the stuck bit.
  with_tool(() => {
    write_file("a.bin", samples.good(512))
    write_file("odd.bin", [0xff])
    write_file("stuck.bin", samples.words(512, 2, (word, _) => word | 8))

    expect run_command("", samples.good(512) + samples.good(512)).exit_code == 1
    expect run_command("a.bin a.bin odd.bin stuck.bin").stdout.lines()[2..6] == [
      "a.bin: passed at 2 KiB (512 words). Skipped for lack of data: 264 tests.",
      "a.bin: passed at 2 KiB (512 words). Skipped for lack of data: 264 tests.",
      "odd.bin: too little at 1 B (0 words).",
      "stuck.bin: failed at 2 KiB (512 words). Bit positions involved: 3",
    ]
  })
}

test "the odds are for the whole run, so the limit allows for every file's tests" with scenarios {
  // Bit 0 is 1 in 322 of 512 words, which is 5.83 sd. The limit is 5.77 alone, and 5.89 for two.
  var rng = random.new(1), low_bits = List.filled(322, u32(1)) + List.filled(190, u32(0))
  rng.shuffle(edit low_bits)
  input = samples.words(512, 1, (word, earlier) => (word & ~1) | low_bits[earlier.size])

  with_tool(() => {
    write_file("close.bin", input)

    expect run_command("close.bin").exit_code == 1
    expect run_command("close.bin good.bin").exit_code == 0
    expect run_command("close.bin good.bin --odds 500").exit_code == 1
  })
}

test "a file that can't be read ends the run in its turn, even after a failure" with scenarios {
  (before, line) = each(
    ("", ""),
    ("a.bin", "a.bin: passed at 600 B (600 words). Skipped for lack of data: 56 tests.\n"),
    ("bad.bin", "bad.bin: failed at 256 B (256 words). Bit positions involved: 3\n"),
  )

  with_tool(() => {
    write_file("a.bin", six_bits(600))
    write_file("bad.bin", six_bits(256).map(byte => byte | 8))

    expect run_command("-w 8 --bits 0-5 {before} gone.bin a.bin") == CommandResult {
      exit_code: 2,
      stdout: "{six_bits_line}\n{line}",
      stderr: "bit-inspector: \"gone.bin\": no such file or folder\n",
    }
  })
}

test "several files can't go with --tallies or standard input" with scenarios {
  (command, message) = each(
    ("--tallies good.bin good.bin", "--tallies can't be used with several files"),
    ("-w 8 --bits 0-5 --tallies good.bin other.bin", "--tallies can't be used with several files"),
    ("good.bin -", "- can't be one of several files"),
    ("- good.bin", "- can't be one of several files"),
    ("- -", "- can't be one of several files"),
  )

  with_tool(() => {
    write_file("other.bin", six_bits(300))
    result = run_command(command, samples.good(1024))

    expect result.exit_code == 2 and result.stdout == "" and result.stderr.contains(message)
  })
}

// These are the owner's cases for several files.
test "each file has its own length, and is named as it was given" with scenarios {
  with_tool(() => {
    write_file("seed2.bin", six_bits(1024))
    write_file("runs/seed1.bin", six_bits(600, seed: 2))
    write_file("seed3.bin", six_bits(256, seed: 3))
    result = run_command("-w 8 --bits 0-5 seed2.bin runs/seed1.bin seed3.bin")

    expect result == short_report(3, six_bits_line, """
      seed2.bin: passed at 1 KiB (1,024 words). Skipped for lack of data: 49 tests.
      runs/seed1.bin: passed at 600 B (600 words). Skipped for lack of data: 56 tests.
      seed3.bin: too little at 256 B (256 words).

      SKIPPED: no trouble, but too little in 1 of 3 files.
      """)
  })
}

// Bit 2 of all 700 bytes is 0.
const bit_2_stuck: [u8] = embed "command/inputs/bit_2_stuck.txt"

// These 1,124 bytes repeat after 512.
const period_512: [u8] = embed "command/inputs/period_512.txt"

test "a file that fails doesn't stop the later ones" with scenarios {
  with_tool(() => {
    write_file("a.bin", bit_2_stuck)
    write_file("b.bin", six_bits(600))
    write_file("c.bin", six_bits(100, seed: 2))
    write_file("d.bin", period_512)
    result = run_command("-w 8 --bits 0-5 a.bin b.bin c.bin d.bin")

    expect result == short_report(1, six_bits_line, """
      a.bin: failed at 512 B (512 words). Bit positions involved: 2
      b.bin: passed at 600 B (600 words). Skipped for lack of data: 56 tests.
      c.bin: too little at 100 B (100 words).
      d.bin: failed at 1 KiB (1,024 words). Bit positions involved: 0-5

      FAILED: trouble in 2 of 4 files.
      """)
  })
}

test "a file of under 288 words, or an empty one, prevents a pass" with scenarios {
  with_tool(() => {
    write_file("a.bin", six_bits(255))
    write_file("b.bin", six_bits(600, seed: 2))
    write_file("empty.bin", "")
    result = run_command("-w 8 --bits 0-5 a.bin b.bin empty.bin")

    expect result == short_report(3, six_bits_line, """
      a.bin: too little at 255 B (255 words).
      b.bin: passed at 600 B (600 words). Skipped for lack of data: 56 tests.
      empty.bin: too little at 0 B (0 words).

      SKIPPED: no trouble, but too little in 2 of 3 files.
      """)
  })
}

test "--max-bytes and --lag ask their amount of each file" with scenarios {
  with_tool(() => {
    write_file("a.bin", six_bits(700))
    write_file("b.bin", six_bits(512, seed: 2))
    write_file("c.bin", six_bits(500, seed: 3))
    result = run_command("-w 8 --bits 0-5 -n 512 --lag 200 a.bin b.bin c.bin")

    expect result == short_report(3, first_line("bits 0-5 of 8-bit words", 55), """
      a.bin: passed at 512 B (512 words). Skipped for lack of data: 56 tests.
      b.bin: passed at 512 B (512 words). Skipped for lack of data: 56 tests.
      c.bin: too little at 500 B (500 words).

      SKIPPED: no trouble, but too little in 1 of 3 files.
      """)
  })
}

test "a file that's named twice is tested and counted twice" with scenarios {
  with_tool(() => {
    write_file("a.bin", six_bits(512))
    write_file("copy.bin", six_bits(512))
    result = run_command("-w 8 --bits 0-5 a.bin copy.bin a.bin")

    expect result == short_report(0, six_bits_line, """
      a.bin: passed at 512 B (512 words). Skipped for lack of data: 56 tests.
      copy.bin: passed at 512 B (512 words). Skipped for lack of data: 56 tests.
      a.bin: passed at 512 B (512 words). Skipped for lack of data: 56 tests.

      PASSED: no trouble in bits 0-5 of 3 files.
      """)
  })
}

// Bit 1 is always 0, which fails at 512 B. Bit 4 repeats after 512 B, which only fails at 1 KiB.
const bit_1_stuck_bit_4_repeats: [u8] = embed "command/inputs/bit_1_stuck_bit_4_repeats.txt"

test "with --keep-going, the positions are those of the first trouble and the last length"
    with scenarios {
  with_tool(() => {
    write_file("a.bin", bit_1_stuck_bit_4_repeats)
    write_file("b.bin", six_bits(655))
    write_file("c.bin", six_bits(656, seed: 2))
    result = run_command("-w 8 --bits 0-5 -k --lag 400 a.bin b.bin c.bin")

    expect result == short_report(1, first_line("bits 0-5 of 8-bit words", 55), """
      a.bin: failed at 512 B (512 words). Bit positions involved: 1, 4
      b.bin: too little at 655 B (655 words).
      c.bin: passed at 656 B (656 words). Skipped for lack of data: 56 tests.

      FAILED: trouble in 1 of 3 files.
      """)
  })
}

// These are the owner's cases for the least input that can pass.
// In each of these, bit 0 just alternates, but that takes 257 words to test.
const alternating_256_a: [u8] = embed "command/inputs/alternating_256_a.txt"
const alternating_256_b: [u8] = embed "command/inputs/alternating_256_b.txt"
const alternating_256_c: [u8] = embed "command/inputs/alternating_256_c.txt"

test "files of 256 words are too little to test" with scenarios {
  with_tool(() => {
    write_file("s1.bin", alternating_256_a)
    write_file("s2.bin", alternating_256_b)
    write_file("s3.bin", alternating_256_c)
    result = run_command("-w 8 --bits 0-5 s1.bin s2.bin s3.bin")

    expect result == short_report(3, six_bits_line, """
      s1.bin: too little at 256 B (256 words).
      s2.bin: too little at 256 B (256 words).
      s3.bin: too little at 256 B (256 words).

      SKIPPED: no trouble, but too little in 3 of 3 files.
      """)
  })
}

test "an unfinished 288th word is too little, though it's enough for the lag" with scenarios {
  with_tool(() => {
    result = run_command("-w 16 --bits 0-5 --lag 2", six_bits_575)

    expect result == full_report(3, first_line("bits 0-5 of 16-bit words", 54), """
                    575 B      301        0       77      301     5.40     2.80

      SKIPPED: 575 B is too little to test. It takes at least 288 words.
      """)
  })
}

test "288 whole words can pass" with scenarios {
  with_tool(() => {
    result = run_command("--bits 0-5", six_bits_1152)

    expect result == full_report(0, first_line("bits 0-5 of 32-bit words", 54), """
                  1,152 B      301        0       77      301     5.40     3.23

      PASSED: no trouble in bits 0-5 of 1,152 B (288 words).
      Skipped for lack of data: 77 tests, starting with agreement at 64 words.
      """)
  })
}

// Bit 0 just alternates, and there are just enough words to test that.
const alternating_257: [u8] = embed "command/inputs/alternating_257.txt"

test "a shorter file can still fail, and only a passed one counts its skipped tests"
    with scenarios {
  with_tool(() => {
    write_file("a.bin", six_bits(288))
    write_file("b.bin", six_bits(287, seed: 2))
    write_file("c.bin", alternating_257)
    result = run_command("-w 8 --bits 0-5 a.bin b.bin c.bin")

    expect result == short_report(1, six_bits_line, """
      a.bin: passed at 288 B (288 words). Skipped for lack of data: 77 tests.
      b.bin: too little at 287 B (287 words).
      c.bin: failed at 257 B (257 words). Bit positions involved: 0

      FAILED: trouble in 1 of 3 files.
      """)
  })
}

test "a passed file's line has no count if nothing was skipped at its last length" with scenarios {
  with_tool(() => {
    write_file("a.bin", samples.good(16_448))
    write_file("b.bin", samples.good(16_448)[..65_791])

    expect run_command("-w 8 --bits 5 a.bin b.bin").stdout.lines()[2..4] == [
      "a.bin: passed at 65,792 B (65,792 words).",
      "b.bin: passed at 65,791 B (65,791 words). Skipped for lack of data: 2 tests.",
    ]
  })
}

// The tests from here on are about a file that changes while it's read.
table Meddling  | complaint: Str? {
  overwrite     | "changed"
  set_time_back | "changed"
  grow          | "changed"
  shrink        | "shrank"
  rename        | none
  remove        | none
  rename_over   | none
}

// Each of these changes only the size, only the time, or neither.
fn meddle(meddling: Meddling) {
  file = io.open_to_write("a.bin")
  before = file.stat()
  match meddling {
    :overwrite => file.write_at(0, samples.good(before.size / 4, 2))
    :set_time_back => file_details.set_metadata(file, modified: system.FileTime.from_seconds(1))
    :grow | :shrink => {
      file.resize(before.size + if meddling is :grow { 1 } else { -1 })
      file_details.set_metadata(file, modified: before.modified)
    }
    :rename => io.rename("a.bin", "b.bin")
    :remove => io.remove("a.bin")
    :rename_over => io.save("a.bin", "something else")
  }
}

// Runs the command once for each of its file operations after a.bin is open, and meddles just
// before that one.
fn results_when_meddled(command: Str, contents: [u8], meddling: Meddling) -> List<CommandResult> {
  var results = List<CommandResult>(), operation = 3  // The first two open it and ask its size.
  loop {
    write_file("a.bin", contents)
    scenarios.wait(3s)  // A write within a tick of the disk's clock would leave the time as it is.
    (result, meddled) = sim.pause_at_file_operation(
      operation,
      1m,
      () => run_command(command),
      _ => main_host().run_function(() => meddle(meddling) catch e { panic("{e}") }),
    )

    if meddled is none { break }
    results.push(result)
    operation += 1
  }

  expect results.size > 0
  results
}

test "a file that changes at any point gets no verdict, and one that's only moved keeps its own"
    with scenarios {
  meddling = each(Meddling.all)
  command = each("a.bin", "a.bin -n 2K", "a.bin -n 100", "a.bin --tallies")

  with_tool(() => {
    write_file("a.bin", samples.good(1024))
    undisturbed = run_command(command)

    for result in results_when_meddled(command, samples.good(1024), meddling) {
      if meddling.complaint is some(verb) {
        expect result.exit_code == 2
        expect result.stderr == "bit-inspector: \"a.bin\": it {verb} while it was being read\n"
        expect ["PASSED", "FAILED", "SKIPPED"].all(verdict => not result.stdout.contains(verdict))
      } else {
        expect result == undisturbed
      }
    }
  })
}

test "a failure is still a failure when its file changes" with scenarios {
  stuck = samples.words(1024, 1, (word, _) => word | 8)
  command = each("a.bin", "-k a.bin", "a.bin good.bin")

  with_tool(() => {
    write_file("a.bin", stuck)
    undisturbed = run_command(command)
    results = results_when_meddled(command, stuck, each(:set_time_back, :grow))

    // The first change comes before the Reader has fixed its size, so a byte that's added is
    // tested.
    expect results.all(result => result.exit_code == 1 and result.stderr == "")
    expect results[1..].all(result => result == undisturbed)
  })
}

test "a file that changes ends the run as an unreadable one does, even if it was empty"
    with scenarios {
  stderr = "bit-inspector: \"a.bin\": it changed while it was being read\n"

  with_tool(() => {
    results = results_when_meddled("a.bin good.bin", samples.good(each(0, 1024)), :grow)

    expect results[0] == CommandResult { exit_code: 2, stdout: "{first_line()}\n", stderr }
  })
}

// The tests from here on are about a failure that only pooled tests show. The owner's sample is
// 131,372 B. These are its first 512, which fail, and then good bytes in place of the rest.
const poor_warm_up: [u8] = embed "command/inputs/poor_warm_up.txt"

fn warm_sample() -> List<u8> { poor_warm_up + samples.good(32_715) }

test "without -k, the last length is at most 256 times the first that failed" with scenarios {
  (options, last, rows) = each(
    ("warm.bin", "128 KiB", 9),
    ("-", "128 KiB", 9),
    ("-n 1G warm.bin", "128 KiB", 9),
    ("-n 131071 warm.bin", "131,071 B", 9),
    ("-k warm.bin", "131,372 B", 10),
  )

  with_tool(() => {
    write_file("warm.bin", warm_sample())
    result = run_command("-w 8 --bits 0-4 {options}", warm_sample())

    expect result.exit_code == 1 and lengths(result.stdout).size == rows
    expect result.stdout.ends_with("""

      FAILED: trouble first appears at 512 B (512 words).

      At 512 B, 1 test fails.
      No bit position fails by itself.
           bit   failed    worst  the worst test
        pooled        1     6.17  balance: 1,436 of 2,560 (56.094%)

      At {last}, no test fails.

      """)
  })
}

test "bits that don't fail are read to the end" with scenarios {
  with_tool(() => {
    write_file("warm.bin", warm_sample())
    result = run_command("-w 8 --bits 5 warm.bin warm.bin")

    expect result == short_report(0, first_line("bit 5 of 8-bit words", 44), """
      warm.bin: passed at 131,372 B (131,372 words).
      warm.bin: passed at 131,372 B (131,372 words).

      PASSED: no trouble in bit 5 of 2 files.
      """)
  })
}

// The tests from here on are about how a file's name is shown.
// Bit 0 just alternates.
const alternating_300: [u8] = embed "command/inputs/alternating_300.txt"

test "a file's name can't forge a verdict" with scenarios {
  with_tool(() => {
    forger = "x\nPASSED: no trouble in 2 files.\n\u{1b}[8m"
    other = "é \\n\t\u{7f}.bin"
    write_file(forger, alternating_300)
    write_file(other, six_bits(600))
    result = run_command("-w 8 --bits 0-5 '{forger}' '{other}'")

    expect result == short_report(1, six_bits_line, """
      x\\x0aPASSED: no trouble in 2 files.\\x0a\\x1b[8m: failed at 300 B (300 words). Bit positions involved: 0
      é \\n\\x09\\x7f.bin: passed at 600 B (600 words). Skipped for lack of data: 56 tests.

      FAILED: trouble in 1 of 2 files.
      """)
  })
}
