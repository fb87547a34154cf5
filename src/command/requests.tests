// --lag and --max-bytes, and getting no pass for less than they ask.
import server/scenarios { CommandResult, run_command, write_file }
import ../main { first_line, full_report, with_tool }
import ../samples

// At these odds, the owner's samples of UTF-8 text can pass for random bytes.
const lenient: Str = "-w 8 --odds 1000000000000"

const utf8_300: [u8] = embed "inputs/utf8_300.txt"
const utf8_512: [u8] = embed "inputs/utf8_512.txt"

fn lenient_report(exit_code: u8, measures: Int, rest: Str) -> CommandResult {
  full_report(exit_code, first_line("8-bit words", measures, "1,000,000,000,000"), rest)
}

test "--lag finds a repeat at a distance that isn't a standard one" with scenarios {
  with_tool(() => {
    input = samples.words(1024, 1, (word, earlier) => {
      if earlier.size < 607 { word } else { (word & ~4) | (earlier[earlier.size - 607] & 4) }
    })

    expect run_command("", input).exit_code == 0

    report = run_command("--lag 607 --lag 4294967296", input).stdout
    expect report.contains("Bit positions involved: 2\n")
    expect report.contains("bit 2 equals itself from 607 words earlier: 417 of 417 (100.000%)\n")
  })
}

// Bit 2 repeats after 100 bytes.
const bit_2_period_100: [u8] = embed "inputs/bit_2_period_100.txt"

test "a lag's failure names the bit and the distance" with scenarios {
  with_tool(() => {
    result = run_command("-w 8 --bits 0-5 --lag 100", bit_2_period_100)

    expect result == full_report(1, first_line("bits 0-5 of 8-bit words", 55), """
                    400 B      320        2       63      322     5.40    17.32

      FAILED: trouble first appears at 400 B (400 words).

      At 400 B, 2 tests fail.
      Bit positions involved: 2
           bit   failed    worst  the worst test
             2        1    17.32  bit 2 equals itself from 100 words earlier: 300 of 300 (100.000%)
        pooled        1     7.35  agreement at 100 words: 1,056 of 1,800 (58.667%)
      Skipped for lack of data: 63 tests, starting with agreement at 256 words.
      """)
  })
}

test "just enough for a lag and for --max-bytes is a pass" with scenarios {
  with_tool(() => {
    result = run_command("{lenient} --lag 44 --max-bytes 300", utf8_300)

    expect result == lenient_report(0, 59, """
                    300 B      432        0       99      432     8.41     7.58

      PASSED: no trouble in 300 B (300 words).
      Skipped for lack of data: 99 tests, starting with agreement at 64 words.
      """)
  })
}

test "a lag that's one word short isn't a pass" with scenarios {
  with_tool(() => {
    result = run_command("{lenient} --lag 45", utf8_300)

    expect result == lenient_report(3, 59, """
                    300 B      423        0      108      423     8.41     7.58

      SKIPPED: no trouble in 300 B (300 words), but that is too little for what was asked.
      Agreement at 45 words takes at least 301 words.
      Skipped for lack of data: 108 tests, starting with agreement at 45 words.
      """)
  })
}

test "a standard distance can't be skipped once it's named" with scenarios {
  with_tool(() => {
    write_file("out.bin", utf8_300)
    result = run_command("{lenient} --lag 64 --lag 2 out.bin")

    expect result == lenient_report(3, 58, """
                    300 B      423        0       99      423     8.41     7.58

      SKIPPED: no trouble in 300 B (300 words), but that is too little for what was asked.
      Agreement at 64 words takes at least 320 words.
      Skipped for lack of data: 99 tests, starting with agreement at 64 words.
      """)
  })
}

test "a lag takes whole words, of any size, and with --tallies too" with scenarios {
  (width, lag) = (each(8, 16, 32, 64), each(1, 33, 300))
  input = samples.good(2000)[..(lag + 256) * width / 8]

  with_tool(() => {
    for (size, is_short) in [(input.size, false), (input.size - 1, true)] {
      listed = run_command("-w {width} --lag {lag} --tallies", input[..size])
      skipped = listed.stdout.lines().filter(line => {
        line.starts_with("{size}\tagreement\t{lag * width}\t") and line.ends_with("\tskipped")
      })

      expect listed.exit_code == if is_short or lag + 256 < 288 { 3 } else { 0 }
      expect skipped.is_empty() == not is_short and not listed.stdout.contains("SKIPPED")
    }
  })
}

test "a lag takes whole words, though an unfinished one has all its chosen bits" with scenarios {
  (lag, bits) = (each(32, 45), each("3", "0-7"))
  input = samples.good(lag + 256)

  with_tool(() => {
    short = run_command("--bits {bits} --lag {lag}", input[..input.size - 1])

    expect short.exit_code == 3 and short.stdout.contains(" takes at least {lag + 256} words.\n")
    expect run_command("--bits {bits} --lag {lag}", input).exit_code == 0
  })
}

test "a lag that --max-bytes leaves no room for isn't a pass" with scenarios {
  with_tool(() => {
    result = run_command("good.bin --lag 33 -n 1152")

    expect result.exit_code == 3
    expect result.stdout.contains("\nAgreement at 33 words takes at least 289 words.\nSkipped for ")
    expect run_command("good.bin --lag 1 -n 1K").stdout.ends_with(" at least 288 words.\n")
  })
}

test "a file that's one byte short of --max-bytes isn't a pass" with scenarios {
  with_tool(() => {
    write_file("out.bin", utf8_300)
    result = run_command("{lenient} --max-bytes 301 out.bin")

    expect result == lenient_report(3, 58, """
                    300 B      423        0       99      423     8.41     7.58

      SKIPPED: no trouble in 300 B (300 words), but that is too little for what was asked.
      The input ended before the 301 B of --max-bytes.
      Skipped for lack of data: 99 tests, starting with agreement at 64 words.
      """)
  })
}

test "a pipe that ends early isn't a pass, even just at one of the lengths" with scenarios {
  with_tool(() => {
    result = run_command("{lenient} --max-bytes 1G", utf8_512)

    expect result == lenient_report(3, 58, """
                    512 B      450        0       72      450     8.41     7.69

      SKIPPED: no trouble in 512 B (512 words), but that is too little for what was asked.
      The input ended before the 1 GiB of --max-bytes.
      Skipped for lack of data: 72 tests, starting with agreement at 512 words.
      """)
  })
}

test "--max-bytes is met to the byte, by a file or a pipe, and with --tallies too" with scenarios {
  (size, exit_code) = each((2048, 0), (4095, 0), (4096, 0), (4097, 3), (8192, 3))
  command = "-n {size} {each("good.bin", "-")} {each("", "--tallies", "--keep-going")}"

  with_tool(() => {
    expect run_command(command, input: samples.good(1024)).exit_code == exit_code
  })
}

test "each lag that fell short is listed once, shortest first, and then the size" with scenarios {
  with_tool(() => {
    result =
      run_command("{lenient} --lag 1000 --lag 45 --lag 44 --lag 1000 --max-bytes 1K", utf8_300)

    expect result == lenient_report(3, 61, """
                    300 B      432        0      117      432     8.41     7.58

      SKIPPED: no trouble in 300 B (300 words), but that is too little for what was asked.
      Agreement at 45 words takes at least 301 words.
      Agreement at 1,000 words takes at least 1,256 words.
      The input ended before the 1 KiB of --max-bytes.
      Skipped for lack of data: 117 tests, starting with agreement at 45 words.
      """)
  })
}

test "under 288 words, the report only says that there's too little to test" with scenarios {
  with_tool(() => {
    result = run_command("{lenient} --lag 1000 --max-bytes 1K", utf8_512[..130])

    expect result == lenient_report(3, 59, """
                    130 B        0        0      531        0        -        -

      SKIPPED: 130 B is too little to test. It takes at least 288 words.
      """)
  })
}

// This is ASCII, so bit 7 is always 0, and bit 5 is mostly 1.
const ascii_300: [u8] = embed "inputs/ascii_300.txt"

test "a failure is reported as one, however short the input fell" with scenarios {
  with_tool(() => {
    result = run_command("{lenient} --lag 1000 --max-bytes 1M", ascii_300)

    expect result == lenient_report(1, 59, """
                    300 B      385       38      108      423     8.41    17.32

      FAILED: trouble first appears at 300 B (300 words).

      At 300 B, 38 tests fail.
      Bit positions involved: 7
      Suspects, still within the limit: 5
           bit   failed    worst  the worst test
             7       33    17.32  bit 7 is 1: 0 of 300 (0.000%)
        pooled        5     8.84  agreement at 31 words: 1,281 of 2,152 (59.526%)
      Bit positions that are always 0: 7. If that's by design, try --bits 0-6.
      Skipped for lack of data: 108 tests, starting with agreement at 64 words.
      """)
  })
}

test "with --keep-going, a failure's report is the same when the input falls short" with scenarios {
  input = samples.words(1024, 1, (word, _) => word | 1)

  with_tool(() => {
    result = run_command("-k --lag 1024 -n 1M", input)

    expect result.exit_code == 1
    expect result == run_command("-k --lag 1024", input) and not result.stdout.contains("SKIPPED")
  })
}
