// These tests run the real main on a simulated machine.
import codec
import random
import server/scenarios { CommandResult, run_command, write_file }
import ./samples

fn with_tool(scene: fn()) {
  scenarios.run(main, autostart: false, files: [("good.bin", samples.good(1024))], scene)
}

// Returns the lengths in the table's first column.
fn lengths(report: Str) -> List<Text> {
  rows = report.lines().filter(line => line.size == 73 and line.starts_with("    "))
  rows[1..].map(row => copy row[..19].trim())
}

test "a good generator passes, from a file or from standard input" with scenarios {
  expected = """
    Testing 32-bit words by 106 measures. A good generator fails at most 1 run in 1,000.
    The limit and the worst result are in standard deviations (sd).

                 length   passed   failed  skipped    tried    limit    worst
                  2 KiB     3234        0      264     3234     5.77     3.76
                  4 KiB     3267        0      231     6501     6.01     3.78

    PASSED: no trouble in 4 KiB (1,024 words).
    Skipped for lack of data: 231 tests, starting with agreement at 1,024 words.

    """

  with_tool(() => {
    expect run_command("good.bin") == CommandResult { stdout: expected }
    expect run_command(each("", "-"), input: samples.good(1024))
      == CommandResult { stdout: expected }
  })
}

test "the last length is the whole input, even if it ends inside a word" with scenarios {
  with_tool(() => {
    input = samples.good(1025)[..4097]

    expect lengths(run_command("", input).stdout) == ["2 KiB", "4 KiB", "4,097 B"]
    expect lengths(run_command("-w 64", input).stdout) == ["4 KiB", "4,097 B"]
    expect lengths(run_command("-w 8", input[..1500]).stdout) == ["512 B", "1 KiB", "1,500 B"]
  })
}

test "an input or a limit that's a byte either side of a length ends just there" with scenarios {
  (size, expected) =
    each((1023, "512 B, 1,023 B"), (1024, "512 B, 1 KiB"), (1025, "512 B, 1 KiB, 1,025 B"))

  with_tool(() => {
    expect lengths(run_command("-w 8", samples.good(300)[..size]).stdout).join(", ") == expected
    expect lengths(run_command("-w 8 -n {size} good.bin").stdout).join(", ") == expected
  })
}

test "too little data isn't a pass" with scenarios {
  with_tool(() => {
    result = run_command("", input: samples.good(each(0, 255)))

    expect result.exit_code == 3 and not result.stdout.contains("PASSED")
    expect result.stdout.ends_with("B is too little to test. It takes at least 256 words.\n")
  })
}

test "an unfinished 256th word isn't enough for a pass" with scenarios {
  with_tool(() => {
    top_bit_stuck = samples.words(256, 1, (word, _) => word | (1 << 31))
    result = run_command("", input: top_bit_stuck[..each(1021, 1022, 1023)])

    expect result.exit_code == 3
    expect result.stdout.ends_with("B is too little to test. It takes at least 256 words.\n")
    expect run_command("", input: top_bit_stuck).exit_code == 1
    expect run_command("", input: samples.good(256)).exit_code == 0
  })
}

test "it reports the length at which trouble first appears" with scenarios {
  with_tool(() => {
    input =
      samples.words(4096, 1, (word, earlier) => if earlier.size < 1024 { word } else { word | 8 })
    result = run_command("", input)

    expect result.exit_code == 1
    expect result.stdout.contains("\nFAILED: trouble first appears at 8 KiB (2,048 words).\n")
  })
}

test "it stops once a position is to blame, unless it's told to keep going" with scenarios {
  with_tool(() => {
    input = samples.words(2048, 1, (word, _) => word | 8)
    stopped = run_command("", input)
    finished = run_command("--keep-going", input)

    expect lengths(stopped.stdout) == ["2 KiB"]
    expect lengths(finished.stdout) == ["2 KiB", "4 KiB", "8 KiB"]
    for result in [stopped, finished] {
      expect result.exit_code == 1
      expect result.stdout.contains("trouble first appears at 2 KiB (512 words).\n")
      expect result.stdout.contains("Bit positions involved: 3\n")
    }
  })
}

test "it reads on after a pooled test fails, to find the positions" with scenarios {
  with_tool(() => {
    // Every bit is 1 about 53% of the time.
    var rng = random.new(7)
    input = samples.words(1 << 15, 1, (word, _) => {
      var extra = u32.max_value()
      for _ in 0..4 { extra &= u32.wrap(rng.next()) }
      word | extra
    })

    report = run_command("", input).stdout
    (first, some(last)) =
      report.cut_text("No bit position fails by itself.\n") else panic("{report}")

    expect first.contains("trouble first appears at 2 KiB")
    expect last.contains("Bit positions involved: ")
    expect not lengths(report).has("128 KiB")
  })
}

test "--max-bytes sets the last length" with scenarios {
  with_tool(() => {
    expect lengths(run_command("good.bin -n 2K").stdout) == ["2 KiB"]
    expect lengths(run_command("good.bin -n 3000").stdout) == ["2 KiB", "3,000 B"]
    expect lengths(run_command("good.bin -n 1G").stdout) == ["2 KiB", "4 KiB"]
    expect run_command("good.bin -n 0").exit_code == 3
  })
}

test "--lag finds a repeat at a distance that isn't a standard one" with scenarios {
  with_tool(() => {
    input = samples.words(1024, 1, (word, earlier) => {
      if earlier.size < 607 { word } else { (word & ~4) | (earlier[earlier.size - 607] & 4) }
    })

    expect run_command("", input).exit_code == 0

    report = run_command("--lag 607 --lag 4294967296", input).stdout
    expect report.contains("Bit positions involved: 2\n")
    expect report.contains("bit 2 equals itself from 607 words earlier: 417 of 417 (100.000%)\n")
  })
}

test "--tallies lists every test" with scenarios {
  with_tool(() => {
    result = run_command("--tallies -w 8", input: List.filled(256, u8(0b0000_0001)))
    lines = result.stdout.lines()

    expect result.exit_code == 1 and lines.size == 1 + 58 * 9
    expect lines[0] == "bytes\tmeasure\tdistance\tposition\ttrials\thits\tverdict"
    expect lines[1] == "256\tbalance\t0\tpooled\t2048\t256\tfailed"
    expect lines[2] == "256\tbalance\t0\t0\t256\t256\tfailed"
    expect lines[11] == "256\ttransitions\t1\t0\t255\t255\tskipped"
    expect lines.last() == "256\tagreement\t524288\t7\t0\t0\tskipped"
  })
}

test "longer odds raise the limit" with scenarios {
  with_tool(() => {
    expect run_command("good.bin --odds 1000000000").stdout.contains("     3234     7.81 ")
  })
}

test "errors exit with 2, and give no verdict" with scenarios {
  with_tool(() => {
    expect run_command("x")
      == CommandResult { exit_code: 2, stderr: "bit-inspector: \"x\": no such file or folder\n" }

    result = run_command(
      each("-w 7", "-w 128", "--odds 1", "--lag 0", "-n lots", "-n -1", "good.bin good.bin")
    )
    expect result.exit_code == 2 and result.stdout == ""
  })
}

// The tests from here on are about getting no pass for less than was asked for. At these odds, the
// owner's samples of text can pass for random bytes.
const lenient: Str = "-w 8 --odds 1000000000000"

fn from_hex(lines: Str) -> List<u8> {
  codec.from_hex(lines.replace("\n", "")) else panic("the sample is in hex")
}

const fair_300: List<u8> = from_hex("""
  73307e73235b4778cdbdd1a15065ca9fc3a2c89551342931dba13836db91765ac2a7795e3778df87d8b469754153dcab
  c89e4b28dcad2365d1bad1bec38f4d53dbaecaa57a58c893392f5b4cc89cd3b54f457d3bd2bb324bd8bf4777c88c7033
  475dc484d5af693dd5a1caa1d6a052282e7b307d3070cca3ce9c3424d291c8ba625a787dcb92cf9b287464365f4bd290
  d99f2c29d689786b474e75434178ce855e5ed4814975d88672764c437e54dd9fde907b294f27ce866b697c75356ecebd
  307c43275c33d0a87c3937705c3cdf83d780c3a5555bd7ad6b3ad1924220cb9b2e784f243c66d2bad586cdb1db9cca8d
  332fceb039314c20db86dfb532496850c9b0d4913864346c7e46cfb3cc96cbabc391d69a3f45c6b86268cb99243fdda1
  cbaad5be536fc78646444b6e
  """)

const fair_512: List<u8> = from_hex("""
  c7a77956dca07c6dd399cfbac6a2c5807e67ce88435057416e2272562e4ddfb6c5847d2ccca54f4cceb66928cbb05b6c
  dd8c7c40d2aa6c20d1bb7726d1bc526ed490525bd5a246673e4e336fcc93445f4775d3ae4d7b77472e78cab2d1817747
  d6bf6f37da8ccfa87b517853dca17867c8ad624cdf9c4444cc9a6e6a7b546941da8c5b207546df90444fcd943e4b3c33
  c2a74c2ac59b6e496145de8346253b45c7957037d7a54953cf867c59d8bbd39b7c41c9937546d28e7b75c488ccbc6573
  3638d9a8c393d3aa745f2541d4bc4a7ed3976b2a456a3150377b737bd6a9d9b9576660582a3fd3ba4668d5a76f74c6a5
  675e7b3fc8847140da90702a72793a67dca66e20da957634637bd4804e73c99a497c3d5cc58c5d3ad79e41204352d19f
  d4975c347448c9b17761d5874457716b3b60c683ca865750cdb54c35d8b17d5addb9da87407a2b2e354f4e6dc98a6a2c
  c99b4956cca6dca45d7170692a427848dbabc8b67e6bde87c38652346763cc8a5f55d98c685bd1bacb894823d2a94d34
  dfadc4b9cbb77940deaf79637b6ad797d4ab7729316d327b2954cf8bd4aa784331773a68cb8825444655dba5ccbfcbbc
  7040d18b6e5c6f396c294d67d087d4b65368da91cfae7d273c642e7ada907648c8a976605e552f535043df8a497c5f5b
  de8f5841df857656db8554402254d1a7d5a9527a205bce8d6749c5bf5035476c
  """)

const ascii_300: List<u8> = from_hex("""
  2f266c4923772e283432792244765871574c245d603e65365d626b6b6d2c612b3a3047353323546d646e376022466c38
  656a532d432c2a4244332d392d23293026677a65704054594f79595b674523236f4d283658793f6d686f3a346a442164
  724d5c5c485945473d482a2620315f3778446a61337362482c3a4d275e4b78706867286f324c445b5e6f295f53744668
  67577c24474c5c593d5d336c6a7272354d326d5c2a433e4c27445d773f422062274057276a606a6b332046546673553d
  5f562c3d432172356a48542c24222449792025682d3c60266964316f50374b6d3264772e7a712f6d5d546c46722c675e
  5a245c3837362b623d623d545e7c2b4778425c3d233646273e2641387d5730742e726d6061684879356744724c63205a
  6f775b6c3f2734433327392d
  """)

fn lenient_report(exit_code: u8, measures: Int, rest: Str) -> CommandResult {
  stdout = """
    Testing 8-bit words by {measures} measures. A good generator fails at most 1 run in 1,000,000,000,000.
    The limit and the worst result are in standard deviations (sd).

                 length   passed   failed  skipped    tried    limit    worst
    {rest}

    """

  CommandResult { exit_code, stdout }
}

test "just enough for a lag and for --max-bytes is a pass" with scenarios {
  with_tool(() => {
    result = run_command("{lenient} --lag 44 --max-bytes 300", fair_300)

    expect result == lenient_report(0, 59, """
                    300 B      432        0       99      432     8.41     7.58

      PASSED: no trouble in 300 B (300 words).
      Skipped for lack of data: 99 tests, starting with agreement at 64 words.
      """)
  })
}

test "a lag that's one word short isn't a pass" with scenarios {
  with_tool(() => {
    result = run_command("{lenient} --lag 45", fair_300)

    expect result == lenient_report(3, 59, """
                    300 B      423        0      108      423     8.41     7.58

      SKIPPED: no trouble in 300 B (300 words), but that is too little for what was asked.
      Agreement at 45 words takes at least 301 words.
      Skipped for lack of data: 108 tests, starting with agreement at 45 words.
      """)
  })
}

test "a standard distance can't be skipped once it's named" with scenarios {
  with_tool(() => {
    write_file("out.bin", fair_300)
    result = run_command("{lenient} --lag 64 --lag 2 out.bin")

    expect result == lenient_report(3, 58, """
                    300 B      423        0       99      423     8.41     7.58

      SKIPPED: no trouble in 300 B (300 words), but that is too little for what was asked.
      Agreement at 64 words takes at least 320 words.
      Skipped for lack of data: 99 tests, starting with agreement at 64 words.
      """)
  })
}

test "a lag takes whole words, of any size, and with --tallies too" with scenarios {
  (width, lag) = (each(8, 16, 32, 64), each(1, 300))
  input = samples.good(2000)[..(lag + 256) * width / 8]

  with_tool(() => {
    for (size, is_short) in [(input.size, false), (input.size - 1, true)] {
      listed = run_command("-w {width} --lag {lag} --tallies", input[..size])
      skipped = listed.stdout.lines().filter(line => {
        line.starts_with("{size}\tagreement\t{lag * width}\t") and line.ends_with("\tskipped")
      })

      expect listed.exit_code == if is_short { 3 } else { 0 }
      expect skipped.is_empty() == not is_short and not listed.stdout.contains("SKIPPED")
    }
  })
}

test "a lag that --max-bytes leaves no room for isn't a pass" with scenarios {
  with_tool(() => {
    result = run_command("good.bin --lag 1 -n 1K")

    expect result.exit_code == 3
    expect result.stdout.contains("\nAgreement at 1 word takes at least 257 words.\nSkipped for ")
  })
}

test "a file that's one byte short of --max-bytes isn't a pass" with scenarios {
  with_tool(() => {
    write_file("out.bin", fair_300)
    result = run_command("{lenient} --max-bytes 301 out.bin")

    expect result == lenient_report(3, 58, """
                    300 B      423        0       99      423     8.41     7.58

      SKIPPED: no trouble in 300 B (300 words), but that is too little for what was asked.
      The input ended before the 301 B of --max-bytes.
      Skipped for lack of data: 99 tests, starting with agreement at 64 words.
      """)
  })
}

test "nor is a pipe that ends early, just at one of the lengths" with scenarios {
  with_tool(() => {
    result = run_command("{lenient} --max-bytes 1G", fair_512)

    expect result == lenient_report(3, 58, """
                    512 B      450        0       72      450     8.41     7.69

      SKIPPED: no trouble in 512 B (512 words), but that is too little for what was asked.
      The input ended before the 1 GiB of --max-bytes.
      Skipped for lack of data: 72 tests, starting with agreement at 512 words.
      """)
  })
}

test "each lag that fell short is listed once, shortest first, and then the size" with scenarios {
  with_tool(() => {
    result =
      run_command("{lenient} --lag 1000 --lag 45 --lag 44 --lag 1000 --max-bytes 1K", fair_300)

    expect result == lenient_report(3, 61, """
                    300 B      432        0      117      432     8.41     7.58

      SKIPPED: no trouble in 300 B (300 words), but that is too little for what was asked.
      Agreement at 45 words takes at least 301 words.
      Agreement at 1,000 words takes at least 1,256 words.
      The input ended before the 1 KiB of --max-bytes.
      Skipped for lack of data: 117 tests, starting with agreement at 45 words.
      """)
  })
}

test "a failure is reported as one, however short the input fell" with scenarios {
  with_tool(() => {
    result = run_command("{lenient} --lag 1000 --max-bytes 1M", ascii_300)

    expect result == lenient_report(1, 59, """
                    300 B      385       38      108      423     8.41    17.32

      FAILED: trouble first appears at 300 B (300 words).

      At 300 B, 38 tests fail.
      Bit positions involved: 7
      Suspects, still within the limit: 5
           bit   failed    worst  the worst test
             7       33    17.32  bit 7 is 1: 0 of 300 (0.000%)
        pooled        5     8.84  agreement at 31 words: 1,281 of 2,152 (59.526%)
      Skipped for lack of data: 108 tests, starting with agreement at 64 words.
      """)
  })
}

test "under 256 words, the report only says that there's too little to test" with scenarios {
  with_tool(() => {
    result = run_command("{lenient} --lag 1000 --max-bytes 1K", fair_512[..130])

    expect result == lenient_report(3, 59, """
                    130 B        0        0      531        0        -        -

      SKIPPED: 130 B is too little to test. It takes at least 256 words.
      """)
  })
}

test "--max-bytes is met to the byte, by a file or a pipe, and with --tallies too" with scenarios {
  (size, exit_code) = each((2048, 0), (4095, 0), (4096, 0), (4097, 3), (8192, 3))
  command = "-n {size} {each("good.bin", "-")} {each("", "--tallies", "--keep-going")}"

  with_tool(() => {
    expect run_command(command, input: samples.good(1024)).exit_code == exit_code
  })
}

test "with --keep-going, a failure's report is the same when the input falls short" with scenarios {
  input = samples.words(1024, 1, (word, _) => word | 1)

  with_tool(() => {
    result = run_command("-k --lag 1024 -n 1M", input)

    expect result.exit_code == 1
    expect result == run_command("-k --lag 1024", input) and not result.stdout.contains("SKIPPED")
  })
}
