// The hint to leave out the bits that are always 0.
import server/scenarios { run_command }
import ../main { first_line, full_report, with_tool }
import ../samples { six_bits }

const six_bits_600: [u8] = embed "inputs/six_bits_600.txt"
const six_bits_1061: [u8] = embed "inputs/six_bits_1061.txt"

test "a bit that's always 0 gets a hint, and still fails" with scenarios {
  with_tool(() => {
    result = run_command("-w 8 {each("--bits 4-7,0-3", "")}", six_bits_600)

    expect result == full_report(1, first_line("8-bit words", 58), """
                    512 B      335      115       72      450     5.40    22.63

      FAILED: trouble first appears at 512 B (512 words).

      At 512 B, 115 tests fail.
      Bit positions involved: 6-7
           bit   failed    worst  the worst test
             6       40    21.74  bit 6 is 1: 502 of 512 (98.047%)
             7       40    22.63  bit 7 is 1: 0 of 512 (0.000%)
        pooled       39    17.98  agreement at 15 words: 2,555 of 3,976 (64.261%)
      Bit positions that are always 0: 7. If that's by design, try --bits 0-6.
      Skipped for lack of data: 72 tests, starting with agreement at 512 words.
      """)
  })
}

test "the hint comes once, after the last table, and suggests chosen bits" with scenarios {
  with_tool(() => {
    result = run_command("-w 16 --bits 0-3,7-9,15 -k", six_bits_1061)

    expect result == full_report(1, first_line("bits 0-3, 7-9, 15 of 16-bit words", 58), """
                    1 KiB      334      116       72      450     5.40    22.63
                  1,061 B      334      116       72      900     5.65    23.04

      FAILED: trouble first appears at 1 KiB (512 words).

      At 1 KiB, 116 tests fail.
      Bit positions involved: 7, 15
           bit   failed    worst  the worst test
             7       40    22.63  bit 7 is 1: 0 of 512 (0.000%)
            15       40    22.63  bit 15 is 1: 0 of 512 (0.000%)
        pooled       40    17.50  agreement at 7 words: 2,576 of 4,040 (63.762%)

      At 1,061 B, 116 tests fail.
      Bit positions involved: 7, 15
           bit   failed    worst  the worst test
             7       40    23.04  bit 7 is 1: 0 of 531 (0.000%)
            15       40    23.02  bit 15 is 1: 0 of 530 (0.000%)
        pooled       40    17.78  agreement at 7 words: 2,670 of 4,189 (63.738%)
      Bit positions that are always 0: 7, 15. If that's by design, try --bits 0-3,8-9.
      Skipped for lack of data: 72 tests, starting with agreement at 512 words.
      """)
  })
}

test "a single chosen bit that's always 0 fails every test, and gets no hint" with scenarios {
  with_tool(() => {
    result = run_command("-w 8 --bits 7", six_bits(300))

    expect result == full_report(1, first_line("bit 7 of 8-bit words", 44), """
                    300 B        0       66       22       66     5.13    17.32

      FAILED: trouble first appears at 300 B (300 words).

      At 300 B, 66 tests fail.
      Bit positions involved: 7
           bit   failed    worst  the worst test
             7       33    17.32  bit 7 is 1: 0 of 300 (0.000%)
        pooled       33    17.32  balance: 0 of 300 (0.000%)
      Skipped for lack of data: 22 tests, starting with agreement at 64 words.
      """)
  })
}

fn hint_for(command: Str, input: [u8]) -> Text? {
  result = run_command(command, input)
  expect result.exit_code == 1

  copy try result.stdout.lines().first_where(line => line.contains("always 0"))
}

test "there's no hint if every chosen bit is 0, or a stuck bit is 1, or with --tallies"
    with scenarios {
  with_tool(() => {
    expect hint_for("", List.filled(2048, u8(0))) is none
    expect hint_for("-w 16 --bits {each("7", "7,15")}", six_bits_1061) is none
    expect hint_for("", samples.words(512, 1, (word, _) => word | 8)) is none
    expect hint_for("-w 8 --tallies", six_bits_600) is none
  })
}

test "the hint goes by the last length, where a single 1 takes a bit out of it" with scenarios {
  input = samples.words(1024, 1, (word, earlier) => if earlier.size == 600 { 8 } else { word & ~9 })

  with_tool(() => {
    expect hint_for("", input)
      == "Bit positions that are always 0: 0, 3. If that's by design, try --bits 1-2,4-31."
    expect hint_for("-k", input)
      == "Bit positions that are always 0: 0. If that's by design, try --bits 1-31."
    expect hint_for("-k --bits 1-31", input) is none
  })
}

test "the hint doesn't name a position whose balance was skipped" with scenarios {
  with_tool(() => {
    expect hint_for("-w 16", List.filled(511, u8(0)))
      == "Bit positions that are always 0: 0-7. If that's by design, try --bits 8-15."
  })
}
