// Testing just some of each word's bits, with --bits.
import server/scenarios { run_command, write_file }
import ../main { first_line, full_report, six_bits_line, with_tool }
import ../samples

const six_bits_600: [u8] = embed "inputs/six_bits_600.txt"
const six_bits_1200: [u8] = embed "inputs/six_bits_1200.txt"
const six_bits_2400: [u8] = embed "inputs/six_bits_2400.txt"

test "a stuck bit that's left out doesn't prevent a pass" with scenarios {
  with_tool(() => {
    result = run_command("-w 8 --bits 0-5", six_bits_600)

    expect result == full_report(0, six_bits_line, """
                    512 B      322        0       56      322     5.40     3.26
                    600 B      322        0       56      644     5.52     3.17

      PASSED: no trouble in bits 0-5 of 600 B (600 words).
      Skipped for lack of data: 56 tests, starting with agreement at 512 words.
      """)
  })
}

test "the PASSED line names a single chosen bit" with scenarios {
  with_tool(() => {
    report = run_command("--bits 5 good.bin").stdout

    expect report.contains("\nPASSED: no trouble in bit 5 of 4 KiB (1,024 words).\n")
  })
}

// In 16-bit words, bit 8 is a copy of bit 3, and bit 0 is a copy of bit 11 of the word before.
const copies_across_gaps: [u8] = embed "inputs/copies_across_gaps.txt"

test "distances count chosen bits, and positions keep their own numbers" with scenarios {
  with_tool(() => {
    write_file("out.bin", copies_across_gaps)
    result = run_command("-w 16 --bits '8-11, 0-3,2' out.bin")

    expect result == full_report(1, first_line("bits 0-3, 8-11 of 16-bit words", 58), """
                    600 B      420        3       99      423     5.40    17.32

      FAILED: trouble first appears at 600 B (300 words).

      At 600 B, 3 tests fail.
      Bit positions involved: 0, 3, 8, 11
           bit   failed    worst  the worst test
             0        1    17.29  bit 0 differs from bit 11 from 1 word earlier: 0 of 299 (0.000%)
             3        1    17.32  bit 8 differs from bit 3 in the same word: 0 of 300 (0.000%)
             8        1    17.32  bit 8 differs from bit 3 in the same word: 0 of 300 (0.000%)
            11        1    17.29  bit 0 differs from bit 11 from 1 word earlier: 0 of 299 (0.000%)
        pooled        1    12.64  transitions: 890 of 2,399 (37.099%)
      Skipped for lack of data: 99 tests, starting with agreement at 64 words.
      """)
  })
}

test "--lag and --max-bytes are still in the input's own words and bytes" with scenarios {
  with_tool(() => {
    write_file("out.bin", six_bits_1200)
    result = run_command("--bits 25 --lag 45 --max-bytes 2K out.bin")

    expect result == full_report(3, first_line("bit 25 of 32-bit words", 45), """
                  1,200 B       66        0       24       66     5.13     1.85

      SKIPPED: no trouble in 1,200 B (300 words), but that is too little for what was asked.
      Agreement at 45 words takes at least 301 words.
      The input ended before the 2 KiB of --max-bytes.
      Skipped for lack of data: 24 tests, starting with agreement at 45 words.
      """)
  })
}

test "the last list counts, and a position may have leading zeros" with scenarios {
  with_tool(() => {
    result = run_command("-w 64 --bits 7 --bits 00-05,56-61 -", six_bits_2400)

    expect result == full_report(0, first_line("bits 0-5, 56-61 of 64-bit words", 66), """
                  2,400 B      715        0      143      715     5.52     3.16

      PASSED: no trouble in bits 0-5, 56-61 of 2,400 B (300 words).
      Skipped for lack of data: 143 tests, starting with agreement at 64 words.
      """)
  })
}

test "choosing every bit is exactly like leaving the option out" with scenarios {
  width = each(8, 64)
  options = "-w {width} {each("", "--tallies")}"
  input = each(samples.good(600), six_bits_1200 + six_bits_1200)

  with_tool(() => {
    expect run_command("{options} --bits 4-{width - 1},0-3", input) == run_command(options, input)
  })
}

test "what's in the bits that are left out changes nothing" (
  mask: u32,
  stuck: u32,
  cut: u8,
  is_listed: Bool,
) with scenarios {
  chosen = mask | (u32(1) << (cut % 32))
  positions = List.filled_by(32, bit => bit).filter(bit => ((chosen >> bit) & 1) == 1)
  list = positions.map(bit => "{bit}").join(",")
  command = "-k --bits {list} {if is_listed { "--tallies" } else { "" }}"
  size = 4 * 560 - Int(cut)

  // The bits that are left out are fair, all 0, all 1, or copies of their neighbors.
  inputs = List.filled_by(4, kind => samples.words(560, 1, (word, _) => {
    own = word & chosen & ~stuck
    own | ([word, 0, u32.max_value(), own.rotate_left(1)][kind] & ~chosen)
  }))

  with_tool(() => {
    expected = run_command(command, inputs[0][..size])
    expect expected.exit_code <= 1
    for input in inputs[1..] { expect run_command(command, input[..size]) == expected }
  })
}
