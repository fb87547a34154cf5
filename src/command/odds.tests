// How --odds and the number of files set the limit.
import random
import server/scenarios { run_command, write_file }
import ../main { full_report, short_report, six_bits_line, with_tool }
import ../samples { six_bits }

test "longer odds raise the limit" with scenarios {
  with_tool(() => {
    expect run_command("good.bin --odds 1000000000").stdout.contains("     3234     7.81 ")
  })
}

test "the odds are for the whole run, so the limit allows for every file's tests" with scenarios {
  // Bit 0 is 1 in 322 of 512 words, which is 5.83 sd. The limit is 5.77 alone, and 5.89 for two.
  var rng = random.new(1), low_bits = List.filled(322, u32(1)) + List.filled(190, u32(0))
  rng.shuffle(edit low_bits)
  input = samples.words(512, 1, (word, earlier) => (word & ~1) | low_bits[earlier.size])

  with_tool(() => {
    write_file("close.bin", input)

    expect run_command("close.bin").exit_code == 1
    expect run_command("close.bin good.bin").exit_code == 0
    expect run_command("close.bin good.bin --odds 500").exit_code == 1
  })
}

// Bit 0 is 1 in 318 of 512 bytes.
const just_over_limit: [u8] = embed "inputs/just_over_limit.txt"

test "a file that only just fails alone passes beside another" with scenarios {
  with_tool(() => {
    write_file("close.bin", just_over_limit)
    write_file("good.bin", six_bits(300))

    expect run_command("-w 8 --bits 0-5 close.bin") == full_report(1, six_bits_line, """
                    512 B      321        1       56      322     5.40     5.48

      FAILED: trouble first appears at 512 B (512 words).

      At 512 B, 1 test fails.
      Bit positions involved: 0
           bit   failed    worst  the worst test
             0        1     5.48  bit 0 is 1: 318 of 512 (62.109%)
      Skipped for lack of data: 56 tests, starting with agreement at 512 words.
      """)

    expect run_command("-w 8 --bits 0-5 close.bin good.bin") == short_report(0, six_bits_line, """
      close.bin: passed at 512 B (512 words). Skipped for lack of data: 56 tests.
      good.bin: passed at 300 B (300 words). Skipped for lack of data: 77 tests.

      PASSED: no trouble in bits 0-5 of 2 files.
      """)
  })
}
