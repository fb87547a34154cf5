// How far an input is read once it has failed. test/several.py has the cut-off of later devices.
import random
import server/scenarios { run_command, write_file }
import ../main { first_line, full_report, lengths, short_report, six_bits_line, with_tool }
import ../samples

test "it stops once a position is to blame, unless it's told to keep going" with scenarios {
  with_tool(() => {
    input = samples.words(2048, 1, (word, _) => word | 8)
    stopped = run_command("", input)
    finished = run_command("--keep-going", input)

    expect lengths(stopped.stdout) == ["2 KiB"]
    expect lengths(finished.stdout) == ["2 KiB", "4 KiB", "8 KiB"]
    for result in [stopped, finished] {
      expect result.exit_code == 1
      expect result.stdout.contains("trouble first appears at 2 KiB (512 words).\n")
      expect result.stdout.contains("Bit positions involved: 3\n")
    }
  })
}

test "it reads on after a pooled test fails, to find the positions" with scenarios {
  with_tool(() => {
    // Every bit is 1 about 53% of the time.
    var rng = random.new(7)
    input = samples.words(1 << 15, 1, (word, _) => {
      var extra = u32.max_value()
      for _ in 0..4 { extra &= u32.wrap(rng.next()) }
      word | extra
    })

    report = run_command("", input).stdout
    (first, some(last)) =
      report.cut_text("No bit position fails by itself.\n") else panic("{report}")

    expect first.contains("trouble first appears at 2 KiB")
    expect last.contains("Bit positions involved: ")
    expect not lengths(report).has("128 KiB")
  })
}

// Bits 0-5 of all 2,500 bytes are 1 about 56% of the time.
const faint_bias: [u8] = embed "inputs/faint_bias.txt"

test "it stops at the first length that shows a position, and names the suspects there"
    with scenarios {
  with_tool(() => {
    result = run_command("-w 8 --bits 0-5", faint_bias)

    expect result == full_report(1, six_bits_line, """
                    512 B      321        1       56      322     5.40     6.82
                    1 KiB      328        1       49      651     5.52     9.54
                    2 KiB      331        5       42      987     5.65    14.33

      FAILED: trouble first appears at 512 B (512 words).

      At 512 B, 1 test fails.
      No bit position fails by itself.
           bit   failed    worst  the worst test
        pooled        1     6.82  balance: 1,725 of 3,072 (56.152%)

      At 2 KiB, 5 tests fail.
      Bit positions involved: 0-3
      Suspects, still within the limit: 4-5
           bit   failed    worst  the worst test
             0        1     6.94  bit 0 is 1: 1,181 of 2,048 (57.666%)
             1        1     5.97  bit 1 is 1: 1,159 of 2,048 (56.592%)
             2        1     6.72  bit 2 is 1: 1,176 of 2,048 (57.422%)
             3        1     5.92  bit 3 is 1: 1,158 of 2,048 (56.543%)
        pooled        1    14.33  balance: 6,938 of 12,288 (56.462%)
      Skipped for lack of data: 42 tests, starting with agreement at 2,048 words.
      """)
  })
}

// Bits 0-4 of these 512 bytes are 1 about 56% of the time, which only a pooled test shows.
const poor_warm_up: [u8] = embed "inputs/poor_warm_up.txt"

// The owner's sample is 131,372 B. This has its poor start, and good bytes in place of the rest.
fn warm_sample() -> List<u8> { poor_warm_up + samples.good(32_715) }

test "without -k, the last length is at most 256 times the first that failed" with scenarios {
  (options, last, rows) = each(
    ("warm.bin", "128 KiB", 9),
    ("-", "128 KiB", 9),
    ("-n 1G warm.bin", "128 KiB", 9),
    ("-n 131071 warm.bin", "131,071 B", 9),
    ("-k warm.bin", "131,372 B", 10),
  )

  with_tool(() => {
    write_file("warm.bin", warm_sample())
    result = run_command("-w 8 --bits 0-4 {options}", warm_sample())

    expect result.exit_code == 1 and lengths(result.stdout).size == rows
    expect result.stdout.ends_with("""

      FAILED: trouble first appears at 512 B (512 words).

      At 512 B, 1 test fails.
      No bit position fails by itself.
           bit   failed    worst  the worst test
        pooled        1     6.17  balance: 1,436 of 2,560 (56.094%)

      At {last}, no test fails.

      """)
  })
}

test "an input is read to its end if the bits that would fail are left out" with scenarios {
  with_tool(() => {
    write_file("warm.bin", warm_sample())
    result = run_command("-w 8 --bits 5 warm.bin warm.bin")

    expect result == short_report(0, first_line("bit 5 of 8-bit words", 44), """
      warm.bin: passed at 131,372 B (131,372 words).
      warm.bin: passed at 131,372 B (131,372 words).

      PASSED: no trouble in bit 5 of 2 files.
      """)
  })
}
