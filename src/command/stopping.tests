// How far an input is read once it has failed. test/several.py has the cut-off of later devices.
import random
import server/scenarios { run_command, write_file }
import ../main { first_line, lengths, short_report, with_tool }
import ../samples

test "it stops once a position is to blame, unless it's told to keep going" with scenarios {
  with_tool(() => {
    input = samples.words(2048, 1, (word, _) => word | 8)
    stopped = run_command("", input)
    finished = run_command("--keep-going", input)

    expect lengths(stopped.stdout) == ["2 KiB"]
    expect lengths(finished.stdout) == ["2 KiB", "4 KiB", "8 KiB"]
    for result in [stopped, finished] {
      expect result.exit_code == 1
      expect result.stdout.contains("trouble first appears at 2 KiB (512 words).\n")
      expect result.stdout.contains("Bit positions involved: 3\n")
    }
  })
}

test "it reads on after a pooled test fails, to find the positions" with scenarios {
  with_tool(() => {
    // Every bit is 1 about 53% of the time.
    var rng = random.new(7)
    input = samples.words(1 << 15, 1, (word, _) => {
      var extra = u32.max_value()
      for _ in 0..4 { extra &= u32.wrap(rng.next()) }
      word | extra
    })

    report = run_command("", input).stdout
    (first, some(last)) =
      report.cut_text("No bit position fails by itself.\n") else panic("{report}")

    expect first.contains("trouble first appears at 2 KiB")
    expect last.contains("Bit positions involved: ")
    expect not lengths(report).has("128 KiB")
  })
}

// Bits 0-4 of these 512 bytes are 1 about 56% of the time, which only a pooled test shows.
const poor_warm_up: [u8] = embed "inputs/poor_warm_up.txt"

// The owner's sample is 131,372 B. This has its poor start, and good bytes in place of the rest.
fn warm_sample() -> List<u8> { poor_warm_up + samples.good(32_715) }

test "without -k, the last length is at most 256 times the first that failed" with scenarios {
  (options, last, rows) = each(
    ("warm.bin", "128 KiB", 9),
    ("-", "128 KiB", 9),
    ("-n 1G warm.bin", "128 KiB", 9),
    ("-n 131071 warm.bin", "131,071 B", 9),
    ("-k warm.bin", "131,372 B", 10),
  )

  with_tool(() => {
    write_file("warm.bin", warm_sample())
    result = run_command("-w 8 --bits 0-4 {options}", warm_sample())

    expect result.exit_code == 1 and lengths(result.stdout).size == rows
    expect result.stdout.ends_with("""

      FAILED: trouble first appears at 512 B (512 words).

      At 512 B, 1 test fails.
      No bit position fails by itself.
           bit   failed    worst  the worst test
        pooled        1     6.17  balance: 1,436 of 2,560 (56.094%)

      At {last}, no test fails.

      """)
  })
}

test "an input is read to its end if the bits that would fail are left out" with scenarios {
  with_tool(() => {
    write_file("warm.bin", warm_sample())
    result = run_command("-w 8 --bits 5 warm.bin warm.bin")

    expect result == short_report(0, first_line("bit 5 of 8-bit words", 44), """
      warm.bin: passed at 131,372 B (131,372 words).
      warm.bin: passed at 131,372 B (131,372 words).

      PASSED: no trouble in bit 5 of 2 files.
      """)
  })
}
