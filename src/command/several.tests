// A run on several files, and the line that each one gets.
import server/scenarios { run_command, write_file }
import ../main { first_line, short_report, six_bits_line, with_tool }
import ../samples { six_bits }

test "several files get a line each, and one verdict" with scenarios {
  with_tool(() => {
    write_file("a.bin", samples.good(2048))
    write_file("b.bin", samples.words(2048, 2, (word, _) => word & 0x7fff_fff0))
    write_file("c.bin", samples.good(100, 3))

    expect run_command("a.bin b.bin c.bin") == short_report(1, first_line(), """
      a.bin: passed at 8 KiB (2,048 words). Skipped for lack of data: 198 tests.
      b.bin: failed at 2 KiB (512 words). Bit positions involved: 0-3, 31
      c.bin: too little at 400 B (100 words).

      FAILED: trouble in 1 of 3 files.
      """)
  })
}

test "it's only a pass if every file passed, in whatever order they come" with scenarios {
  names = List.filled_by(3, _ => copy each("good.bin", "bad.bin", "short.bin"))
  (failed, short) =
    (names.count(name => name == "bad.bin"), names.count(name => name == "short.bin"))
  (exit_code, verdict) = if failed > 0 {
    (1, "FAILED: trouble in {failed} of 3 files.")
  } else if short > 0 {
    (3, "SKIPPED: no trouble, but too little in {short} of 3 files.")
  } else {
    (0, "PASSED: no trouble in 3 files.")
  }

  with_tool(() => {
    write_file("bad.bin", samples.words(256, 1, (word, _) => word | 8))
    write_file("short.bin", samples.good(255))
    result = run_command(names.join(" "))
    lines = result.stdout.lines()

    expect result.exit_code == exit_code and lines[5..] == ["", verdict]
    expect lines[2..5].map(line => copy line.cut(':').0) == names
  })
}

test "no bit of one file is compared with a bit of another" with scenarios {
  // Joined, these would repeat after 512 words, and the odd byte would shift the stuck bit.
  with_tool(() => {
    write_file("a.bin", samples.good(512))
    write_file("odd.bin", [0xff])
    write_file("stuck.bin", samples.words(512, 2, (word, _) => word | 8))

    expect run_command("", samples.good(512) + samples.good(512)).exit_code == 1
    expect run_command("a.bin a.bin odd.bin stuck.bin").stdout.lines()[2..6] == [
      "a.bin: passed at 2 KiB (512 words). Skipped for lack of data: 264 tests.",
      "a.bin: passed at 2 KiB (512 words). Skipped for lack of data: 264 tests.",
      "odd.bin: too little at 1 B (0 words).",
      "stuck.bin: failed at 2 KiB (512 words). Bit positions involved: 3",
    ]
  })
}

test "each file has its own length, and is named as it was given" with scenarios {
  with_tool(() => {
    write_file("seed2.bin", six_bits(1024))
    write_file("runs/seed1.bin", six_bits(600, seed: 2))
    write_file("seed3.bin", six_bits(256, seed: 3))
    result = run_command("-w 8 --bits 0-5 seed2.bin runs/seed1.bin seed3.bin")

    expect result == short_report(3, six_bits_line, """
      seed2.bin: passed at 1 KiB (1,024 words). Skipped for lack of data: 49 tests.
      runs/seed1.bin: passed at 600 B (600 words). Skipped for lack of data: 56 tests.
      seed3.bin: too little at 256 B (256 words).

      SKIPPED: no trouble, but too little in 1 of 3 files.
      """)
  })
}

test "a file that's named twice is tested and counted twice" with scenarios {
  with_tool(() => {
    write_file("a.bin", six_bits(512))
    write_file("copy.bin", six_bits(512))
    result = run_command("-w 8 --bits 0-5 a.bin copy.bin a.bin")

    expect result == short_report(0, six_bits_line, """
      a.bin: passed at 512 B (512 words). Skipped for lack of data: 56 tests.
      copy.bin: passed at 512 B (512 words). Skipped for lack of data: 56 tests.
      a.bin: passed at 512 B (512 words). Skipped for lack of data: 56 tests.

      PASSED: no trouble in bits 0-5 of 3 files.
      """)
  })
}

test "--max-bytes and --lag ask their amount of each file" with scenarios {
  with_tool(() => {
    write_file("a.bin", six_bits(700))
    write_file("b.bin", six_bits(512, seed: 2))
    write_file("c.bin", six_bits(500, seed: 3))
    result = run_command("-w 8 --bits 0-5 -n 512 --lag 200 a.bin b.bin c.bin")

    expect result == short_report(3, first_line("bits 0-5 of 8-bit words", 55), """
      a.bin: passed at 512 B (512 words). Skipped for lack of data: 56 tests.
      b.bin: passed at 512 B (512 words). Skipped for lack of data: 56 tests.
      c.bin: too little at 500 B (500 words).

      SKIPPED: no trouble, but too little in 1 of 3 files.
      """)
  })
}

// Bit 2 of all 700 bytes is 0.
const bit_2_stuck: [u8] = embed "inputs/bit_2_stuck.txt"

// These 1,124 bytes repeat after 512.
const period_512: [u8] = embed "inputs/period_512.txt"

test "a file that fails doesn't stop the later ones" with scenarios {
  with_tool(() => {
    write_file("a.bin", bit_2_stuck)
    write_file("b.bin", six_bits(600))
    write_file("c.bin", six_bits(100, seed: 2))
    write_file("d.bin", period_512)
    result = run_command("-w 8 --bits 0-5 a.bin b.bin c.bin d.bin")

    expect result == short_report(1, six_bits_line, """
      a.bin: failed at 512 B (512 words). Bit positions involved: 2
      b.bin: passed at 600 B (600 words). Skipped for lack of data: 56 tests.
      c.bin: too little at 100 B (100 words).
      d.bin: failed at 1 KiB (1,024 words). Bit positions involved: 0-5

      FAILED: trouble in 2 of 4 files.
      """)
  })
}

// Bit 1 is always 0, which fails at 512 B. Bit 4 repeats after 512 B, which only fails at 1 KiB.
const bit_1_stuck_bit_4_repeats: [u8] = embed "inputs/bit_1_stuck_bit_4_repeats.txt"

test "with --keep-going, the positions are those of the first trouble and the last length"
    with scenarios {
  with_tool(() => {
    write_file("a.bin", bit_1_stuck_bit_4_repeats)
    write_file("b.bin", six_bits(655))
    write_file("c.bin", six_bits(656, seed: 2))
    result = run_command("-w 8 --bits 0-5 -k --lag 400 a.bin b.bin c.bin")

    expect result == short_report(1, first_line("bits 0-5 of 8-bit words", 55), """
      a.bin: failed at 512 B (512 words). Bit positions involved: 1, 4
      b.bin: too little at 655 B (655 words).
      c.bin: passed at 656 B (656 words). Skipped for lack of data: 56 tests.

      FAILED: trouble in 1 of 3 files.
      """)
  })
}

test "a passed file's line has no count if nothing was skipped at its last length" with scenarios {
  with_tool(() => {
    write_file("a.bin", samples.good(16_448))
    write_file("b.bin", samples.good(16_448)[..65_791])

    expect run_command("-w 8 --bits 5 a.bin b.bin").stdout.lines()[2..4] == [
      "a.bin: passed at 65,792 B (65,792 words).",
      "b.bin: passed at 65,791 B (65,791 words). Skipped for lack of data: 2 tests.",
    ]
  })
}

// Bit 0 just alternates.
const alternating_300: [u8] = embed "inputs/alternating_300.txt"

test "a file's name can't forge a verdict" with scenarios {
  with_tool(() => {
    forger = "x\nPASSED: no trouble in 2 files.\n\u{1b}[8m"
    other = "é \\n\t\u{7f}.bin"
    write_file(forger, alternating_300)
    write_file(other, six_bits(600))
    result = run_command("-w 8 --bits 0-5 '{forger}' '{other}'")

    expect result == short_report(1, six_bits_line, """
      x\\x0aPASSED: no trouble in 2 files.\\x0a\\x1b[8m: failed at 300 B (300 words). Bit positions involved: 0
      é \\n\\x09\\x7f.bin: passed at 600 B (600 words). Skipped for lack of data: 56 tests.

      FAILED: trouble in 1 of 2 files.
      """)
  })
}
