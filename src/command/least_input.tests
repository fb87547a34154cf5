// The least input that can pass, which is 288 words, and the least that can fail.
import server/scenarios { run_command, write_file }
import ../main { first_line, full_report, short_report, six_bits_line, with_tool }
import ../samples { six_bits }

const six_bits_511: [u8] = embed "inputs/six_bits_511.txt"
const six_bits_575: [u8] = embed "inputs/six_bits_575.txt"
const six_bits_1152: [u8] = embed "inputs/six_bits_1152.txt"

test "too little data isn't a pass" with scenarios {
  with_tool(() => {
    result = run_command("", input: samples.good(each(0, 255, 256, 287)))

    expect result.exit_code == 3 and not result.stdout.contains("PASSED")
    expect result.stdout.ends_with("B is too little to test. It takes at least 288 words.\n")
  })
}

test "288 whole words can pass" with scenarios {
  with_tool(() => {
    result = run_command("--bits 0-5", six_bits_1152)

    expect result == full_report(0, first_line("bits 0-5 of 32-bit words", 54), """
                  1,152 B      301        0       77      301     5.40     3.23

      PASSED: no trouble in bits 0-5 of 1,152 B (288 words).
      Skipped for lack of data: 77 tests, starting with agreement at 64 words.
      """)
  })
}

test "an unfinished 288th word is too little, though it's enough for the lag" with scenarios {
  with_tool(() => {
    result = run_command("-w 16 --bits 0-5 --lag 2", six_bits_575)

    expect result == full_report(3, first_line("bits 0-5 of 16-bit words", 54), """
                    575 B      301        0       77      301     5.40     2.80

      SKIPPED: 575 B is too little to test. It takes at least 288 words.
      """)
  })
}

test "a pass takes 288 whole words, whichever bits are chosen" with scenarios {
  with_tool(() => {
    result = run_command("-w 16 --bits 0-4", six_bits_511)

    expect result == full_report(3, first_line("bits 0-4 of 16-bit words", 52), """
                    511 B       16        0      296       16     4.71     3.38

      SKIPPED: 511 B is too little to test. It takes at least 288 words.
      """)
  })
}

test "a stuck bit fails once its 256th word is whole, but a pass takes 288" with scenarios {
  with_tool(() => {
    top_bit_stuck = samples.words(256, 1, (word, _) => word | (1 << 31))
    result = run_command("", input: top_bit_stuck[..each(1021, 1022, 1023)])

    expect result.exit_code == 3
    expect result.stdout.ends_with("B is too little to test. It takes at least 288 words.\n")
    expect run_command("", input: top_bit_stuck).exit_code == 1
    expect run_command("", input: samples.good(288)[..each(1024, 1151)]).exit_code == 3
    expect run_command("", input: samples.good(288)).exit_code == 0
  })
}

test "a chosen bit that's stuck fails, even in an unfinished 256th word" with scenarios {
  input = samples.words(256, 1, (word, _) => word | 8)

  with_tool(() => {
    expect run_command("--bits {each("3", "0-7")}", input[..each(1021, 1024)]).exit_code == 1
  })
}

// Bit 0 of this generator just alternates.
fn congruential(count: Size, seed: u32) -> List<u8> {
  samples.words(count, 1, (_, earlier) => 1_664_525 *% (earlier.last() else seed) +% 1_013_904_223)
}

test "a generator whose words were never compared doesn't pass" with scenarios {
  with_tool(() => {
    for seed in 1..=3 { write_file("{seed}.bin", congruential(256, u32(seed))) }

    expect run_command(each("1.bin", "1.bin 2.bin 3.bin")).exit_code == 3
    expect run_command("", congruential(257, 1)).exit_code == 1
  })
}

// In each of these, bit 0 just alternates, but it takes 257 words to test that.
const alternating_256_a: [u8] = embed "inputs/alternating_256_a.txt"
const alternating_256_b: [u8] = embed "inputs/alternating_256_b.txt"
const alternating_256_c: [u8] = embed "inputs/alternating_256_c.txt"

test "files of 256 words are too little to test" with scenarios {
  with_tool(() => {
    write_file("s1.bin", alternating_256_a)
    write_file("s2.bin", alternating_256_b)
    write_file("s3.bin", alternating_256_c)
    result = run_command("-w 8 --bits 0-5 s1.bin s2.bin s3.bin")

    expect result == short_report(3, six_bits_line, """
      s1.bin: too little at 256 B (256 words).
      s2.bin: too little at 256 B (256 words).
      s3.bin: too little at 256 B (256 words).

      SKIPPED: no trouble, but too little in 3 of 3 files.
      """)
  })
}

// Bit 0 just alternates, and there are just enough words to test that.
const alternating_257: [u8] = embed "inputs/alternating_257.txt"

test "a shorter file can still fail, and only a passed one counts its skipped tests"
    with scenarios {
  with_tool(() => {
    write_file("a.bin", six_bits(288))
    write_file("b.bin", six_bits(287, seed: 2))
    write_file("c.bin", alternating_257)
    result = run_command("-w 8 --bits 0-5 a.bin b.bin c.bin")

    expect result == short_report(1, six_bits_line, """
      a.bin: passed at 288 B (288 words). Skipped for lack of data: 77 tests.
      b.bin: too little at 287 B (287 words).
      c.bin: failed at 257 B (257 words). Bit positions involved: 0

      FAILED: trouble in 1 of 3 files.
      """)
  })
}

test "a file of under 288 words, or an empty one, prevents a pass" with scenarios {
  with_tool(() => {
    write_file("a.bin", six_bits(255))
    write_file("b.bin", six_bits(600, seed: 2))
    write_file("empty.bin", "")
    result = run_command("-w 8 --bits 0-5 a.bin b.bin empty.bin")

    expect result == short_report(3, six_bits_line, """
      a.bin: too little at 255 B (255 words).
      b.bin: passed at 600 B (600 words). Skipped for lack of data: 56 tests.
      empty.bin: too little at 0 B (0 words).

      SKIPPED: no trouble, but too little in 2 of 3 files.
      """)
  })
}
