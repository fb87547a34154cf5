// How --odds and the number of files set the limit.
import random
import server/scenarios { run_command, write_file }
import ../main { with_tool }
import ../samples

test "longer odds raise the limit" with scenarios {
  with_tool(() => {
    expect run_command("good.bin --odds 1000000000").stdout.contains("     3234     7.81 ")
  })
}

test "the odds are for the whole run, so the limit allows for every file's tests" with scenarios {
  // Bit 0 is 1 in 322 of 512 words, which is 5.83 sd. The limit is 5.77 alone, and 5.89 for two.
  var rng = random.new(1), low_bits = List.filled(322, u32(1)) + List.filled(190, u32(0))
  rng.shuffle(edit low_bits)
  input = samples.words(512, 1, (word, earlier) => (word & ~1) | low_bits[earlier.size])

  with_tool(() => {
    write_file("close.bin", input)

    expect run_command("close.bin").exit_code == 1
    expect run_command("close.bin good.bin").exit_code == 0
    expect run_command("close.bin good.bin --odds 500").exit_code == 1
  })
}
