// Listing every test, with --tallies.
import server/scenarios { CommandResult, run_command }
import ../main { with_tool }

const six_bits_521: [u8] = embed "inputs/six_bits_521.txt"

test "--tallies lists every test" with scenarios {
  with_tool(() => {
    result = run_command("--tallies -w 8", input: List.filled(256, u8(0b0000_0001)))
    lines = result.stdout.lines()

    expect result.exit_code == 1 and lines.size == 1 + 58 * 9
    expect lines[0] == "bytes\tmeasure\tdistance\tposition\ttrials\thits\tverdict"
    expect lines[1] == "256\tbalance\t0\tpooled\t2048\t256\tfailed"
    expect lines[2] == "256\tbalance\t0\t0\t256\t256\tfailed"
    expect lines[11] == "256\ttransitions\t1\t0\t255\t255\tskipped"
    expect lines.last() == "256\tagreement\t524288\t7\t0\t0\tskipped"
  })
}

test "one chosen bit has a pooled test too, and transitions stands in for --lag 1" with scenarios {
  distances = List.filled_by(33, i => i) + List.filled_by(11, i => 64 << i)
  hits = [
    131, 118, 122, 147, 134, 139, 120, 121, 132, 127, 121, 120, 114, 126, 114, 122, 130, 118,
    124, 122, 112, 118, 122, 131, 130, 109, 122, 113, 98, 111, 118, 117, 106, 102, 62, 4, 0, 0,
    0, 0, 0, 0, 0, 0,
  ]

  var stdout = "bytes\tmeasure\tdistance\tposition\ttrials\thits\tverdict\n"
  for index, distance in distances {
    measure = ["balance", "transitions", "agreement"][min(distance, 2)]
    tally = "{max(261 - distance, 0)}\t{hits[index]}"
    verdict = if distance <= 5 { "passed" } else { "skipped" }
    for position in ["pooled", "2"] {
      stdout.add("521\t{measure}\t{distance}\t{position}\t{tally}\t{verdict}\n")
    }
  }

  with_tool(() => {
    expect run_command("-w 16 --bits 2 --lag 1 --tallies", six_bits_521)
      == CommandResult { exit_code: 3, stdout }
  })
}
