// The lengths that are tested, and the one at which trouble first appears.
import server/scenarios { run_command }
import ../main { lengths, with_tool }
import ../samples

test "the last length is the whole input, even if it ends inside a word" with scenarios {
  with_tool(() => {
    input = samples.good(1025)[..4097]

    expect lengths(run_command("", input).stdout) == ["2 KiB", "4 KiB", "4,097 B"]
    expect lengths(run_command("-w 64", input).stdout) == ["4 KiB", "4,097 B"]
    expect lengths(run_command("-w 8", input[..1500]).stdout) == ["512 B", "1 KiB", "1,500 B"]
  })
}

test "an input or a limit that's a byte either side of a length ends just there" with scenarios {
  (size, expected) =
    each((1023, "512 B, 1,023 B"), (1024, "512 B, 1 KiB"), (1025, "512 B, 1 KiB, 1,025 B"))

  with_tool(() => {
    expect lengths(run_command("-w 8", samples.good(300)[..size]).stdout).join(", ") == expected
    expect lengths(run_command("-w 8 -n {size} good.bin").stdout).join(", ") == expected
  })
}

test "--max-bytes sets the last length" with scenarios {
  with_tool(() => {
    expect lengths(run_command("good.bin -n 2K").stdout) == ["2 KiB"]
    expect lengths(run_command("good.bin -n 3000").stdout) == ["2 KiB", "3,000 B"]
    expect lengths(run_command("good.bin -n 1G").stdout) == ["2 KiB", "4 KiB"]
    expect run_command("good.bin -n 0").exit_code == 3
  })
}

test "it reports the length at which trouble first appears" with scenarios {
  with_tool(() => {
    input =
      samples.words(4096, 1, (word, earlier) => if earlier.size < 1024 { word } else { word | 8 })
    result = run_command("", input)

    expect result.exit_code == 1
    expect result.stdout.contains("\nFAILED: trouble first appears at 8 KiB (2,048 words).\n")
  })
}
