// A bad command line, and a file that can't be read.
import server/scenarios { CommandResult, run_command, write_file }
import ../main { six_bits_line, with_tool }
import ../samples { six_bits }

const six_bits_600: [u8] = embed "inputs/six_bits_600.txt"

test "errors exit with 2, and give no verdict" with scenarios {
  with_tool(() => {
    expect run_command("x")
      == CommandResult { exit_code: 2, stderr: "bit-inspector: \"x\": no such file or folder\n" }

    result =
      run_command(each("-w 7", "-w 128", "--odds 1", "--lag 0", "-n lots", "-n -1", "good.bin -"))
    expect result.exit_code == 2 and result.stdout == ""
  })
}

test "odds of 1 in 1 are an error that names --odds" with scenarios {
  with_tool(() => {
    result = run_command("--odds 1", six_bits(40))

    expect result.exit_code == 2 and result.stdout == "" and result.stderr.contains("--odds")
  })
}

test "a bad list is an error that names --bits" with scenarios {
  command = each(
    "--bits 0-16 -w 16",
    "--bits 32",
    "-w 64 --bits 64",
    "--bits ''",
    "--bits 1,,2",
    "--bits 3-2",
    "--bits -1",
    "--bits x",
    "--bits",
  )

  with_tool(() => {
    result = run_command(command, six_bits_600[..40])

    expect result.exit_code == 2 and result.stdout == "" and result.stderr.contains("--bits")
  })
}

test "several files can't go with --tallies or standard input" with scenarios {
  (command, message) = each(
    ("--tallies good.bin good.bin", "--tallies can't be used with several files"),
    ("-w 8 --bits 0-5 --tallies good.bin other.bin", "--tallies can't be used with several files"),
    ("good.bin -", "- can't be one of several files"),
    ("- good.bin", "- can't be one of several files"),
    ("- -", "- can't be one of several files"),
  )

  with_tool(() => {
    write_file("other.bin", six_bits(300))
    result = run_command(command, samples.good(1024))

    expect result.exit_code == 2 and result.stdout == "" and result.stderr.contains(message)
  })
}

test "a file that can't be read ends the run in its turn, even after a failure" with scenarios {
  (before, line) = each(
    ("", ""),
    ("a.bin", "a.bin: passed at 600 B (600 words). Skipped for lack of data: 56 tests.\n"),
    ("bad.bin", "bad.bin: failed at 256 B (256 words). Bit positions involved: 3\n"),
  )

  with_tool(() => {
    write_file("a.bin", six_bits(600))
    write_file("bad.bin", six_bits(256).map(byte => byte | 8))

    expect run_command("-w 8 --bits 0-5 {before} gone.bin a.bin") == CommandResult {
      exit_code: 2,
      stdout: "{six_bits_line}\n{line}",
      stderr: "bit-inspector: \"gone.bin\": no such file or folder\n",
    }
  })
}
