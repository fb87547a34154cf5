// A file that changes while it's read.
import file_details
import io
import sim
import system
import server/scenarios { CommandResult, main_host, run_command, write_file }
import ../main { first_line, with_tool }
import ../samples

table Meddling  | complaint: Str? {
  overwrite     | "changed"
  set_time_back | "changed"
  grow          | "changed"
  shrink        | "shrank"
  rename        | none
  remove        | none
  rename_over   | none
}

// Each of these changes only the size, only the time, or neither.
fn meddle(meddling: Meddling) {
  file = io.open_to_write("a.bin")
  before = file.stat()
  match meddling {
    :overwrite => file.write_at(0, samples.good(before.size / 4, 2))
    :set_time_back => file_details.set_metadata(file, modified: system.FileTime.from_seconds(1))
    :grow | :shrink => {
      file.resize(before.size + if meddling is :grow { 1 } else { -1 })
      file_details.set_metadata(file, modified: before.modified)
    }
    :rename => io.rename("a.bin", "b.bin")
    :remove => io.remove("a.bin")
    :rename_over => io.save("a.bin", "something else")
  }
}

// Runs the command once for each of its file operations after a.bin is open, and meddles just
// before that one.
fn results_when_meddled(command: Str, contents: [u8], meddling: Meddling) -> List<CommandResult> {
  var results = List<CommandResult>(), operation = 3  // The first two open it and ask its size.
  loop {
    write_file("a.bin", contents)
    scenarios.wait(3s)  // A write within a tick of the disk's clock would leave the time as it is.
    (result, meddled) = sim.pause_at_file_operation(
      operation,
      1m,
      () => run_command(command),
      _ => main_host().run_function(() => meddle(meddling) catch e { panic("{e}") }),
    )

    if meddled is none { break }
    results.push(result)
    operation += 1
  }

  expect results.size > 0
  results
}

test "a file that changes at any point gets no verdict, and one that's only moved keeps its own"
    with scenarios {
  meddling = each(Meddling.all)
  command = each("a.bin", "a.bin -n 2K", "a.bin -n 100", "a.bin --tallies")

  with_tool(() => {
    write_file("a.bin", samples.good(1024))
    undisturbed = run_command(command)

    for result in results_when_meddled(command, samples.good(1024), meddling) {
      if meddling.complaint is some(verb) {
        expect result.exit_code == 2
        expect result.stderr == "bit-inspector: \"a.bin\": it {verb} while it was being read\n"
        expect ["PASSED", "FAILED", "SKIPPED"].all(verdict => not result.stdout.contains(verdict))
      } else {
        expect result == undisturbed
      }
    }
  })
}

test "a failure is still a failure when its file changes" with scenarios {
  stuck = samples.words(1024, 1, (word, _) => word | 8)
  command = each("a.bin", "-k a.bin", "a.bin good.bin")

  with_tool(() => {
    write_file("a.bin", stuck)
    undisturbed = run_command(command)
    results = results_when_meddled(command, stuck, each(:set_time_back, :grow))

    // The first change comes before the Reader has fixed its size, so a byte that's added is
    // tested.
    expect results.all(result => result.exit_code == 1 and result.stderr == "")
    expect results[1..].all(result => result == undisturbed)
  })
}

test "a file that changes ends the run as an unreadable one does, even if it was empty"
    with scenarios {
  stderr = "bit-inspector: \"a.bin\": it changed while it was being read\n"

  with_tool(() => {
    results = results_when_meddled("a.bin good.bin", samples.good(each(0, 1024)), :grow)

    expect results[0] == CommandResult { exit_code: 2, stdout: "{first_line()}\n", stderr }
  })
}
