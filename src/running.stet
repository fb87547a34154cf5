// Tests an open input at each length in turn, and writes the results as they come.
import io
import ./inspections { Inspection, length_of_round }
import ./listing
import ./packing { Suite }
import ./reading { Input }
import ./report
import ./stopping { StoppingRule }

// What's written about each round as soon as it's known, since the input may never end.
pub type Progress = rows | tallies | quiet

fn Progress.show(self, inspection: Inspection) {
  (heading, rows) = match self {
    :rows => (report.heading(inspection), report.row(inspection))
    :tallies => (copy listing.heading, listing.rows(inspection.latest()))
    :quiet => return
  }

  io.write_stdout(if inspection.outcomes.size == 1 { heading + rows } else { rows })
}

// A round is for its doubling length, or for --max-bytes if that's less.
spec fn goal_of_round(inspection: Inspection, index: Int) -> Int {
  length = length_of_round(inspection.width(), index)
  if inspection.request.max_bytes is some(most) { min(length, most) } else { length }
}

// Says that the input is `first`, or is what a count has left of it.
spec fn follows_from(input: Input, first: Input) -> Bool {
  identical(input, first) or any Input.count_up_to returned counted { identical(input, counted.1) }
}

// Adds rounds to a new inspection until the rule says to stop. Returns what's left of the input.
pub fn run_rounds(
  take input: Input,
  edit inspection: Inspection,
  rule: StoppingRule,
  progress: Progress,
) -> Input {
  proved require input.bytes_read == 0 and inspection.outcomes.is_empty()

  claim if succeeds {
    inspection.is_set_up_as(old inspection) and follows_from(result, input)
  }

  claim if succeeds {
    Input.count_up_to never failed and io.write_stdout never failed
  }

  claim never uses Inspection.add_round except [run_round]

  // It asks for each length in turn.
  claim before Input.count_up_to(_, goal) {
    goal == goal_of_round(old inspection, Inspection.add_round.calls.size)
  }

  // A round only follows one that had its full length, was shorter and left the matter open.
  claim before Inspection.add_round(so_far, bytes, _) {
    not rule.settles(so_far) and every index, outcome in so_far.outcomes {
      outcome.bytes == length_of_round(so_far.width(), index) and outcome.bytes < bytes
    }
  }

  // The harm: reading for ever once this input has failed, or an earlier one has. The lengths
  // double, so this bounds them.
  claim before Inspection.add_round(so_far, bytes, _) {
    rule.keep_going or match so_far.first_failed {
      some(failed) => bytes <= 256 * failed.bytes
      none => if input.may_never_end() and rule.first_failed_length is some(earlier) {
        so_far.outcomes.is_empty() or bytes <= 256 * earlier
      }
    }
  }

  // It only stops for a reason that holds.
  claim if succeeds {
    match inspection.ending {
      :ran_out => inspection.request.max_bytes == inspection.bytes()
        or any Input.count_up_to(_, goal) returned counted { counted.1.bytes_read < goal }
      :settled => rule.settles(inspection)
      :cut_off => rule.cuts_off(inspection) and input.may_never_end()
      none => false
    }
  }

  // The last round covers just what was read.
  claim if succeeds {
    not inspection.outcomes.is_empty()
      and (every outcome in inspection.outcomes { outcome.bytes <= inspection.bytes() })
      and (every Input.count_up_to returned counted { counted.1.bytes_read <= inspection.bytes() })
      and any Input.count_up_to returned counted { counted.1.bytes_read == inspection.bytes() }
  }

  // Every round is written, or none is.
  claim if succeeds {
    io.write_stdout.calls.size == if progress == :quiet { 0 } else { inspection.outcomes.size }
  }

  spec first = input
  var rest = input
  loop {
    invariant inspection.is_set_up_as(old inspection)
    invariant follows_from(rest, first) and rest.may_never_end() == first.may_never_end()
    invariant rest.plan == first.plan and rest.bytes_read == inspection.bytes()
    invariant every Input.count_up_to returned counted { counted.1.bytes_read <= rest.bytes_read }
    invariant Inspection.add_round.calls.size == inspection.outcomes.size
    invariant io.write_stdout.calls.size
      == if progress == :quiet { 0 } else { inspection.outcomes.size }
    invariant every index, outcome in inspection.outcomes {
      outcome.bytes == length_of_round(inspection.width(), index) <= rest.bytes_read
    }

    invariant not rule.settles(inspection)
    invariant if rest.may_never_end() {
      inspection.outcomes.is_empty() or not rule.cuts_off(inspection)
    }

    length = inspection.next_length()
    rest = run_round(rest, edit inspection, progress)
    if rule.ending(inspection, length, rest.may_never_end()) is some(ending) {
      inspection.end(ending)
      return rest
    }
  }
}

// Reads on to the next length, and judges all that has been read.
fn run_round(take input: Input, edit inspection: Inspection, progress: Progress) -> Input {
  // The round judges the chosen bits' part of what was counted for it, and nothing else.
  claim before Inspection.add_round(so_far, bytes, totals) {
    identical(so_far, old inspection)
      and any Input.count_up_to(_, goal) returned counted {
        goal == goal_of_round(so_far, so_far.outcomes.size)
          and bytes == counted.1.bytes_read
          and any Suite.tallies(suite, plan, given) returned packed {
            suite == so_far.suite
              and plan == counted.1.plan
              and identical(given, counted.0)
              and identical(totals, packed)
          }
      }
  }

  length = inspection.next_length()
  (totals, rest) = input.count_up_to(min(length, inspection.request.max_bytes else length))

  // An input that ends just where the last round did has nothing new to test.
  if inspection.outcomes.last()?.bytes != rest.bytes_read {
    inspection.add_round(rest.bytes_read, inspection.suite.tallies(rest.plan, totals))
    progress.show(inspection)
  }

  rest
}
