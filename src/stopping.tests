import ./samples
import ./tallies { Tallies, Tally }

type Fault = no_fault | pooled_only | stuck_bit

// Returns an inspection of bytes, from 512 B up to `last`, that has the fault at its first length.
fn inspected_up_to(last: Size, fault: Fault) -> Inspection {
  ones = match fault {
    :no_fault => [256; 8]
    :pooled_only => [290; 8]
    :stuck_bit => [0, 256, 256, 256, 256, 256, 256, 256]
  }

  var inspection = Inspection.new(samples.suite_of(8, [:balance]), 1000)
  while inspection.bytes() < last {
    trials = inspection.next_length()
    row = ones.map(hits => Tally { trials, hits: hits + (trials - 512) / 2 })
    inspection.add_round(trials, Tallies { rows: [row] })
  }

  inspection
}

fn ending_at(rule: StoppingRule, last: Size, fault: Fault, may_never_end: Bool = true) -> Ending? {
  rule.ending(inspected_up_to(last, fault), last, may_never_end)
}

test "an input that falls short of the length has run out, whatever else is so" {
  rule = StoppingRule { keep_going: each(false, true), first_failed_length: each(none, 1) }

  expect rule.ending(inspected_up_to(512, each(Fault.all)), each(513, 1024), true) == :ran_out
}

test "a position's failure is settled at once, and a pooled one at 256 times its length" {
  rule = StoppingRule { keep_going: false }

  expect ending_at(rule, 512, :stuck_bit) == :settled
  expect ending_at(rule, each(512, 64 << 10), :pooled_only) is none
  expect ending_at(rule, 128 << 10, :pooled_only) == :settled
  expect ending_at(rule, 1 << 30, :no_fault) is none
}

test "an earlier failure only cuts off an input that may never end, and hasn't failed itself" {
  rule = StoppingRule { keep_going: false, first_failed_length: 256 }

  expect ending_at(rule, 32 << 10, :no_fault) is none
  expect ending_at(rule, 64 << 10, :no_fault) == :cut_off
  expect ending_at(rule, 64 << 10, :no_fault, may_never_end: false) is none
  expect ending_at(rule, 64 << 10, :pooled_only) is none
}

test "with --keep-going, no failure stops the reading" {
  rule = StoppingRule { keep_going: true, first_failed_length: 256 }

  expect ending_at(rule, each(512, 1 << 30), each(Fault.all)) is none
}

test "only the run's first failure is remembered" {
  var rule = StoppingRule { keep_going: false }
  rule.remember(inspected_up_to(1024, :no_fault))
  expect rule.first_failed_length is none

  rule.remember(inspected_up_to(1024, :pooled_only))
  rule.remember(samples.inspected(List.filled(2048, u8(0))))
  expect rule.first_failed_length == 512
}
