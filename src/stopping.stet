// Decides when enough of an input has been read.
import ./inspections { Ending, Inspection, length_of_round }
import ./locating

// Without --keep-going, the last length is at most this many times the first that failed.
const most_growth_after_failure = 256

// One of these serves a whole run, since an input's failure also limits the later ones.
pub data StoppingRule { keep_going: Bool, first_failed_length: Size? = none }

// Says that a position is to blame, or that the next length is over 256 times the first that
// failed.
pub spec fn StoppingRule.settles(self, inspection: Inspection) -> Bool {
  next = length_of_round(inspection.width(), inspection.outcomes.size)
  not @keep_going
    and ((inspection.last is some(round) and locating.is_traced(round))
      or (inspection.first_failed is some(first) and next > 256 * first.bytes))
}

// Says that this input has no failure of its own, and that the next length is over 256 times the
// first that failed in an earlier one.
pub spec fn StoppingRule.cuts_off(self, inspection: Inspection) -> Bool {
  not @keep_going
    and inspection.first_failed is none
    and @first_failed_length is some(earlier)
    and length_of_round(inspection.width(), inspection.outcomes.size) > 256 * earlier
}

// Returns why to stop, once the input has been tested as far toward `length` as it goes. Returns
// none to read on.
pub fn StoppingRule.ending(
  self,
  inspection: Inspection,
  length: Size,
  may_never_end: Bool,
) -> Ending? {
  claim (result == :ran_out) == (inspection.bytes() < length)
  claim if result != :ran_out {
    (result == :settled) == @settles(inspection)
      and (result == :cut_off) == (may_never_end and @cuts_off(inspection))
  }

  if inspection.bytes() < length { return :ran_out }
  if @keep_going { return none }
  if not locating.involved(inspection.latest()).is_empty() { return :settled }

  // If only pooled tests have failed, more data may yet show which positions are to blame. But it
  // may not, and the input may never end.
  if inspection.first_failed is some(first) {
    return if would_go_too_far(inspection, first.bytes) { :settled } else { none }
  }

  // A run that has already failed mustn't wait for ever on an input that stays good.
  earlier = try @first_failed_length
  if may_never_end and would_go_too_far(inspection, earlier) { :cut_off } else { none }
}

fn would_go_too_far(inspection: Inspection, failed_length: Size) -> Bool {
  inspection.next_length() > most_growth_after_failure * failed_length
}

// Takes account of an input that's finished.
pub fn StoppingRule.remember(edit self, inspection: Inspection) {
  claim @keep_going == old @keep_going
  claim @first_failed_length == (old @first_failed_length else inspection.first_failed?.bytes)

  if @first_failed_length is none { @first_failed_length = inspection.first_failed?.bytes }
}
