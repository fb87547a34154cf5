// Why a packed count is among the whole words' counts. The proofs go one bit of the input at a
// time.
part of packing

spec fn is_chosen(selection: Selection, index: Int) -> Bool {
  selection.positions.has(index % selection.width)
}

proof fn source_in_word(selection: Selection, word: Int, rank: Int) {
  require 0 <= rank < selection.size()
  claim selection.source(word * selection.size() + rank)
    == word * selection.width + selection.positions[rank]
}

proof fn source_is_words_later(selection: Selection, index: Int, words: Int) {
  claim selection.source(index + words * selection.size())
    == selection.source(index) + words * selection.width
}

proof fn source_keeps_order(selection: Selection, a: Int, b: Int) {
  claim (a < b) == (selection.source(a) < selection.source(b))
  claim (a < 0) == (selection.source(a) < 0)
}

proof fn source_has_position(selection: Selection, index: Int) {
  require 0 <= index
  claim selection.source(index) >= 0
  claim selection.source(index) % selection.width == selection.positions[index % selection.size()]
}

proof fn one_more_packed(selection: Selection, input: [u8], size: Int) {
  require 0 <= size
  claim packed(selection, input, 0).size == 0
  claim packed(selection, input, size + 1)
    == if is_chosen(selection, size) {
      packed(selection, input, size) + [bit_at(input, size)]
    } else {
      packed(selection, input, size)
    }
}

// The packed bits are those whose sources are among the input's first `size` bits.
proof fn packed_has_sources(selection: Selection, input: [u8], size: Int) {
  spec bits = packed(selection, input, size)

  require 0 <= size
  decreases size

  claim selection.source(bits.size - 1) < size <= selection.source(bits.size)
  claim every index, bit in bits { bit == bit_at(input, selection.source(index)) }

  one_more_packed(selection, input, max(size - 1, 0))
  if size > 0 {
    packed_has_sources(selection, input, size - 1)
    next_source(selection, packed(selection, input, size - 1).size, size - 1)
  }

  source_keeps_order(selection, bits.size - 1, bits.size)
}

// No chosen bit falls between the sources of two packed bits.
proof fn next_source(selection: Selection, next: Int, at: Int) {
  require 0 <= next, 0 <= at, selection.source(next - 1) < at <= selection.source(next)
  claim is_chosen(selection, at) == (selection.source(next) == at)

  if selection.positions.find(at % selection.width) is some(rank) {
    source_in_word(selection, at / selection.width, rank)
  }
}

// Says that `counted` looks back from this rank's position to the same bit as `measure` does.
pub spec fn is_counted_by(
  measure: Measure,
  counted: Measure,
  selection: Selection,
  rank: Int,
) -> Bool {
  0 <= rank < selection.size()
    and counted.distance()
      == selection.positions[rank] - selection.source(rank - measure.distance())
}

spec fn as_hits_of(measure: Measure, counted: Measure, trials: Int, hits: Int) -> Int {
  if (measure is :agreement(_)) == (counted is :agreement(_)) { hits } else { trials - hits }
}

proof fn same_partner(selection: Selection, measure: Measure, counted: Measure, index: Int) {
  spec at = selection.source(index)

  require 0 <= index, is_counted_by(measure, counted, selection, index % selection.size())

  claim selection.source(index - measure.distance()) == at - counted.distance()
  claim is_trial(measure, index) == is_trial(counted, at)
  claim (measure is :balance) == (counted is :balance)

  (word, rank) = (index / selection.size(), index % selection.size())
  source_is_words_later(selection, rank - measure.distance(), word)
}

proof fn one_more_hit(measure: Measure, rank: Int, width: PackedWidth, bits: [Int], size: Int) {
  require 0 <= size
  claim hits_at(measure, rank, width, bits, 0) == 0
  claim hits_at(measure, rank, width, bits, size + 1)
    == hits_at(measure, rank, width, bits, size)
      + Int(size % width == rank and is_hit(measure, bits, size))
}

// Says that the counts of the first `done` packed bits are those of the input's first `size`.
spec fn counts_agree(
  selection: Selection,
  measure: Measure,
  counted: Measure,
  rank: Int,
  input: [u8],
  bits: [Int],
  done: Int,
  size: Int,
) -> Bool {
  require 0 <= rank < selection.size()

  position = selection.positions[rank]
  trials = trials_at(counted, position, selection.width, size)
  hits = tallies.hits_at(counted, position, selection.width, input, size)
  trials_at(measure, rank, selection.size(), done) == trials
    and hits_at(measure, rank, selection.size(), bits, done)
      == as_hits_of(measure, counted, trials, hits)
}

// The input's next bit is either the source of the next packed bit, and adds the same to both
// counts, or it was left out and adds to neither.
proof fn counts_keep_step(
  selection: Selection,
  measure: Measure,
  counted: Measure,
  rank: Int,
  input: [u8],
  bits: [Int],
  done: Int,
  size: Int,
) {
  require is_counted_by(measure, counted, selection, rank), 0 <= done <= bits.size, 0 <= size
  require selection.source(done - 1) < size <= selection.source(done)
  require every index, bit in bits { bit == bit_at(input, selection.source(index)) }
  decreases size

  claim counts_agree(selection, measure, counted, rank, input, bits, done, size)

  if size == 0 { return }

  tallies.one_more_trial(counted, selection.positions[rank], selection.width, input, size - 1)
  if selection.source(done - 1) == size - 1 {
    last = done - 1
    counts_keep_step(selection, measure, counted, rank, input, bits, last, size - 1)
    tallies.one_more_trial(measure, rank, selection.size(), input, last)
    one_more_hit(measure, rank, selection.size(), bits, last)
    source_has_position(selection, last)
    if last % selection.size() == rank { same_partner(selection, measure, counted, last) }
  } else {
    counts_keep_step(selection, measure, counted, rank, input, bits, done, size - 1)
    next_source(selection, done, size - 1)
  }
}

spec fn is_same_count(
  selection: Selection,
  measure: Measure,
  counted: Measure,
  rank: Int,
  input: [u8],
  size: Int,
) -> Bool {
  require 0 <= rank < selection.size()

  bits = packed(selection, input, size)
  counts_agree(selection, measure, counted, rank, input, bits, bits.size, size)
}

proof fn packed_count_is_counted(
  selection: Selection,
  measure: Measure,
  counted: Measure,
  rank: Int,
  input: [u8],
  size: Int,
) {
  require is_counted_by(measure, counted, selection, rank), 0 <= size
  claim is_same_count(selection, measure, counted, rank, input, size)

  bits = packed(selection, input, size)
  packed_has_sources(selection, input, size)
  counts_keep_step(selection, measure, counted, rank, input, bits, bits.size, size)
}

// At a whole number of words, each chosen bit is compared with itself, as if none were left out.
pub proof fn row_of_whole_words(
  row: [Tally],
  measure: Measure,
  counted: Measure,
  words: Int,
  selection: Selection,
  input: [u8],
  bytes: Size,
  rank: Int,
) {
  require is_row_of(row, measure, selection, input, bytes), 0 <= rank < row.size
  require measure.distance() == words * selection.size(),
    counted.distance() == words * selection.width

  claim row[rank].trials
    == trials_at(counted, selection.positions[rank], selection.width, 8 * bytes)
  claim if measure == counted {
    row[rank].hits
      == tallies.hits_at(counted, selection.positions[rank], selection.width, input, 8 * bytes)
  }

  packed_count_is_counted(selection, measure, counted, rank, input, 8 * bytes)
}

// Each whole word of the input gives a whole packed word.
pub proof fn whole_words_are_packed(selection: Selection, input: [u8], size: Int, words: Size) {
  require size >= words * selection.width
  claim packed(selection, input, size).size >= words * selection.size()

  packed_has_sources(selection, input, size)
}
