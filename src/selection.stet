// The bit positions that are tested, and the lists in which they're named.
//
// A chosen position's rank is how many chosen positions are below it. That's where it would be if
// the chosen bits of each word were packed together.
import ./measures { PackedWidth, Position, Width }

pub type Selection { pub readonly width: Width, pub readonly positions: List<Position> }
  claim 1 <= @positions.size <= @width
  claim every position in @positions { position < @width }
  claim every rank, position in @positions {
    every lower in 0..rank { @positions[lower] < position }
  }

// The order of the positions that are named doesn't matter, and nor do repeats.
pub fn Selection.new(width: Width, named: [Position]) -> Selection {
  require named.size > 0, every position in named { position < width }
  claim result.width == width
  claim every position: Position { result.positions.has(position) == named.has(position) }

  var positions = List<Position>()
  for position in 0..width {
    if named.has(position) { positions.push(position) }
  }

  Selection { width, positions }
}

pub fn Selection.all(width: Width) -> Selection {
  claim result.width == width and result.positions.size == width
  claim every rank, position in result.positions { position == rank }

  Selection { width, positions: List.filled_by(width, position => position) }
}

// Returns how many bits of each word are chosen.
pub fn Selection.size(self) -> PackedWidth { @positions.size }

pub fn Selection.rank(self, position: Position) -> Size {
  claim @positions[result] == position

  @positions.find(position) else panic("only chosen positions are tested")
}

// Returns the position that's `distance` chosen bits before this one, in whichever word.
pub fn Selection.partner(self, position: Position, distance: Size) -> Position {
  claim @positions.has(result)
  claim every rank, earlier in @positions {
    if earlier == result { @positions[(rank + distance) % @size()] == position }
  }

  @positions[(@rank(position) - distance).floor_mod(@size())]
}

// Where the packed bit at this index came from in the input.
pub spec fn Selection.source(self, index: Int) -> Int {
  opaque

  index.floor_div(@size()) * @width + @positions[index.floor_mod(@size())]
}

// Returns how many bits of the input it takes to go back `distance` chosen bits from this rank.
pub fn Selection.input_distance(self, rank: Size, distance: Size) -> Size {
  require rank < @size()
  claim result == @positions[rank] - @source(rank - distance)

  earlier = rank - distance
  words_back = -earlier.floor_div(@size())
  words_back * @width + @positions[rank] - @positions[earlier.floor_mod(@size())]
}

// Positions and inclusive ranges, such as "0-3,8, 12-15".
pub data BitList { positions: List<Position> } where positions.size > 0

pub fn BitList.fits(self, width: Width) -> Bool { @positions.all(position => position < width) }

pub BitList is Shown {
  fn text(self) -> Text { @positions.map(position => "{position}").join(",") }
}

pub BitList is FromText {
  misfit = "must list positions in the word, such as 0-30 or 0-3,8,12-15"

  fn read(text: Str) -> BitList? {
    var positions = List<Position>()
    for item in text.replace(", ", ",").split(',') {
      (from, to) = item.cut('-')
      first = try read_position(from)
      last = try read_position(to else from)
      if last < first { return none }
      for position in first..=last { positions.push(position) }
    }

    BitList { positions }
  }
}

fn read_position(text: Str) -> Position? { Position.of(try text.parse_digits(10)) }
