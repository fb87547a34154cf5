fn chosen_by(text: Str) -> List<Position>? {
  Selection.new(64, (try BitList.read(text)).positions).positions
}

expect chosen_by("5") == [5]
expect chosen_by("0-3,8,12-15") == [0, 1, 2, 3, 8, 12, 13, 14, 15]
expect chosen_by("8-11, 0-3,2") == [0, 1, 2, 3, 8, 9, 10, 11]
expect chosen_by("63-63,007") == [7, 63]

test "naming every position is the same as choosing them all" {
  expect Selection.new(8, [4, 5, 6, 7, 0, 1, 2, 3, 3]) == Selection.all(8)
}

expect Selection.all(32).partner(5, 0) == 5
expect Selection.all(32).partner(0, 1) == 31
expect Selection.all(32).partner(17, 12) == 5
expect Selection.all(32).partner(17, 64) == 17

test "distances count chosen bits only" {
  selection = Selection.new(16, [0, 1, 2, 3, 8, 9, 10, 11])

  expect selection.partner(8, 1) == 3 and selection.partner(0, 1) == 11
  expect selection.input_distance(4, 0) == 0
  expect selection.input_distance(4, 1) == 5  // from bit 8 to bit 3
  expect selection.input_distance(0, 1) == 5  // from bit 0 to bit 11 of the word before
  expect selection.input_distance(each(0..8), 3 * 8) == 3 * 16
}

test "anything but positions and forward ranges, with commas between, is refused" {
  empty = ["", " ", ",", "1,", "1, ", ",1", "1,,2", "1, ,2"]
  ranges = ["3-2", "-", "-1", "1-", "1--2", "1-2-3", "1..3"]
  numbers = ["64", "0-64", "0-99999999999999999999", "+1", "0x1", "1_0", "1.0", "a", "١"]
  spaces = [" 1", "1 ", "1 2", "1 ,2", "1,  2", "1,\t2", "1 - 2", "1\n"]

  for text in empty[..] + ranges[..] + numbers[..] + spaces[..] { expect chosen_by(text) is none }
}
