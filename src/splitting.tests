test "the spans cover the tiles once, with no gaps" (first: u16, count: u16, helpers: u8) {
  from = Int(first) * tile_bytes
  to = from + Int(count) * tile_bytes
  var at = from
  for span in spans(from, to, 3 * tile_bytes, 1 + Int(helpers)) {
    expect at == span.from < span.to and span.to % tile_bytes == 0
    at = span.to
  }

  expect at == to
}
