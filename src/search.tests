test "a byte is found in every lane, and after the last whole block" {
  for place in 0..100 {
    var text = List.filled(100, u8('.'))
    text[place] = '<'
    for from in 0..=100 {
      expect next(text, from, byte => byte == '<') == if from <= place { place } else { 100 }
    }
  }
}

test "the first of several matches is found" (text: List<u8>, padding: u8, limit: u8) {
  padded = List.filled(padding, u8(0)) + text + text
  expect next(padded, 0, byte => byte > limit)
    == (padded.find_where(byte => byte > limit) else padded.size)
}

test "newlines are counted" (line_sizes: List<u8>) {
  text = line_sizes.map(size => "x".repeat(size % 40) + "\n").join("")
  expect count_newlines(text) == line_sizes.size
}

test "each kind of line end counts once, wherever it falls in a block" {
  (ends, count) = each(("\n", 1), ("\r", 1), ("\r\n", 1), ("\n\r", 2), ("\r\r\n", 2), ("\r\n\n", 2))
  for before in 0..140 {
    for after in 0..140 {
      expect count_newlines("x".repeat(before) + ends + "x".repeat(after)) == count
    }
  }
}

test "the first difference is found" (shared: u8, first: List<u8>, second: List<u8>) {
  start = List.filled(shared, u8('.'))
  expect shared_size(start + first, start + second) == shared + first.common_prefix(second).size
}
