// Searches bytes a block at a time. One vector comparison turns a block into a mask, with a bit for
// each byte, and the lowest bit that's set is the first match.
import masks
import cpu/simd512

const block_size = 64

// Returns the position of the first wanted byte at or after `from`, or else the text's size. It's
// inlined so that it uses the vectors of the `simd fn` that calls it.
pub inline fn next(text: [u8], from: Size, is_wanted: fn(u8) -> Bool) -> Size {
  require from <= text.size
  claim from <= result <= text.size
  claim result == text.size or is_wanted(text[result])
  claim every passed in from..result { not is_wanted(text[passed]) }

  var at = from
  while at + block_size <= text.size {
    wanted = masks.bitmask_x64(lane => is_wanted(text[at + lane]))
    if wanted != 0 { return at + wanted.trailing_zeros() }
    at += block_size
  }

  while at < text.size and not is_wanted(text[at]) { at += 1 }

  at
}

// CR, LF and CR LF each end one line.
pub simd fn count_newlines(text: [u8]) -> Int {
  simd512.enable()
  first = text.first() else return 0
  var count = Int(first is '\r' | '\n'), at: Size = 1
  while at + block_size <= text.size {
    count += masks.bitmask_x64(lane => ends_line(text, at + lane)).count_ones()
    at += block_size
  }

  if at == 1 {
    for position in 1..text.size { count += Int(ends_line(text, position)) }
    return count
  }

  // The last block overlaps the one before it.
  last = masks.bitmask_x64(lane => ends_line(text, text.size - block_size + lane))
  count + (last >> 1 >> (block_size - 1 - (text.size - at))).count_ones()
}

// A CR LF is counted at its CR.
inline fn ends_line(text: [u8], at: Int) -> Bool {
  (text[at] == '\r') | ((text[at] == '\n') & (text[at - 1] != '\r'))
}

// Counts the bytes at the start that are the same in both.
pub simd fn shared_size(first: [u8], second: [u8]) -> Size {
  claim result <= min(first.size, second.size)
  claim first[..result] == second[..result]

  simd512.enable()
  var at: Size = 0
  while at + block_size <= min(first.size, second.size) {
    different = masks.bitmask_x64(lane => first[at + lane] != second[at + lane])
    if different != 0 { return at + different.trailing_zeros() }
    at += block_size
  }

  at + first[at..].common_prefix(second[at..]).size
}
