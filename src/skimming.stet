// Passes over the stretches of a page that can't have a mark, without splitting them into tags.
//
// A ">" leaves a browser between tags, unless it's in a quoted value, a comment or raw text. So the
// scanner can start again after the last ">" before a *hint*, which is anything that might be one
// of those, or the name of an attribute that it wants. A false hint only costs time.
import masks
import cpu/simd512

const block_size = 64

// A hint is three bytes, each from its own set: the last two letters of a wanted attribute and what
// follows them, or the start of a script, style, title, textarea or xmp.
const name_ends = "=>/ \t\n\r\u{c}"

const hints: List<[Text; 3]> = [
  ["e", "ftr", name_ends],
  ["r", "c", name_ends],
  ["in", "d", name_ends],
  ["n", "t", name_ends],
  ["m", "e", name_ends],
  ["t", "a", name_ends],
  ["<", "stx", "ciem"],
  ["<", "s", "t"],
]

// For the low five bits of a byte, which ignore its case, the hints that have it in this place.
fn hint_table(place: Size) -> [u8; 32] {
  var bits = [u8(0); 32]
  for number, sets in hints {
    for byte in sets[place].bytes { bits[byte & 31] |= u8(1) << number }
  }

  bits
}

const firsts = hint_table(0)
const seconds = hint_table(1)
const thirds = hint_table(2)

// The scanner has to read the tags that begin in `resume..=hint`.
pub data Skim { resume: Size, hint: Size }

// `from` has to be between tags. The last bytes of a page, which don't fill a block, count as
// hints.
pub inline fn skim(page: [u8], from: Size) -> Skim {
  simd512.enable()
  var at = from, resume = from, in_double: u64 = 0, in_single: u64 = 0
  while at + block_size + 2 <= page.size {
    // Bit k of each mask is about `block[k + 1]`, so that it has a neighbor on both sides.
    block = page[at..at + block_size + 2]
    words = masks.bitmask_x64(k => {
      shared = firsts[block[k] & 31] & seconds[block[k + 1] & 31] & thirds[block[k + 2] & 31]
      ((shared != 0) & (i8.wrap(block[k + 1]) >= 0x40))
        | ((block[k] == '<') & (block[k + 1] == '!'))
    })

    closes = masks.bitmask_x64(k => block[k + 1] == '>')
    may_open = masks.bitmask_x64(k => (block[k] == '=') | (block[k] <= ' '))
    double = quoted(masks.bitmask_x64(k => block[k + 1] == '"'), may_open, closes, edit in_double)
    single = quoted(masks.bitmask_x64(k => block[k + 1] == '\''), may_open, closes, edit in_single)

    found = words | double | single
    passed = closes & (found -% 1) & ~found
    after_passed = at + 1 + passed.bit_width()
    resume = if passed != 0 { after_passed } else { resume }
    if found != 0 { return Skim { resume, hint: at + found.trailing_zeros() } }
    at += block_size
  }

  Skim { resume, hint: page.size }
}

// Returns each of `closes` that's the first after a quote that may open a value, with no other
// quote between them. The sum carries a bit from each such quote to there, and from block to block.
inline fn quoted(quotes: u64, may_open: u64, closes: u64, edit carry: u64) -> u64 {
  opening = quotes & may_open
  carrying = ~(quotes | closes) | opening
  sum = carrying +% opening +% carry
  carry = (opening | (carrying & ~sum)) >> 63
  sum & closes
}
