// Passes over the stretches of a page that can't have a mark, without splitting them into tags.
//
// A ">" leaves a browser between tags, unless it's in a quoted value, a comment or raw text. So the
// scanner can start again after the last ">" before a *hint*, which is anything that might be one
// of those, or the name of an attribute that it wants. A false hint only costs time.
import masks
import cpu/simd512
import ./markup

part proofs/skimming

const block_size = 64

// A hint is three bytes, each from its own set: the last two letters of a wanted attribute and what
// follows them, or the start of a comment, script, style, title, textarea or xmp.
const name_ends = "=>/ \t\n\r\u{c}"

const hints: List<[Text; 3]> = [
  ["e", "ftr", name_ends],
  ["r", "c", name_ends],
  ["in", "d", name_ends],
  ["n", "t", name_ends],
  ["m", "e", name_ends],
  ["t", "a", name_ends],
  ["<", "stx!", "ciem-"],
  ["<", "s", "t"],
]

// For the low five bits of a byte, which ignore its case, the hints that have it in this place.
fn hint_table(place: Size) -> [u8; 32] {
  var bits = [u8(0); 32]
  for number, sets in hints {
    for byte in sets[place].bytes { bits[byte & 31] |= u8(1) << number }
  }

  bits
}

const firsts = hint_table(0)
const seconds = hint_table(1)
const thirds = hint_table(2)

// The scanner has to read the tags that begin in `resume..=hint`.
pub data Skim { resume: Size, hint: Size }

// `from` has to be between tags. The last bytes of a page, which don't fill a block, count as
// hints.
pub inline fn skim(page: [u8], from: Size) -> Skim {
  require from <= page.size
  claim markup.passes(page, from, result.resume, [])

  simd512.enable()
  var at = from, in_double: u64 = 0, in_single: u64 = 0
  var closed_at = from - 1, last_closes: u64 = 0  // the latest block that had a ">"
  while at + block_size + 2 <= page.size {
    invariant from <= at and is_quiet(page, from, at + 1)
    invariant follows_a_close(page, from, closed_at + 1 + last_closes.bit_width())

    // Each carry says whether this block may begin inside a quoted value.
    invariant in_double == u64(Int(may_be_quoted(page, from, '"', at + 1)))
    invariant in_single == u64(Int(may_be_quoted(page, from, '\'', at + 1)))

    // Bit k of each mask is about `block[k + 1]`, so that it has a neighbor on both sides.
    block = page[at..at + block_size + 2]
    var found = masks.bitmask_x64(k => {
      shared = firsts[block[k] & 31] & seconds[block[k + 1] & 31] & thirds[block[k + 2] & 31]
      (shared != 0) & (block[k + 1] < 0x80)
    })

    closes = masks.bitmask_x64(k => block[k + 1] == '>')
    may_open = masks.bitmask_x64(k => (block[k] == '=') | (block[k] <= ' '))
    doubles = masks.bitmask_x64(k => block[k + 1] == '"')
    proof sums_follow_quotes(page, from, '"', at, doubles, may_open, closes, in_double)
    found |= quoted(doubles, may_open, closes, edit in_double)
    singles = masks.bitmask_x64(k => block[k + 1] == '\'')
    proof sums_follow_quotes(page, from, '\'', at, singles, may_open, closes, in_single)
    spec (earlier, by_singles) = (found, carried(singles, may_open, closes, in_single) & closes)
    prove every k in 0..64 {
      has_bit(earlier | by_singles, k) == is_loud(page, from, at + k + 1)
    }

    if singles | in_single != 0 { found |= quoted(singles, may_open, closes, edit in_single) }

    prove found == earlier | by_singles
    if found != 0 {
      passed = closes & (found - 1) & ~found
      if passed != 0 { (closed_at, last_closes) = (at, passed) }
      proof last_bit_before(closes, found)
      prove is_quiet(page, from, closed_at + 1 + last_closes.bit_width())

      return Skim {
        resume: closed_at + 1 + last_closes.bit_width(),
        hint: at + found.trailing_zeros(),
      }
    }

    proof last_bit_is_set(closes)
    closed_at = if closes != 0 { at } else { closed_at }
    last_closes = if closes != 0 { closes } else { last_closes }
    at += block_size
  }

  proof quiet_is_passed(page, from, closed_at + 1 + last_closes.bit_width(), from)
  Skim { resume: closed_at + 1 + last_closes.bit_width(), hint: page.size }
}

// Returns each of `closes` that's the first after a quote that may open a value, with no other
// quote between them. The sum carries a bit from each such quote to there, and from block to block.
inline fn quoted(quotes: u64, may_open: u64, closes: u64, edit carry: u64) -> u64 {
  claim result == carried(quotes, may_open, closes, old carry) & closes
  claim carry == u64(
    Int(carried(quotes, may_open, closes, old carry) < ~(quotes | closes) | (quotes & may_open))
  )

  opening = quotes & may_open
  carrying = ~(quotes | closes) | opening
  sum = carrying +% opening +% carry
  carry = u64(Int(sum < carrying))
  sum & closes
}
