// Nearly every path is *ordinary*: it has only Thai and everyday ASCII, in one encoding, and no
// name that's empty or begins with a dot. Its key then says all there is to know about it, so this
// module goes between the two by vectors, and leaves the other paths to names.stet and
// addresses.stet.
import masks
import cpu/filters
import cpu/simd512
import ./names

part proofs/ordinary

const block_size = 64

// A block's last byte may begin an escape or a Thai character, which have two more.
const margin = block_size + 2

// Decodes many paths at once: `add` each, and then `finish`. Reading a path's bytes straight after
// they were written would stall the processor.
pub type Decoder {
  unescaped: List<u8> = [],
  recoded: List<u8> = [],
  // where each path is in `unescaped`, and where its key begins in `recoded`
  bounds: List<Size> = [0],
  keys: List<(Size, Encoding?)> = [],
  pub readonly written: ProofOnly<List<List<u8>>> = proof_only([]),  // each path, as it was added
}
  claim @bounds.size == @written.size + 1 and @recoded.size == @unescaped.size
  claim every later in 0..@bounds.size {
    every earlier in 0..later { @bounds[earlier] <= @bounds[later] }
  }
  claim every path in 0..@written.size {
    @unescaped.slice(@bounds[path], @bounds[path + 1]) is some(bytes)
      and is_unescaped(@written[path], bytes)
  }

// If a % is left, the path isn't ordinary, so it doesn't matter what else is.
spec fn is_unescaped(written: [u8], path: [u8]) -> Bool {
  path.has('%') or path == ['/'] + names.unescaped(written)
}

// Whether a path of this text can be taken as it is, with no need to resolve it.
pub spec fn is_ordinary(path: [u8]) -> Bool {
  every at, byte in path {
    byte >= ' '
      and byte is not '#' | '%' | '&' | ':' | '?' | '\\'
      and not (byte == '/' and path.get(at + 1) is some('/' | '.'))
  }
}

// Whether `key` is what names.stet gives the ordinary path that's "/" and then this text.
pub spec fn is_key_of(written: [u8], key: [u8]) -> Bool {
  path = ['/'] + names.unescaped(written)
  is_ordinary(path) and key == names.key_for(path)
}

// Whether each of the first `count` paths that's taken to be ordinary has the right key.
pub spec fn Decoder.has_keys(self, count: Int) -> Bool {
  @keys.size == count and count <= @written.size and every path in 0..count {
    @keys[path].1 is none
      or @bounds[path] + @keys[path].0 <= @bounds[path + 1]
        and @recoded.slice(@bounds[path], @bounds[path] + @keys[path].0) is some(key)
        and is_key_of(@written[path], key)
  }
}

pub type Encoding = utf8 | tis_620

pub fn Decoder.new() -> Decoder { Decoder {} }

pub fn Decoder.clear(edit self) {
  claim @written.is_empty()

  @bounds.truncate(1)
  @written = proof_only([])
}

// Adds the path that's "/" and then `text[..size]`, up to any #, and returns how many of those
// bytes it took. It's quicker if the text goes on for another block.
pub inline fn Decoder.add(edit self, text: [u8], size: Size) -> Size {
  require size <= text.size
  claim result == text[..size].find_or_end('#') and @written == old @written + [copy text[..result]]

  start = @bounds[@bounds.size - 1]
  if @recoded.size <= start + size + margin {
    @unescaped.grow_to(2 * (start + size + margin), 0)
    @recoded.grow_to(2 * (start + size + margin), 0)
  }

  (taken, added) = if size + margin <= text.size {
    unescape(text, size, edit @unescaped[start..])
  } else {
    @recoded[..size].copy_from(text[..size])
    unescape(@recoded, size, edit @unescaped[start..])
  }

  @bounds.push(start + added)
  @written = proof_only(@written + [copy text[..taken]])
  taken
}

pub simd fn Decoder.finish(edit self) {
  claim @written == old @written and @has_keys(@written.size)

  simd512.enable()
  @keys.clear()
  for path in 1..@bounds.size {
    invariant @has_keys(path - 1) and @recoded.size == @unescaped.size

    start = @bounds[path - 1]
    @keys.push(recode(@unescaped[start..], @bounds[path] - start, edit @recoded[start..]))
  }
}

// Returns none if the path with this number isn't ordinary.
pub inline fn Decoder.encoding(self, path: Size) -> Encoding? { @keys[path].1 }

pub inline fn Decoder.key(self, path: Size) -> [u8] {
  claim if @has_keys(@written.size) and @encoding(path) is not none {
    is_key_of(@written[path], result)
  }

  @recoded[@bounds[path]..][..@keys[path].0]
}

// Returns the key of a path that has no escapes left, if it's ordinary.
pub fn key_of(path: [u8]) -> List<u8>? {
  require path.first() == '/'
  claim if result is some(key) { key == names.key_for(path) and is_ordinary(path) }

  var decoder = Decoder()
  taken = decoder.add(path[1..], path.size - 1)
  decoder.finish()
  if path.has('%') or taken < path.size - 1 or decoder.encoding(0) is none { return none }
  decoder.key(0)
}

// Writes "/" and the text before any #, unescaped. Returns how many bytes it read and wrote.
simd fn unescape(text: [u8], size: Size, edit out: [u8]) -> (Size, Size) {
  require size <= text.size
  claim result.0 == text[..size].find_or_end('#')
  claim result.1 <= out.size and is_unescaped(text[..result.0], out[..result.1])

  simd512.enable()
  out[0] = '/'
  var end: Size = 1, spilled: u64 = 0
  spec whole = text[..size]
  spec taken = whole.find_or_end('#')
  for at in 0..size by block_size {
    invariant at <= taken and end <= out.size
    invariant out[..end] == ['/'] + Stage.escapes.output(whole, 0, at)

    // An escape may have begun in the block before.
    invariant Stage.escapes.has_spilled(whole, at, spilled)

    block = text[at..at + margin]
    section_signs = first_bits(size - at) & masks.bitmask_x64(k => block[k] == '#')
    in_path = first_bits(size - at) & (section_signs -% 1) & ~section_signs

    // A % that isn't an escape's stays a %, so the path is unusual whatever else is dropped.
    escapes = first_bits(size - at - 2) & masks.bitmask_x64(k => block[k] == '%')
    var row = [u8(0); block_size]
    for k in 0..block_size {
      invariant every lane in 0..k {
        at + lane >= size or row[lane] == Stage.escapes.byte_at(whole, at + lane)
      }

      (high, low) = (hex_value(block[k + 1]), hex_value(block[k + 2]))
      escaped = if high | low < 16 { (high <<% 4) | low } else { block[k] }
      row[k] = if (escapes >> k) & 1 != 0 { escaped } else { block[k] }
    }

    proof the_path_ends_at_the_first_sign(whole, at, section_signs, first_bits(size - at))
    proof the_next_two_are_dropped(:escapes, whole, at, escapes, spilled)
    kept = in_path & ~next_two(escapes, edit spilled)
    spec limit = min(at + block_size, taken)
    end = filters.append_selected_u8(row, kept, edit out, end)
    proof a_block_is_output(:escapes, whole, at, limit, row, kept)
    proof the_output_is_unescaped(whole, limit)
    if section_signs != 0 { return (at + section_signs.trailing_zeros(), end) }
  }

  (size, end)
}

// Writes the key of `path[..size]` if that's ordinary, and returns the key's size.
inline fn recode(path: [u8], size: Size, edit out: [u8]) -> (Size, Encoding?) {
  require size <= path.size
  claim if result.1 is not none {
    result.0 <= min(size, out.size)
      and is_ordinary(path[..size])
      and out[..result.0] == names.key_for(path[..size])
  }

  spec whole = path[..size]
  var end: Size = 0, spilled: u64 = 0, unusual: u64 = 0, in_tis_620: u64 = 0
  for at in 0..size by block_size {
    invariant end <= out.size and out[..end] == Stage.thai.output(whole, 0, at)
    invariant every place in 0..at { is_as_found(whole, place, unusual == 0, in_tis_620 == 0) }

    // A character may have begun in the block before.
    invariant Stage.thai.has_spilled(whole, at, spilled)

    block = path[at..at + margin]
    in_utf8 = first_bits(size - at - 2) & masks.bitmask_x64(k => {
      (block[k] == 0xe0) & (block[k + 1] | 1 == 0xb9) & (block[k + 2] & 0xc0 == 0x80)
    })

    var row = [u8(0); block_size]
    prove every k in 0..64 { has_bit(in_utf8, k) == names.has_thai_at(whole, at + k) }
    for k in 0..block_size {
      invariant every lane in 0..k {
        at + lane >= size or row[lane] == Stage.thai.byte_at(whole, at + lane)
      }

      code = block[k + 2] +% (if block[k + 1] == 0xb9 { u8(0x60) } else { 0x20 })
      row[k] = if (in_utf8 >> k) & 1 != 0 { code } else { block[k] }
    }

    proof the_next_two_are_dropped(:thai, whole, at, in_utf8, spilled)
    kept = first_bits(size - at) & ~next_two(in_utf8, edit spilled)
    thai = masks.bitmask_x64(k => is_thai(row[k]))
    in_tis_620 |= kept & thai & ~in_utf8
    unusual |= kept & ~thai & ~masks.bitmask_x64(k => is_everyday_ascii(block[k]))
    unusual |= first_bits(size - at - 1) & masks.bitmask_x64(k => {
      (block[k] == '/') & (block[k + 1] | 1 == '/')  // The second is a slash or a dot.
    })

    prove every k in 0..64 { is_as_found(whole, at + k, unusual == 0, in_tis_620 == 0) }
    end = filters.append_selected_u8(row, kept, edit out, end)
    proof a_block_is_output(:thai, whole, at, min(at + block_size, size), row, kept)
  }

  proof the_output_is_the_key(whole, unusual == 0, in_tis_620 == 0)
  if unusual != 0 { return (0, none) }
  if in_tis_620 == 0 { return (end, :utf8) }
  if end < size or may_have_accent(path, size) { (0, none) } else { (end, :tis_620) }
}

// The bytes of the é in café are Thai letters in TIS-620, and only the Latin letter beside them
// says otherwise.
inline fn may_have_accent(path: [u8], size: Size) -> Bool {
  var beside: u64 = 0
  for at in 0..size by block_size {
    block = path[at..at + margin]
    beside |= first_bits(size - at - 1) & masks.bitmask_x64(k => {
      (max(block[k], block[k + 1]) >= 0x80) & ((min(block[k], block[k + 1]) | 0x20) -% 'a' < 26)
    })
  }

  beside != 0
    and path[..size].split('/').any(name => not name.is_ascii() and name.utf8() is not none)
}

const low_bits =
  List.filled_by(65, count => if count == 64 { ~u64(0) } else { (u64(1) << count) - 1 })

inline fn first_bits(count: Int) -> u64 {
  claim every k in 0..64 { has_bit(result, k) == (k < count) }

  low_bits[count.clamp(0, 64)]
}

// Returns the two bits after each of `firsts`. Those that pass the end of a block spill into the
// next.
inline fn next_two(firsts: u64, edit spilled: u64) -> u64 {
  (firsts <<% 1) | (firsts <<% 2) | replace(edit spilled, (firsts >> 62) | (firsts >> 63))
}

// It's 16 or more if the byte isn't a hex digit.
inline fn hex_value(byte: u8) -> u8 {
  claim if digit_of(byte) < 16 { result == digit_of(byte) } else { result >= 16 }

  if byte -% '0' < 10 { byte -% '0' } else { min((byte | 0x20) -% 'a', 6) + 10 }
}

inline fn is_thai(byte: u8) -> Bool {
  (byte -% 0xa1 <= 0xda - 0xa1) | (byte -% 0xdf <= 0xfb - 0xdf)
}

// Leaves out what means something in a link, or has to be escaped in the report.
inline fn is_everyday_ascii(byte: u8) -> Bool {
  (byte -% ' ' <= '~' - ' ')
    & (byte != '#')
    & (byte != '%')
    & (byte != '&')
    & (byte != ':')
    & (byte != '?')
    & (byte != '\\')
}

// Each byte's character in UTF-8, with its size in the top byte.
const spellings = List.filled_by(256, byte => {
  spelled = "{names.from_windows_874(u8(byte)) else '?'}"
  u32(spelled.bytes.load_le64_padded()) | (u32(spelled.size) << 24)
})

// Adds the UTF-8 spelling of an ordinary key.
pub fn add_spelling(edit out: List<u8>, key: [u8]) {
  claim out.starts_with(old out)

  var end = out.size
  out.grow_by(3 * key.size + 1, 0)
  for byte in key {
    out.store_le32(end, spellings[byte])
    end += spellings[byte] >> 24
  }

  out.truncate(end)
}

pub fn spelling(key: [u8]) -> List<u8> {
  var out = List<u8>()
  add_spelling(edit out, key)
  out
}
