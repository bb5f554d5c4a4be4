// Nearly every path is *ordinary*: it has only Thai and everyday ASCII, in one encoding, and no
// name that's empty or begins with a dot. Its key then says all there is to know about it, so this
// module goes between the two by vectors, and leaves the other paths to names.stet and
// addresses.stet.
import masks
import cpu/filters
import cpu/simd512
import ./names

const block_size = 64

// A block's last byte may begin an escape or a Thai character, which have two more.
const margin = block_size + 2

// Decodes many paths at once: `add` each, and then `finish`. Reading a path's bytes straight after
// they were written would stall the processor.
pub type Decoder {
  unescaped: List<u8> = [],
  recoded: List<u8> = [],
  // where each path is in `unescaped`, and where its key begins in `recoded`
  bounds: List<Size> = [0],
  keys: List<(Size, Encoding?)> = [],
}

pub type Encoding = utf8 | tis_620

pub fn Decoder.new() -> Decoder { Decoder {} }

pub fn Decoder.clear(edit self) { @bounds.truncate(1) }

// Adds the path that's "/" and then `text[..size]`, up to any #, and returns how many of those
// bytes it took. It's quicker if the text goes on for another block.
pub inline fn Decoder.add(edit self, text: [u8], size: Size) -> Size {
  start = @bounds[@bounds.size - 1]
  if @recoded.size <= start + size + margin {
    @unescaped.grow_to(2 * (start + size + margin), 0)
    @recoded.grow_to(2 * (start + size + margin), 0)
  }

  (taken, added) = if size + margin <= text.size {
    unescape(text, size, edit @unescaped[start..])
  } else {
    @recoded[..size].copy_from(text[..size])
    unescape(@recoded, size, edit @unescaped[start..])
  }

  @bounds.push(start + added)
  taken
}

pub simd fn Decoder.finish(edit self) {
  simd512.enable()
  @keys.clear()
  for path in 1..@bounds.size {
    start = @bounds[path - 1]
    @keys.push(recode(@unescaped[start..], @bounds[path] - start, edit @recoded[start..]))
  }
}

// Returns none if the path with this number isn't ordinary.
pub inline fn Decoder.encoding(self, path: Size) -> Encoding? { @keys[path].1 }

pub inline fn Decoder.key(self, path: Size) -> [u8] { @recoded[@bounds[path]..][..@keys[path].0] }

// Returns the key of a path that has no escapes left, if it's ordinary.
pub fn key_of(path: [u8]) -> List<u8>? {
  var decoder = Decoder()
  taken = decoder.add(path[1..], path.size - 1)
  decoder.finish()
  if path.has('%') or taken < path.size - 1 or decoder.encoding(0) is none { return none }
  decoder.key(0)
}

// Writes "/" and the text before any #, unescaped. Returns how many bytes it read and wrote.
simd fn unescape(text: [u8], size: Size, edit out: [u8]) -> (Size, Size) {
  simd512.enable()
  out[0] = '/'
  var end: Size = 1, spilled: u64 = 0
  for at in 0..size by block_size {
    block = text[at..at + margin]
    section_signs = first_bits(size - at) & masks.bitmask_x64(k => block[k] == '#')
    in_path = first_bits(size - at) & (section_signs -% 1) & ~section_signs

    // A % that isn't an escape's stays a %, so the path is unusual whatever else is dropped.
    escapes = first_bits(size - at - 2) & masks.bitmask_x64(k => block[k] == '%')
    var row = [u8(0); block_size]
    for k in 0..block_size {
      (high, low) = (hex_value(block[k + 1]), hex_value(block[k + 2]))
      escaped = if high | low < 16 { (high <<% 4) | low } else { block[k] }
      row[k] = if (escapes >> k) & 1 != 0 { escaped } else { block[k] }
    }

    kept = in_path & ~next_two(escapes, edit spilled)
    end = filters.append_selected_u8(row, kept, edit out, end)
    if section_signs != 0 { return (at + section_signs.trailing_zeros(), end) }
  }

  (size, end)
}

// Writes the key of `path[..size]` if that's ordinary, and returns the key's size.
inline fn recode(path: [u8], size: Size, edit out: [u8]) -> (Size, Encoding?) {
  var end: Size = 0, spilled: u64 = 0, unusual: u64 = 0, in_tis_620: u64 = 0
  for at in 0..size by block_size {
    block = path[at..at + margin]
    in_utf8 = first_bits(size - at - 2) & masks.bitmask_x64(k => {
      (block[k] == 0xe0) & (block[k + 1] | 1 == 0xb9) & (block[k + 2] & 0xc0 == 0x80)
    })

    var row = [u8(0); block_size]
    for k in 0..block_size {
      code = block[k + 2] +% (if block[k + 1] == 0xb9 { u8(0x60) } else { 0x20 })
      row[k] = if (in_utf8 >> k) & 1 != 0 { code } else { block[k] }
    }

    kept = first_bits(size - at) & ~next_two(in_utf8, edit spilled)
    thai = masks.bitmask_x64(k => is_thai(row[k]))
    in_tis_620 |= kept & thai & ~in_utf8
    unusual |= kept & ~thai & ~masks.bitmask_x64(k => is_everyday_ascii(block[k]))
    unusual |= first_bits(size - at - 1) & masks.bitmask_x64(k => {
      (block[k] == '/') & (block[k + 1] | 1 == '/')  // The second is a slash or a dot.
    })

    end = filters.append_selected_u8(row, kept, edit out, end)
  }

  if unusual != 0 { return (0, none) }
  if in_tis_620 == 0 { return (end, :utf8) }
  if end < size or may_have_accent(path, size) { (0, none) } else { (end, :tis_620) }
}

// The bytes of the é in café are Thai letters in TIS-620, and only the Latin letter beside them
// says otherwise.
inline fn may_have_accent(path: [u8], size: Size) -> Bool {
  var beside: u64 = 0
  for at in 0..size by block_size {
    block = path[at..at + margin]
    beside |= first_bits(size - at - 1) & masks.bitmask_x64(k => {
      (max(block[k], block[k + 1]) >= 0x80) & ((min(block[k], block[k + 1]) | 0x20) -% 'a' < 26)
    })
  }

  beside != 0
    and path[..size].split('/').any(name => not name.is_ascii() and name.utf8() is not none)
}

const low_bits =
  List.filled_by(65, count => if count == 64 { ~u64(0) } else { (u64(1) << count) - 1 })

inline fn first_bits(count: Int) -> u64 { low_bits[count.clamp(0, 64)] }

// Returns the two bits after each of `firsts`. Those that pass the end of a block spill into the
// next.
inline fn next_two(firsts: u64, edit spilled: u64) -> u64 {
  (firsts <<% 1) | (firsts <<% 2) | replace(edit spilled, (firsts >> 62) | (firsts >> 63))
}

// It's 16 or more if the byte isn't a hex digit.
inline fn hex_value(byte: u8) -> u8 {
  if byte -% '0' < 10 { byte -% '0' } else { min((byte | 0x20) -% 'a', 6) + 10 }
}

inline fn is_thai(byte: u8) -> Bool {
  (byte -% 0xa1 <= 0xda - 0xa1) | (byte -% 0xdf <= 0xfb - 0xdf)
}

// Leaves out what means something in a link, or has to be escaped in the report.
inline fn is_everyday_ascii(byte: u8) -> Bool {
  (byte -% ' ' <= '~' - ' ')
    & (byte != '#')
    & (byte != '%')
    & (byte != '&')
    & (byte != ':')
    & (byte != '?')
    & (byte != '\\')
}

// Each byte's character in UTF-8, with its size in the top byte.
const spellings = List.filled_by(256, byte => {
  spelled = "{names.from_windows_874(u8(byte)) else '?'}"
  u32(spelled.bytes.load_le64_padded()) | (u32(spelled.size) << 24)
})

// Adds the UTF-8 spelling of an ordinary key.
pub fn add_spelling(edit out: List<u8>, key: [u8]) {
  claim out.starts_with(old out)

  var end = out.size
  out.grow_by(3 * key.size + 1, 0)
  for byte in key {
    out.store_le32(end, spellings[byte])
    end += spellings[byte] >> 24
  }

  out.truncate(end)
}

pub fn spelling(key: [u8]) -> List<u8> {
  var out = List<u8>()
  add_spelling(edit out, key)
  out
}
