// One name has many spellings: in UTF-8 or in Windows-874 (the Thai encoding that extends TIS-620),
// with any of its bytes as percent escapes. This module gives them all one key.
//
// A key has its Thai in Windows-874. Going the other way would mean guessing a name's encoding, and
// common words such as เขต and แผน are also valid UTF-8 when they're written in Windows-874.
part proofs/names

pub type Key = List<u8>

const thai_offset = 0x0e01 - 0xa1

// What Windows-874 adds to TIS-620.
const punctuation: List<(u8, Char)> = [
  (0x80, '€'),
  (0x85, '…'),
  (0x91, '‘'),
  (0x92, '’'),
  (0x93, '“'),
  (0x94, '”'),
  (0x95, '•'),
  (0x96, '–'),
  (0x97, '—'),
  (0xa0, '\u{a0}'),
]

// Decodes percent escapes once. As in a browser, a % that doesn't begin an escape is kept.
pub fn unescape(written: [u8]) -> List<u8> { written.percent_decode_lenient() }

// Decodes just the escapes of slashes and control characters. wget adds those to a query to make it
// a file's name, where they can't be told from the query's own.
pub fn unescape_unsavable(query: [u8]) -> List<u8> {
  claim result == unsavable_unescaped(query)

  var out = List<u8>(), at: Size = 0
  while at < query.size {
    invariant out + unsavable_unescaped(query[at..]) == unsavable_unescaped(query)

    if query[at..] is ['%', high, low, ..]
        and hex_byte(high, low) is some(byte)
        and byte is 0..=0x1f | '/' | 0x7f {
      out.push(byte)
      at += 3
    } else {
      out.push(query[at])
      at += 1
    }
  }

  out
}

fn hex_byte(high: u8, low: u8) -> u8? { u8((try high.to_digit(16)) * 16 + try low.to_digit(16)) }

// The query with %00 to %1F, %2F and %7F decoded, in either case, and every other byte kept.
pub spec fn unsavable_unescaped(query: [u8]) -> [u8] {
  decreases query.size

  if query.size == 0 { return [] }
  if unsavable_escape(query) is some(byte) { return [byte] + unsavable_unescaped(query[3..]) }
  [query[0]] + unsavable_unescaped(query[1..])
}

// The slash or control character whose escape begins the text, if one does.
spec fn unsavable_escape(text: [u8]) -> u8? {
  match text {
    ['%', '0', low, ..] if digit_of(low) < 16 => u8(digit_of(low))
    ['%', '1', low, ..] if digit_of(low) < 16 => u8(16 + digit_of(low))
    ['%', '2', 'F' | 'f', ..] => '/'
    ['%', '7', 'F' | 'f', ..] => 0x7f
    else => none
  }
}

// Undoing wget's escapes can't turn one article's query into another's. Both still spell the same
// text, and a query with no slash or control character, such as id=1, only comes from itself.
pub proof fn no_query_passes_as_another(query: [u8]) {
  decreases query.size
  claim unescaped(unsavable_unescaped(query)) == unescaped(query)
  claim unsavable_unescaped(query) == query
    or any byte in unsavable_unescaped(query) { byte == '/' or byte < ' ' or byte == 0x7f }

  if query.size > 0 {
    no_query_passes_as_another(query[if unsavable_escape(query) is none { 1 } else { 3 }..])
  }
}

pub spec fn unescaped(written: [u8]) -> [u8] { written.percent_decoded_leniently(false) }

// Whether `written` is `name` with any of its bytes escaped, in either case. A % has to be escaped.
pub spec fn is_spelling(written: [u8], name: [u8]) -> Bool {
  decreases name.size

  byte = name.first() else return written.is_empty()
  match written {
    ['%', high, low, ..] =>
      is_hex(high, byte / 16) and is_hex(low, byte % 16) and is_spelling(written[3..], name[1..])
    [first, ..] => first == byte and first != '%' and is_spelling(written[1..], name[1..])
    [] => false
  }
}

spec fn is_hex(digit: u8, value: Int) -> Bool {
  if value < 10 {
    digit == 0x30 + value
  } else {
    digit == 0x41 + value - 10 or digit == 0x61 + value - 10
  }
}

pub proof fn every_spelling_gives_the_name(written: [u8], name: [u8]) {
  require is_spelling(written, name)
  claim unescape(written) == name and unescaped(written) == name
}

// The key of a path that has no escapes left. Each name that's valid UTF-8 is recoded.
pub spec fn key_for(path: [u8]) -> [u8] {
  decreases path.size

  end = path.find_or_end('/')
  name_key(path[..end]) + if end < path.size { ['/'] + key_for(path[end + 1..]) } else { [] }
}

pub spec fn parent(path: [u8]) -> [u8] { path[..path.find_last('/') else path.size] }

spec fn name_key(name: [u8]) -> [u8] {
  if is_utf8(name) { recoded(name) } else { name }
}

spec fn recoded(text: [u8]) -> [u8] {
  decreases text.size

  if text.size == 0 or not utf8_whole(text, 0) { return text }
  size = utf8_width(text[0])
  (if byte_for(utf8_point(text, 0)) is some(byte) { [byte] } else { text[..size] })
    + recoded(text[size..])
}

// The byte that Windows-874 has for this code point.
spec fn byte_for(point: Int) -> u8? {
  match point {
    0..=0x7f | 0xa0 => u8(point)
    0x0e01..=0x0e3a | 0x0e3f..=0x0e5b => u8(point - 0x0d60)
    0x20ac => 0x80
    0x2026 => 0x85
    0x2018 => 0x91
    0x2019 => 0x92
    0x201c => 0x93
    0x201d => 0x94
    0x2022 => 0x95
    0x2013 => 0x96
    0x2014 => 0x97
    else => none
  }
}

// Whether a character of Unicode's Thai block, in UTF-8, is at this position.
pub spec fn has_thai_at(path: [u8], at: Int) -> Bool {
  0 <= at < path.size - 2
    and path[at] == 0xe0
    and path[at + 1] is 0xb8 | 0xb9
    and path[at + 2] is 0x80..=0xbf
}

pub spec fn tis_620_at(path: [u8], at: Int) -> u8 {
  (path.get(at + 2) else 0) +% if path.get(at + 1) == 0xb9 { u8(0x60) } else { 0x20 }
}

pub spec fn is_thai_byte(byte: u8) -> Bool { byte is 0xa1..=0xda | 0xdf..=0xfb }

// Whether these are one path of Thai and ASCII, in each of the two encodings.
pub spec fn is_same_text(utf8: [u8], tis_620: [u8]) -> Bool {
  decreases tis_620.size

  byte = tis_620.first() else return utf8.size == 0
  if byte < 0x80 {
    return utf8.first() == byte and is_same_text(utf8[1..], tis_620[1..])
  }

  is_thai_byte(byte)
    and has_thai_at(utf8, 0)
    and tis_620_at(utf8, 0) == byte
    and is_same_text(utf8[3..], tis_620[1..])
}

// Whether it has only Thai and ASCII in TIS-620, and no part of it could be Thai in UTF-8 too.
pub spec fn is_plainly_tis_620(path: [u8]) -> Bool {
  every at in 0..path.size {
    (path[at] < 0x80 or is_thai_byte(path[at])) and not has_thai_at(path, at)
  }
}

pub proof fn both_encodings_have_one_key(utf8: [u8], tis_620: [u8]) {
  require is_same_text(utf8, tis_620), is_plainly_tis_620(tis_620)
  claim key(utf8) == key(tis_620)

  utf8_has_tis_620_as_its_key(utf8, tis_620)
  tis_620_is_its_own_key(tis_620)
}

// Returns the key of a path or a name that has no escapes left in it. Each name in a path may have
// its own encoding.
pub fn key(path: [u8]) -> Key {
  claim result == key_for(path)

  prove if path.is_ascii() { key_for(path) == path } by { tis_620_is_its_own_key(path) }
  if path.is_ascii() { return copy path }
  proof keys_of_parts(path)
  var out = Key()
  out.reserve(path.size + 1)
  for name in path.split('/') {
    invariant out + _rest.remaining().flat_map(later => name_key(later) + ['/'])
      == key_for(path) + ['/']

    if name.utf8() is some(text) { add_recoded(edit out, text) } else { out.extend(name) }
    out.push('/')
  }

  _ = out.pop()
  out
}

fn add_recoded(edit out: List<u8>, text: Str) {
  claim out == old out + recoded(text)

  var at = 0
  for char in text.chars {
    invariant 0 <= at <= text.size and _rest.bytes == text.bytes[at..]
    invariant out + recoded(text.bytes[at..]) == old out + recoded(text)

    end = at + char.utf8_size()
    if to_windows_874(char) is some(byte) {
      out.push(byte)
    } else {
      out.extend(text.bytes[at..end])
    }

    at = end
  }
}

fn is_thai(code: Int) -> Bool { code is 0xa1..=0xda | 0xdf..=0xfb }

fn to_windows_874(char: Char) -> u8? {
  claim result == byte_for(Int(char))

  code = Int(char)
  if code < 0x80 { return u8(code) }
  if is_thai(code - thai_offset) { return u8(code - thai_offset) }
  punctuation.first_where(pair => pair.1 == char)?.0
}

pub fn from_windows_874(byte: u8) -> Char? {
  if byte < 0x80 { return Char(byte) }
  if is_thai(byte) { return Char.of(u32(byte) + thai_offset) }
  punctuation.first_where(pair => pair.0 == byte)?.1
}

// It marks where Thai words end, and can't be seen. Windows-874 has no byte for it, so it's the
// same three in a name of either encoding, and in a key.
const zero_width_space = "\u{200b}"

pub fn without_zero_width(name: [u8]) -> List<u8> { name.replace(zero_width_space, "") }

// Returns a path as a person would read it. A zero-width space, and what isn't safe for a terminal,
// are shown as escapes.
pub fn display(path: [u8]) -> Text { path.split('/').map(name => display_name(name)).join("/") }

fn display_name(name: [u8]) -> Text {
  is_utf8_name = not is_in_windows_874(name)
  name.split_bytes(zero_width_space)
    .map(word => if is_utf8_name { display_utf8(word) } else { display_windows_874(word) })
    .join("%E2%80%8B")
}

// A browser sends a link's path in UTF-8 whatever its page is in, but leaves its escapes alone.
pub fn as_sent(written: [u8]) -> List<u8> {
  written.split('/')
    .map(name => if is_in_windows_874(unescape(name)) {
      display_windows_874(name).into_bytes()
    } else {
      copy name
    })
    .join("/")
}

fn is_in_windows_874(name: [u8]) -> Bool {
  without_zero_width(name).utf8().map(text => looks_like_windows_874(text)) else true
}

fn display_utf8(name: [u8]) -> Text {
  var out = ""
  for char in name.utf8_lossy().chars {
    if char.is_unsafe_to_print() { out.add("{char}".percent_encode()) } else { out.push_char(char) }
  }

  out
}

fn display_windows_874(name: [u8]) -> Text {
  var out = ""
  for byte in name {
    if from_windows_874(byte) is some(char) and not char.is_unsafe_to_print() {
      out.push_char(char)
    } else {
      out.add_percent_encoded([byte])
    }
  }

  out
}

// Guesses whether a name is valid UTF-8 only by chance. An accent is told from Thai by the Latin
// letter beside it. A wrong guess never changes which file the name finds.
fn looks_like_windows_874(name: Str) -> Bool {
  if name.char_list().any(char => is_thai(Int(char) - thai_offset)) { return false }
  for at, byte in name.bytes {
    if byte < 0x80 { continue }
    neighbors = name.bytes[max(at - 1, 0)..min(at + 2, name.size)]
    if not is_thai(byte) or neighbors.any(other => other.is_letter()) { return false }
  }

  true
}
