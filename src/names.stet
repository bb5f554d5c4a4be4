// One name has many spellings: in UTF-8 or in Windows-874 (the Thai encoding that extends TIS-620),
// with any of its bytes as percent escapes. This module gives them all one key.
//
// A key has its Thai in Windows-874. Going the other way would mean guessing a name's encoding, and
// common words such as เขต and แผน are also valid UTF-8 when they're written in Windows-874.

pub type Key = List<u8>

const thai_offset = 0x0e01 - 0xa1

// What Windows-874 adds to TIS-620.
const punctuation: List<(u8, Char)> = [
  (0x80, '€'),
  (0x85, '…'),
  (0x91, '‘'),
  (0x92, '’'),
  (0x93, '“'),
  (0x94, '”'),
  (0x95, '•'),
  (0x96, '–'),
  (0x97, '—'),
  (0xa0, '\u{a0}'),
]

// Decodes percent escapes once. As in a browser, a % that doesn't begin an escape is kept.
pub fn unescape(written: [u8]) -> List<u8> { written.percent_decode_lenient() }

// Whether `written` is `name` with any of its bytes escaped, in either case. A % has to be escaped.
pub spec fn is_spelling(written: [u8], name: [u8]) -> Bool {
  decreases name.size

  byte = name.first() else return written.is_empty()
  match written {
    ['%', high, low, ..] =>
      is_hex(high, byte / 16) and is_hex(low, byte % 16) and is_spelling(written[3..], name[1..])
    [first, ..] => first == byte and first != '%' and is_spelling(written[1..], name[1..])
    [] => false
  }
}

spec fn is_hex(digit: u8, value: Int) -> Bool {
  if value < 10 {
    digit == 0x30 + value
  } else {
    digit == 0x41 + value - 10 or digit == 0x61 + value - 10
  }
}

pub proof fn every_spelling_gives_the_name(written: [u8], name: [u8]) {
  require is_spelling(written, name)
  claim unescape(written) == name
}

// Returns the key of a path or a name that has no escapes left in it. Each name in a path may have
// its own encoding.
pub fn key(path: [u8]) -> Key {
  if path.is_ascii() { return copy path }
  var out = Key()
  out.reserve(path.size + 1)
  for name in path.split('/') {
    if name.utf8() is some(text) { add_recoded(edit out, text) } else { out.extend(name) }
    out.push('/')
  }

  _ = out.pop()
  out
}

fn add_recoded(edit out: List<u8>, text: Str) {
  var at = 0
  for char in text.chars {
    end = at + char.utf8_size()
    if to_windows_874(char) is some(byte) {
      out.push(byte)
    } else {
      out.extend(text.bytes[at..end])
    }

    at = end
  }
}

fn is_thai(code: Int) -> Bool { code is 0xa1..=0xda | 0xdf..=0xfb }

fn to_windows_874(char: Char) -> u8? {
  code = Int(char)
  if code < 0x80 { return u8(code) }
  if is_thai(code - thai_offset) { return u8(code - thai_offset) }
  punctuation.first_where(pair => pair.1 == char)?.0
}

pub fn from_windows_874(byte: u8) -> Char? {
  if byte < 0x80 { return Char(byte) }
  if is_thai(byte) { return Char.of(u32(byte) + thai_offset) }
  punctuation.first_where(pair => pair.0 == byte)?.1
}

// Returns a path as a person would read it. What isn't safe for a terminal is shown as escapes.
pub fn display(path: [u8]) -> Text { path.split('/').map(name => display_name(name)).join("/") }

fn display_name(name: [u8]) -> Text {
  var out = ""
  if name.utf8() is some(text) and not looks_like_windows_874(text) {
    for char in text.chars {
      if char.is_unsafe_to_print() {
        out.add("{char}".percent_encode())
      } else {
        out.push_char(char)
      }
    }
  } else {
    for byte in name {
      if from_windows_874(byte) is some(char) and not char.is_unsafe_to_print() {
        out.push_char(char)
      } else {
        out.add_percent_encoded([byte])
      }
    }
  }

  out
}

// Guesses whether a name is valid UTF-8 only by chance. An accent is told from Thai by the Latin
// letter beside it. A wrong guess changes how the name is shown, and never what it matches.
fn looks_like_windows_874(name: Str) -> Bool {
  if name.char_list().any(char => is_thai(Int(char) - thai_offset)) { return false }
  for at, byte in name.bytes {
    if byte < 0x80 { continue }
    neighbors = name.bytes[max(at - 1, 0)..min(at + 2, name.size)]
    if not is_thai(byte) or neighbors.any(other => other.is_letter()) { return false }
  }

  true
}
