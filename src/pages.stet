// Tells pages from other files, and reads the links in the values of their attributes.
import html
import ./names
import ./typos

const spaces = ascii_set(" \t\n\r\u{c}")
const between_images = ascii_set(" \t\n\r\u{c},")
const delay_bytes = ascii_set("0123456789.")
const after_delay = ascii_set(" \t\n\r\u{c};,")

// Decodes a file that begins with UTF-16's byte order mark, as Notepad's "Unicode" files do.
pub fn from_utf16(contents: [u8]) -> Text? {
  mark = try contents.le16(0)
  if mark is not 0xfeff | 0xfffe { return none }
  units = contents[2..contents.size - contents.size % 2]
  Text.from_utf16(units.load_le16s(unit => if mark == 0xfeff { unit } else { unit.swap_bytes() }))
}

// Each name in a path has its own encoding, and so do the query and the section.
const name_ends = ascii_set("/?#")

// Decodes references such as &amp; and &#3585;, each in the encoding of the name that it's in.
pub fn decode_references(value: [u8]) -> List<u8> {
  claim if not value.has('&') { result == value }

  if not value.has('&') { return copy value }
  in_utf8 = replace_references(value, text => copy text.bytes)
  if in_utf8.is_ascii() { return in_utf8 }
  in_windows_874 = replace_references(value, text => names.key(text))
  var out = List<u8>(), at = 0
  for recoded in in_windows_874.split_in(name_ends) {
    name = in_utf8[at..].cut_in(name_ends).0
    out.extend(if names.unescape(name).utf8() is none { recoded } else { name })
    at += name.size + 1
    if in_utf8.get(at - 1) is some(sign) { out.push(sign) }
  }

  out
}

fn replace_references(value: [u8], encode: fn(Str) -> List<u8>) -> List<u8> {
  var out = List<u8>(), at = 0
  while value[at..].find('&') is some(offset) {
    out.extend(value[at..at + offset])
    at += offset + 1
    if html.parse_reference(value[at..], true) is some((text, size)) {
      out.extend(encode(text))
      at += size
    } else {
      out.push('&')
    }
  }

  out.extend(value[at..])
  out
}

// Reads a list such as "a.png 1x, b.png 2x". An address may have a comma inside it.
pub fn image_addresses(srcset: [u8]) -> List<[u8]> {
  var found = List<[u8]>(), at = srcset.skip(0, between_images)
  while at < srcset.size {
    address = srcset[at..].cut_in(spaces).0.trim_end_chars(",")
    found.push(address)
    at += address.size
    at = srcset.skip(at + srcset[at..].find_or_end(','), between_images)
  }

  found
}

// A refresh is instant if its delay is under one second.
pub data Refresh { address: [u8], is_instant: Bool }

// Reads a value such as "5; url='a.html'". It's none if the page only reloads itself, or if it
// doesn't begin with a delay and a separator, since a browser then ignores it.
pub fn read_refresh(content: [u8]) -> Refresh? {
  start = content.skip(0, spaces)
  delay = content[start..content.skip(start, delay_bytes)]
  if delay.is_empty() or not after_delay.has(try content.get(start + delay.size)) { return none }

  var address = content[content.skip(start + delay.size, spaces)..]
  if address is [';' | ',', ..] { address = address[1..].trim() }
  if address.cut('=') is (label, some(rest)) and label.trim().equals_no_case_ascii("url") {
    address = rest.trim()
  }

  first = try address.first()
  Refresh {
    address: if first is '"' | '\'' { address[1..].cut(first).0 } else { address },
    is_instant: delay.cut('.').0.all(digit => digit == '0'),
  }
}

const page_extensions: List<Text> = [
  "html", "htm", "shtml", "shtm", "xhtml", "php", "php3", "php4", "php5", "phtml", "asp", "aspx",
  "jsp", "cfm",
]

// These scripts send pictures and downloads as well as pages.
const script_extensions: List<Text> = ["cgi", "pl", "do", "action", "jsf", "jspx", "nsf", "ashx"]

// What a file's name says about it. One that's unknown is a page if it begins with a tag.
pub type Kind = page | unknown | other

// A page that was saved with its query is named like view.php?id=1 or view.cgi?id=1.html.
pub fn kind_of(name: [u8]) -> Kind {
  before_query = name.cut('?').0
  if has_extension(name, page_extensions) or has_extension(before_query, page_extensions) {
    return :page
  }

  ending = before_query.cut_last('.').1 else return :unknown
  if is_extension(ending) and not has_extension(before_query, script_extensions) {
    :other
  } else {
    :unknown
  }
}

// Thai abbreviations and version numbers have dots in them too.
fn is_extension(ending: [u8]) -> Bool {
  ending.any(byte => byte.is_letter()) and not ending.any(byte => byte is ' ' | '-' | 0x80..=0xff)
}

// Returns a name without its extension, which a query that was saved after %3F may follow.
pub fn stem(name: [u8]) -> [u8] {
  (start, some(ending)) = name.cut_last('.') else return name
  if is_extension(ending.cut('?').0) { start } else { name }
}

// Whether a name that isn't a page's was likely meant as one, as a.hmtl and a.php-old are. Only
// html and htm may have typos, since .js is one away from .jsp.
pub fn has_mistyped_extension(name: [u8]) -> Bool {
  if kind_of(name) is :page { return false }
  ending = name.cut_last('.').1?.lower_ascii() else return false
  page_extensions.any(known => ending.starts_with(known))
    or ["html", "htm"].any(known => typos.is_within(known, ending, 1))
}

fn has_extension(name: [u8], extensions: [Text]) -> Bool {
  extension = name.cut_last('.').1 else return false
  extensions.any(known => extension.equals_no_case_ascii(known))
}

pub fn begins_with_tag(contents: [u8]) -> Bool {
  if from_utf16(contents) is some(text) { return begins_with_tag(text) }
  (contents.strip_prefix("\u{feff}") else contents).trim_start().starts_with("<")
}
