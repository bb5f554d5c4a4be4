import random
import ./addresses
import ./names
import ./plain_surveys { parse }

fn links_of(contents: [u8]) -> Text {
  parse(contents).links.map(link => "{link.line}:{link.written.utf8_lossy()}").join(" ")
}

test links_of {
  "<a href=a>\r\n<!--\n--><a\nhref=b>"                    => "1:a 4:b"
  `<a href="&#3585;?a&amp;b&copy=1&">`                    => "1:ก?a&b&copy=1&"
  `<img srcset=" a 1x,b,c 2x , d, e,,">`                  => "1:a 1:b,c 1:d 1:e"
  `<meta http-equiv=refresh content="0.5 ; URL = 'a b'">` => "1:a b"
  `<meta http-equiv=refresh content="0;2550.php?a=b">`    => "1:2550.php?a=b"
  `<meta http-equiv=refresh content="30">`                => ""
  `<meta http-equiv=refresh content="no-cache">`          => ""
  `<meta http-equiv=refresh content="0 2550.php">`        => "1:2550.php"
}

test "a refresh is a link to its address exactly if it begins with a delay" {
  (start, is_delay) = each(
    (each("0", "00.99", ".5", ".", "1", "1.0.0", "300"), true),
    (each(";", "url=", "-1", "+0", "now", "๐"), false),
  )

  address = each("a.html", "2550.html", "../a.html")
  content = each("", " \t") + start + each(";", " , ", " ", "; url=", ";URL = ") + address
  expect links_of(`<meta http-equiv=refresh content="` + content + `">`)
    == if is_delay { "1:{address}" } else { "" }
}

test "a refresh is a link exactly if a semicolon, a comma or white space follows its delay" {
  delay = each("0", "30", ".", " 2.5.")
  for code in 0..256 {
    next = u8(code)
    refresh = concat([delay, [next], "url=a.html"])
    expect (read_refresh(refresh) is not none) == ";, \t\n\r\u{c}".bytes.has(next)
    if read_refresh(refresh) is some(read) { expect read.address == "a.html".bytes }
  }
}

// Each character, with its byte in Windows-874.
const characters: List<(Char, u8)> = [
  ('a', 0x61),
  ('ก', 0xa1),
  ('\u{0e48}', 0xe8),
  ('า', 0xd2),
  ('เ', 0xe0),
  ('–', 0x96),
  ('\u{a0}', 0xa0),
]

// Returns a name's key, and the name in one encoding, with any characters as escapes or references.
fn any_name(edit rng: random.Rng) -> (List<u8>, List<u8>) {
  var key = List<u8>(), written = List<u8>()
  is_utf8 = rng.below(2) == 0
  for _ in 0..rng.between(1, 6) {
    (char, byte) = characters[rng.below(characters.size)]
    encoded = if is_utf8 { concat(["{char}"]) } else { concat([[byte]]) }
    key.push(byte)
    written += match rng.below(3) {
      0 => concat(["&#{Int(char)};"])
      1 => concat([encoded.percent_encode()])
      else => encoded
    }
  }

  (key, written)
}

test "writing characters as references never changes where a link leads" (seed: u64) {
  var rng = random.new(seed)
  [folder, name, query, section] = List.filled_by(4, _ => any_name(edit rng)) else panic("four")
  link = decode_references(concat([folder.1, "/", name.1, "?", query.1, "#", section.1]))
  :inside(address) = addresses.resolve(link, :inside(addresses.root()), []) else panic("relative")
  expect address.key() == concat(["/", folder.0, "/", name.0, "?", query.0])
  expect names.key(address.section else []) == section.0
}

test "a page has all of its sections, and its first base" {
  page = parse(`<base href=a><base href=b><a name=c><p id="d&amp;e">`)
  expect page.base == "a".bytes
  expect page.sections.map(name => name.utf8_lossy()) == ["c", "d&e"]
}

test "a page may be in UTF-16" {
  is_big_endian = each(false, true)
  var contents = List<u8>()
  for char in "\u{feff}\n<a href=ก>".chars {
    unit = u16(Int(char))
    if is_big_endian { contents.put_be16(unit) } else { contents.put_le16(unit) }
  }

  expect links_of(contents) == "2:ก"
}

test kind_of {
  "INDEX.HTM"          => :page
  "view.php?id=1.5"    => :page
  "view.cgi?id=1.html" => :page
  "about"              => :unknown
  "พ.ร.บ.2550"         => :unknown
  "count.CGI?a.gif"    => :unknown
  "a.7z"               => :other
  "logo.svg@v=1"       => :other
  "a.html.gif"         => :other
}
