import ./plain_surveys { parse }

fn links_of(contents: [u8]) -> Text {
  parse(contents).links.map(link => "{link.line}:{link.written.utf8_lossy()}").join(" ")
}

test links_of {
  "<a href=a>\r\n<!--\n--><a\nhref=b>"                    => "1:a 4:b"
  `<a href="&#3585;?a&amp;b&copy=1&">`                    => "1:ก?a&b&copy=1&"
  `<img srcset=" a 1x,b,c 2x , d, e,,">`                  => "1:a 1:b,c 1:d 1:e"
  `<meta http-equiv=refresh content="0.5 ; URL = 'a b'">` => "1:a b"
  `<meta http-equiv=refresh content="0;2550.php?a=b">`    => "1:2550.php?a=b"
  `<meta http-equiv=refresh content="30">`                => ""
}

test "a page has all of its sections, and its first base" {
  page = parse(`<base href=a><base href=b><a name=c><p id="d&amp;e">`)
  expect page.base == "a".bytes
  expect page.sections.map(name => name.utf8_lossy()) == ["c", "d&e"]
}

test "a page may be in UTF-16" {
  is_big_endian = each(false, true)
  var contents = List<u8>()
  for char in "\u{feff}\n<a href=ก>".chars {
    unit = u16(Int(char))
    if is_big_endian { contents.put_be16(unit) } else { contents.put_le16(unit) }
  }

  expect links_of(contents) == "2:ก"
}

test kind_of {
  "INDEX.HTM"          => :page
  "view.php?id=1.5"    => :page
  "view.cgi?id=1.html" => :page
  "about"              => :unknown
  "พ.ร.บ.2550"         => :unknown
  "a.html.gif"         => :other
}
