fn key_of(written: Str) -> Key { key(unescape(written)) }

test "every spelling of a Thai name has one key" {
  spelling = each(
    "%E0%B8%82%E0%B9%88%E0%B8%B2%E0%B8%A7/%E0%B9%80%E0%B8%82%E0%B8%95.html",
    "%e0%b8%82\u{0e48}าว/เขต%2Ehtml",
    "%A2%E8%D2%C7/%E0%A2%B5.html",
    "%A2%E8%D2%C7/เขต.html",
  )
  expect key_of(spelling) == key_of("ข่าว/เขต.html")
}

test "different names have different keys" {
  written = ["ข่าว", "ขาว", "ข้าว", "a", "A", "%2541", "a b", "a+b", "ร", "เธฃ", "é", "中文", "100%"]
  expect Set.of(written.map(name => key_of(name))).size == written.size
}

test "each character of Windows-874 has its own byte as its key" {
  for code in 0..256 {
    char = from_windows_874(u8(code)) else continue
    expect key("{char}") == [u8(code)]
  }

  expect key("กฺ฿๛–") == [0xa1, 0xda, 0xdf, 0xfb, 0x96]
}

type Spelling = direct | upper | lower

test "any of a name's bytes may be escaped" (spelled: List<(u8, Spelling)>) {
  var written = List<u8>()
  for (byte, spelling) in spelled {
    match spelling {
      :direct if byte != '%' => written.push(byte)
      :lower => written.extend("%{byte.hex(2)}".lower_ascii())
      else => written.extend("%{byte.hex(2)}".upper_ascii())
    }
  }

  expect unescape(written) == spelled.map(pair => pair.0)
}

test "only the escapes of a slash and of control characters are taken to be wget's" {
  for code in 0..256 {
    for escape in ["%{code.hex(2)}".lower_ascii(), "%{code.hex(2)}".upper_ascii()] {
      read = if code < 32 or code is 47 | 127 { [u8(code)] } else { concat([escape]) }
      expect unescape_unsavable("id=%{escape}2F%2") == concat(["id=%", read, "2F%2"])
    }
  }
}

fn shown(written: Str) -> Text { display(unescape(written)) }

test shown {
  "/ข่าว/%A2%E8%D2%C7%20%96.html" => "/ข่าว/ข่าว –.html"
  "%E0%A2%B5/%E1%BC%B9.pdf"      => "เขต/แผน.pdf"
  "café/中文"                    => "café/中文"
  "a%1B[2J%0A"                   => "a%1B[2J%0A"
  "%FF%A1"                       => "%FFก"
}

test "a name is always safe to print" (name: List<u8>) {
  expect not display(name).char_list().any(char => char.is_unsafe_to_print())
}

test "a zero-width space is shown as its escape, and leaves the rest of its name alone" {
  (before, after) = each(("ข่าว", "ใหม่"), ("%A2%E8", "%D2%C7"), ("%E1%BC%B9", ".pdf"), ("", "é"))
  expect shown("{before}\u{200b}{after}") == "{shown(before)}%E2%80%8B{shown(after)}"
}
