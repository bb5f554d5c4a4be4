import random
import ./addresses { Address }
import ./names

// Also checks that an ordinary path's key stands for it, whatever follows it in the text.
fn encoding_of(written: [u8]) -> Encoding? {
  var decoder = Decoder()
  followers = ["", "41", "%B8%81", "%81", "#", ".", "a"]
  taken = written.find_or_end('#')
  for following in followers {
    expect decoder.add(concat([written, following.repeat(70)]), written.size) == taken
  }

  decoder.finish()
  encoding = decoder.encoding(0)
  path = concat(["/", names.unescape(written[..taken])])
  for number in 0..followers.size {
    expect decoder.encoding(number) == encoding
    if encoding is none { continue }
    key = decoder.key(number)
    expect key == names.key(path) and key_of(path) == key
    expect spelling(key) == Address { path }.display().bytes
    expect (spelling(key) == path) == (encoding == :utf8)
  }

  encoding
}

test encoding_of {
  ""                                => :utf8
  "a b/ข่าว-%e0%b8%81%E0%B9%80.html" => :utf8
  "%A2%E8%D2%C7/%E1%BC%B9/"         => :tis_620
  "%A2%E8%D2%C7SAR.pdf"             => :tis_620
  "%A2%E8%D2%C7/ข่าว"                => none
  "café"                            => none
  "ก–ข"                             => none
  "%E0%B9%BF"                       => none
  "50%"                             => none
  "50%4"                            => none
  "a//b"                            => none
  "a/%2E%2E/b"                      => none
  "../b"                            => none
  "a?b"                             => none
}

test "every byte and every Thai character has the key that names.stet gives it" {
  for code in 0..256 {
    byte = u8(code)
    for written in [
      concat([[byte]]),
      concat(["%4", [byte]]),
      concat(["%", [byte], "1"]),
      [0xe0, 0xb8, byte],
      [0xe0, 0xb9, byte],
    ] {
      _ = encoding_of(written)
    }
  }
}

test "a long path is ordinary, whichever of its bytes are escaped" (seed: u64, is_utf8: Bool) {
  var rng = random.new(seed)
  pieces = ["ก", "ข่าว", "เขต", "๙", "/1", "-", "2.html-"]
  path = "ก" + List.filled_by(rng.below(60), _ => pieces[rng.below(pieces.size)]).join("")
  bytes = if is_utf8 { copy path.bytes } else { names.key(path) }
  written =
    bytes.flat_map(byte => if rng.below(2) == 0 { concat(["%{byte.hex(2)}"]) } else { [byte] })
  expect encoding_of(written) == if is_utf8 { Encoding.utf8 } else { :tis_620 }
}
