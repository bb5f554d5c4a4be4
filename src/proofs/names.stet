// Lemmas about keys.
part of names

proof fn keys_of_parts(path: [u8]) {
  decreases path.size
  claim path.parts('/').flat_map(name => name_key(name) + ['/']) == key_for(path) + ['/']

  if path.find('/') is some(end) { keys_of_parts(path[end + 1..]) }
}

proof fn tis_620_is_not_recoded(name: [u8]) {
  require is_plainly_tis_620(name)
  decreases name.size
  claim recoded(name) == name

  if name.size > 0 and utf8_whole(name, 0) { tis_620_is_not_recoded(name[utf8_width(name[0])..]) }
}

pub proof fn tis_620_is_its_own_key(path: [u8]) {
  require is_plainly_tis_620(path)
  decreases path.size
  claim key_for(path) == path

  end = path.find_or_end('/')
  tis_620_is_not_recoded(path[..end])
  if end < path.size { tis_620_is_its_own_key(path[end + 1..]) }
}

pub proof fn utf8_has_tis_620_as_its_key(utf8: [u8], tis_620: [u8]) {
  require is_same_text(utf8, tis_620)
  decreases tis_620.size
  claim key_for(utf8) == tis_620 and is_utf8(utf8[..utf8.find_or_end('/')])

  if tis_620.first() is some(byte) {
    size = if byte < 0x80 { 1 } else { 3 }
    (rest, end) = (utf8[size..], utf8.find_or_end('/'))
    utf8_has_tis_620_as_its_key(rest, tis_620[1..])
    if byte != '/' { utf8_join(utf8[..size], rest[..end - size]) }
  }
}

pub proof fn keys_join(folder: [u8], rest: [u8]) {
  decreases folder.size
  claim key_for(folder + ['/'] + rest) == key_for(folder) + ['/'] + key_for(rest)

  (path, end) = (folder + ['/'] + rest, folder.find_or_end('/'))
  prove path.find_or_end('/') == end and path[..end] == folder[..end]
  if end < folder.size { keys_join(folder[end + 1..], rest) }
}

proof fn recoding_adds_no_slash(name: [u8]) {
  require not name.has('/')
  decreases name.size
  claim not recoded(name).has('/')

  if name.size > 0 and utf8_whole(name, 0) { recoding_adds_no_slash(name[utf8_width(name[0])..]) }
}

pub proof fn the_parent_has_the_parent_key(path: [u8]) {
  claim key_for(parent(path)) == parent(key_for(path))

  name = path[(path.find_last('/') else -1) + 1..]
  recoding_adds_no_slash(name)
  if path.find_last('/') is some(slash) { keys_join(path[..slash], name) }
}

// Unescaping only removes a % and the hex digits after it.
pub proof fn other_bytes_are_kept(written: [u8], byte: u8) {
  require written.has(byte), byte != '%', digit_of(byte) >= 16
  decreases written.size
  claim unescaped(written).has(byte)

  if written[0] != byte {
    is_escape = written[0] == '%'
      and written.size >= 3
      and digit_of(written[1]) < 16
      and digit_of(written[2]) < 16
    other_bytes_are_kept(written[if is_escape { 3 } else { 1 }..], byte)
  }
}
