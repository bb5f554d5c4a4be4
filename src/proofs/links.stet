// Says why a folder's key and a path's key can just be joined.
part of links

// Goes up a folder for each "../", and returns that folder and the rest of the link.
spec fn climb(folder: [u8], link: [u8]) -> ([u8], [u8]) {
  decreases link.size

  if link.starts_with("../") { climb(parent(folder), link[3..]) } else { (folder, link) }
}

spec fn begins(link: [u8], roots: [Text], folder: [u8]?, passed: Int, kept: Int) -> Bool {
  if not (0 <= passed <= link.size and 0 <= kept <= (folder else []).size and link.size > 0) {
    return false
  }

  if may_be_url(link) {
    return kept == 0 and any root in roots { link.starts_with(root) and root.size == passed }
  }

  if link[0] == '/' { return kept == 0 and passed == 1 }
  link[0] > ' '
    and link[0] != '#'
    and folder is some(key)
    and climb(key, link.strip_prefix("./") else link) == (key[..kept], link[passed..])
}

// `path` is what the decoder was given for the link.
spec fn is_begun(
  page: [u8],
  marks: [Mark],
  roots: [Text],
  folder: [u8]?,
  link: Link,
  passed: Int,
  path: [u8],
) -> Bool {
  text = text_of(page, marks, link)
  begins(text, roots, folder, passed, link.folder_size)
    and text[text.size - 1] > ' '
    and path == before(text[passed..], '#')
    and link.path_end == marks[link.mark].start + passed + path.size
}

proof fn an_ordinary_path_is_appended(folder: [u8], path: [u8]) {
  require path.first() is not some('/' | '.')
  require every at, byte in path { not (byte == '/' and path.get(at + 1) is some('/' | '.')) }
  decreases path.size
  claim addresses.walk(folder, path) == folder + ['/'] + path

  name = before(path, '/')
  if name.size < path.size {
    an_ordinary_path_is_appended(folder + ['/'] + name, path[name.size + 1..])
  }
}

proof fn the_rest_has_its_key(folder: [u8], rest: [u8], key: [u8]) {
  require ordinary.is_key_of(rest, key)
  claim key_for(addresses.walk(folder, unescaped(rest))) == key_for(folder) + key
  claim unescaped(rest).first() != '/'

  an_ordinary_path_is_appended(folder, unescaped(rest))
  names.keys_join(folder, unescaped(rest))
  names.keys_join([], unescaped(rest))
}

spec fn is_plain_text(path: [u8]) -> Bool {
  every byte in path { byte is not '\t' | '\n' | '\r' | '&' | ':' | '?' | '\\' }
}

proof fn the_rest_is_plain(rest: [u8], key: [u8]) {
  require ordinary.is_key_of(rest, key)
  claim is_plain_text(rest)

  prove every byte in rest { byte is not '\t' | '\n' | '\r' | '&' | ':' | '?' | '\\' } by {
    if byte is '\t' | '\n' | '\r' | '&' | ':' | '?' | '\\' {
      names.other_bytes_are_kept(rest, byte)
    }
  }
}

// The link begins with "/", "./" or "../", which has this size.
proof fn one_step(folder: [u8], link: [u8], size: Int) {
  require 1 <= size <= 3,
    size <= link.size,
    link[size - 1] == '/',
    size < 2 or link[0] == '.',
    size < 3 or link[1] == '.'

  spec (path, rest) = (before(link, '#'), before(link[size..], '#'))
  claim path.size == size + rest.size and (is_plain_text(path) or not is_plain_text(rest))
  claim unescaped(path).first() == link[0]
  claim addresses.walk(folder, unescaped(path))
    == addresses.walk(if size == 3 { parent(folder) } else { folder }, unescaped(rest))

  prove unescaped(path) == link[..size] + unescaped(rest)
}

proof fn climbing_is_walking(folder: [u8], link: [u8], key: [u8]) {
  spec top = climb(key_for(folder), link).0
  spec rest = climb(key_for(folder), link).1

  require ordinary.is_key_of(before(rest, '#'), key)
  decreases link.size

  claim key_for(addresses.walk(folder, unescaped(before(link, '#')))) == top + key
  claim unescaped(before(link, '#')).first() != '/'

  if link.starts_with("../") {
    names.the_parent_has_the_parent_key(folder)
    climbing_is_walking(parent(folder), link[3..], key)
    one_step(folder, link, 3)
  } else {
    the_rest_has_its_key(folder, before(link, '#'), key)
  }
}

proof fn climbing_passes_plain_text(folder: [u8], link: [u8]) {
  spec rest = climb(folder, link).1

  require is_plain_text(before(rest, '#'))
  decreases link.size

  claim is_plain_text(before(link, '#'))
    and link.size - before(link, '#').size == rest.size - before(rest, '#').size

  if link.starts_with("../") { climbing_passes_plain_text(parent(folder), link[3..]) }
}

proof fn a_path_has_its_key(
  link: [u8],
  roots: [Text],
  folder: [u8]?,
  passed: Int,
  kept: Int,
  key: [u8],
  page: [u8],
) {
  require begins(link, roots, folder, passed, kept),
    not may_be_url(link),
    ordinary.is_key_of(before(link[passed..], '#'), key)
  require (folder else key_for(parent(page))) == key_for(parent(page))
  claim key_for(addresses.joined(page, unescaped(before(link, '#'))))
    == (folder else [])[..kept] + key

  if link[0] == '/' {
    one_step([], link, 1)
    the_rest_has_its_key([], before(link[1..], '#'), key)
  } else if link.starts_with("./") {
    one_step(parent(page), link, 2)
    climbing_is_walking(parent(page), link[2..], key)
  } else {
    climbing_is_walking(parent(page), link, key)
  }
}

proof fn a_path_is_plain(link: [u8], roots: [Text], folder: [u8]?, passed: Int, kept: Int) {
  require begins(link, roots, folder, passed, kept),
    not may_be_url(link),
    is_plain_text(before(link[passed..], '#'))
  claim is_plain_text(before(link, '#'))
    and before(link, '#').size == passed + before(link[passed..], '#').size

  if link[0] == '/' {} else {
    climbing_passes_plain_text(folder else [], link.strip_prefix("./") else link)
  }
}

proof fn a_link_is_resolved(
  page: [u8],
  marks: [Mark],
  roots: [Text],
  folder: [u8]?,
  link: Link,
  passed: Int,
  path: [u8],
  key: [u8],
) {
  require is_begun(page, marks, roots, folder, link, passed, path), ordinary.is_key_of(path, key)
  require every byte in page[link.path_end..marks[link.mark].end] {
    byte is not '&' | '\t' | '\n' | '\r'
  }

  claim is_resolved(
    text_of(page, marks, link),
    roots,
    folder,
    (folder else [])[..link.folder_size] + key,
  )

  (text, whole_key) = (text_of(page, marks, link), (folder else [])[..link.folder_size] + key)
  if not may_be_url(text) {
    the_rest_is_plain(path, key)
    a_path_is_plain(text, roots, folder, passed, link.folder_size)
    prove every base: List<u8> {
      if (folder else key_for(parent(base))) == key_for(parent(base)) {
        whole_key == key_for(addresses.joined(base, unescaped(addresses.path_in(text))))
      }
    } by {
      a_path_has_its_key(text, roots, folder, passed, link.folder_size, key, base)
    }
  }
}
