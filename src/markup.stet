// Says what a plain scan of a page finds, going a byte at a time with no masks and no shortcuts.
// It's only for claims, and shares no code with the scanner that's proved to match it.
import ./tags { Kind, Mark }

part proofs/markup, proofs/repeats

// A Mark, as a claim sees it.
pub spec data Found { kind: Kind, start: Int, end: Int }

pub spec fn as_found(marks: [Mark]) -> [Found] {
  marks.map(mark => Found { kind: mark.kind, start: mark.start, end: mark.end })
}

pub spec fn scan(page: [u8]) -> [Found] { found_between(page, 0, page.size) }

// Whether a scan that's between tags at `from` is so again at `to`, having found just these.
pub spec fn passes(page: [u8], from: Int, to: Int, found: [Found]) -> Bool {
  gets_to(page, from, to) and found_between(page, from, to) == found
}

pub spec fn gets_to(page: [u8], from: Int, to: Int) -> Bool {
  decreases max(to - from, 0)
  claim if result { 0 <= from <= to <= page.size }

  if from < 0 or from >= to or to > page.size { return from == to and 0 <= to <= page.size }
  gets_to(page, after(page, from), to)
}

pub spec fn found_between(page: [u8], from: Int, to: Int) -> [Found] {
  decreases max(to - from, 0)

  if from >= to {
    []
  } else {
    found_at(page, from) + found_between(page, after(page, from), to)
  }
}

// What a byte between tags begins. A `declaration` is such as <!doctype html> or <?php ... ?>.
pub type Opening = text | start_tag | end_tag | comment | declaration

pub spec fn opening_at(page: [u8], at: Int) -> Opening {
  if page.get(at) != '<' { return :text }
  match page.get(at + 1) else 0 {
    'a'..='z' | 'A'..='Z' => :start_tag
    '/' if (page.get(at + 2) else 0) is 'a'..='z' | 'A'..='Z' => :end_tag
    '!' if page.get(at + 2) == '-' and page.get(at + 3) == '-' => :comment
    '!' | '?' | '/' => :declaration
    else => :text
  }
}

// Returns the position after whatever begins at `at`.
pub spec fn after(page: [u8], at: Int) -> Int {
  claim at < result and (at >= page.size or result <= page.size)

  match opening_at(page, at) {
    :text => at + 1
    :declaration => next(page, at + 2, :byte('>'))
    :comment if page.get(at + 4) == '>' => at + 5
    :comment if page.get(at + 4) == '-' and page.get(at + 5) == '>' => at + 6
    :comment => comment_end(page, at + 4)
    :start_tag | :end_tag => {
      tag = tag_at(page, at)
      if tag.close >= page.size { return tag.close }
      has_raw_text = holds_raw_text(tag.name) and page.get(tag.close - 1) != '/'
      if has_raw_text { raw_text_end(page, tag.close + 1, tag.name, :plain) } else { tag.close + 1 }
    }
  }
}

// Only a start tag has marks, and not if the page ends inside it.
pub spec fn found_at(page: [u8], at: Int) -> [Found] {
  tag = tag_at(page, at)
  if opening_at(page, at) is not :start_tag or tag.close >= page.size { return [] }
  found_in(tag.name, tag.attributes, is_refresh(tag.attributes))
}

pub spec fn comment_end(page: [u8], at: Int) -> Int {
  decreases max(page.size - at, 0)
  claim at <= result <= max(at, page.size)

  if at >= page.size { return at }
  if has_arrow(page, at) { return at + 3 }
  if has_dashes(page, at) and page.get(at + 2) == '!' and page.get(at + 3) == '>' { return at + 4 }
  comment_end(page, at + 1)
}

pub spec fn has_dashes(page: [u8], at: Int) -> Bool {
  page.get(at) == '-' and page.get(at + 1) == '-'
}

pub spec fn has_arrow(page: [u8], at: Int) -> Bool {
  has_dashes(page, at) and page.get(at + 2) == '>'
}

pub spec fn holds_raw_text(tag: [u8]) -> Bool {
  tag == "script".bytes
    or tag == "style".bytes
    or tag == "title".bytes
    or tag == "textarea".bytes
    or tag == "xmp".bytes
}

// The HTML standard's states inside a script.
pub type Escape = plain | escaped | double_escaped

// Returns the position of the end tag that closes `tag`, or else the page's size.
pub spec fn raw_text_end(page: [u8], at: Int, tag: [u8], state: Escape) -> Int {
  decreases max(page.size - at, 0)
  claim at <= result <= max(at, page.size)

  if at >= page.size { return at }
  if state is not :plain and has_arrow(page, at) { return raw_text_end(page, at + 3, tag, :plain) }
  if page.get(at) != '<' { return raw_text_end(page, at + 1, tag, state) }
  if page.get(at + 1) == '/' and has_name(page, at + 2, tag) {
    return if state is :double_escaped { raw_text_end(page, at + 1, tag, :escaped) } else { at }
  }

  raw_text_end(page, at + 1, tag, match state {
    :plain if tag == "script".bytes and opening_at(page, at) is :comment => :escaped
    :escaped if has_name(page, at + 1, "script") => :double_escaped
    else => state
  })
}

pub spec fn has_name(page: [u8], at: Int, name: [u8]) -> Bool {
  lowered(page, at, at + name.size) == name
    and page.get(at + name.size) is some(byte)
    and Stop.tag_name_end.matches(byte)
}

// Names are in lower case, and an end tag's begins with its slash. `close` is the position of the
// ">", or else the page's size.
pub spec data Tag { name: List<u8>, attributes: List<Attribute>, close: Int }

// The value is at `start..end`, and is also kept in lower case.
pub spec data Attribute { name: List<u8>, value: List<u8>, start: Int, end: Int, after: Int }

pub spec fn tag_at(page: [u8], open: Int) -> Tag {
  name_end = next(page, open + 2, :tag_name_end)
  Tag {
    name: lowered(page, open + 1, name_end),
    attributes: attributes_from(page, name_end),
    close: tag_close(page, name_end),
  }
}

pub spec fn tag_close(page: [u8], at: Int) -> Int {
  decreases max(page.size - at, 0)
  claim at <= result <= max(at, page.size)

  byte = page.get(at) else return at
  if byte == '>' { return at }
  tag_close(page, if is_space(byte) or byte == '/' { at + 1 } else { attribute_at(page, at).after })
}

pub spec fn attributes_from(page: [u8], at: Int) -> [Attribute] {
  decreases max(page.size - at, 0)

  byte = page.get(at) else return []
  if byte == '>' { return [] }
  if is_space(byte) or byte == '/' { return attributes_from(page, at + 1) }
  [attribute_at(page, at)] + attributes_from(page, attribute_at(page, at).after)
}

pub spec fn attribute_at(page: [u8], at: Int) -> Attribute {
  claim at < result.start <= result.end <= result.after <= max(at + 1, page.size)

  name_end = next(page, at + 1, :attribute_name_end)
  equals = next(page, name_end, :not_space)
  first = next(page, equals + 1, :not_space)
  var start = name_end, end = name_end, following = equals
  if page.get(equals) == '=' {
    if page.get(first) is some(quote) and quote is '"' | '\'' {
      (start, end) = (first + 1, next(page, first + 1, :byte(quote)))
      following = min(end + 1, page.size)
    } else {
      (start, end) = (first, next(page, first, :value_end))
      following = end
    }
  }

  Attribute {
    name: lowered(page, at, name_end),
    value: lowered(page, start, end),
    start,
    end,
    after: following,
  }
}

// If an attribute is repeated, only the first counts.
pub spec fn found_in(tag: [u8], attributes: [Attribute], refreshes: Bool) -> [Found] {
  last = attributes.last() else return []
  earlier = attributes[..attributes.size - 1]
  found = found_in(tag, earlier, refreshes)
  if has_attribute(earlier, last.name) { return found }
  kind = kind_of(tag, last.name, refreshes) else return found
  found + [Found { kind, start: last.start, end: last.end }]
}

pub spec fn has_attribute(attributes: [Attribute], name: [u8]) -> Bool {
  any attribute in attributes { attribute.name == name }
}

pub spec fn is_refresh(attributes: [Attribute]) -> Bool {
  last = attributes.last() else return false
  earlier = attributes[..attributes.size - 1]
  if has_attribute(earlier, "http-equiv") { return is_refresh(earlier) }
  last.name == "http-equiv".bytes and last.value == "refresh".bytes
}

pub spec fn kind_of(tag: [u8], name: [u8], refreshes: Bool) -> Kind? {
  if name == "href".bytes {
    return if tag == "base".bytes { Kind.base } else { Kind.link }
  }

  if name == "src".bytes or name == "background".bytes or name == "poster".bytes { return :link }
  if name == "data".bytes and tag == "object".bytes { return :link }
  if name == "srcset".bytes { return :image_list }
  if name == "content".bytes and tag == "meta".bytes and refreshes { return :refresh }
  if name == "id".bytes or name == "name".bytes and tag == "a".bytes { return :section }
  none
}

pub type Stop = byte(u8) | not_space | tag_name_end | attribute_name_end | value_end

pub spec fn Stop.matches(self, byte: u8) -> Bool {
  match self {
    :byte(wanted) => byte == wanted
    :not_space => not is_space(byte)
    :tag_name_end => is_space(byte) or byte is '/' | '>'
    :attribute_name_end => is_space(byte) or byte is '/' | '>' | '='
    :value_end => is_space(byte) or byte == '>'
  }
}

pub spec fn is_space(byte: u8) -> Bool { byte is ' ' | '\t' | '\n' | '\r' | 0x0c }

// Returns the position of the first byte to stop at, or else the page's size.
pub spec fn next(page: [u8], at: Int, stop: Stop) -> Int {
  decreases max(page.size - at, 0)
  claim at <= result <= max(at, page.size)
  claim if page.get(result) is some(byte) { stop.matches(byte) }
  claim every passed in at..result { 0 <= passed < page.size and not stop.matches(page[passed]) }

  byte = page.get(at) else return at
  if stop.matches(byte) { at } else { next(page, at + 1, stop) }
}

pub spec fn lowered(page: [u8], start: Int, end: Int) -> [u8] {
  if 0 <= start <= end <= page.size { in_lower_case(page[start..end]) } else { [] }
}

pub spec fn in_lower_case(text: [u8]) -> [u8] {
  text.map(byte => if 'A' <= byte <= 'Z' { byte + 32 } else { byte })
}

// Nothing is found from a "<!--" that's between tags up to the first "-->" or "--!>", if any.
pub proof fn comments_are_ignored(page: [u8], open: Int, end: Int) {
  require gets_to(page, 0, open), appears_at(page, "<!--", open), open <= end <= page.size
  require every at in open..end {
    not appears_at(page, "-->", at) and not appears_at(page, "--!>", at)
  }

  claim every found in scan(page) { found.end < open or found.start > end }

  prove every at in open..end { not has_arrow(page, at) }

  a_comment_goes_on(page, open + 4, end)
  gets_to_the_end(page, after(page, open))
  join(page, 0, open, page.size)
  found_lies_between(page, 0, open)
}
