// Finds the attributes of a page that hold links or name sections. It splits the page as a browser
// does, but leaps from one delimiter to the next by vector masks, and copies nothing.
import ./markup { as_found, in_lower_case }
import ./search
import ./skimming

part proofs/tags

pub type Kind =
  | link        // one address
  | image_list  // a srcset, which has several addresses
  | refresh     // the content of a <meta http-equiv=refresh>, which has a delay and an address
  | base        // the address that the page's relative links start from
  | section     // a name that a link can have after its #

// An attribute's value is `page[start..end]`, without its quotes.
pub data Mark { kind: Kind, start: Size, end: Size }

// What `scan_next` finds can depend on this many bytes after the position that it returns.
pub const lookahead = "</textarea>".size

// Adds the marks of the next tag that has any, and returns where to go on from. `from` has to be
// between tags.
pub simd fn scan_next(page: [u8], from: Size, edit marks: List<Mark>) -> Size {
  require from <= page.size

  // It adds exactly what a plain scan finds on its way there.
  claim (old marks).is_prefix_of(marks)
  claim markup.passes(page, from, result, as_found(marks[old marks.size..]))
  claim marks.size > old marks.size or result == page.size

  earlier_marks = marks.size
  var at = from
  loop {
    invariant marks == old marks and markup.passes(page, from, at, [])

    skimmed = skimming.skim(page, at)
    proof markup.join(page, from, at, skimmed.resume)
    at = skimmed.resume
    while at <= skimmed.hint {
      invariant marks == old marks and markup.passes(page, from, at, [])

      open = if page.get(at) == '<' { at } else { search.next(page, at, byte => byte == '<') }
      proof markup.text_is_passed(page, at, open)
      proof markup.join(page, from, at, open)
      if open + 2 >= page.size {
        proof markup.the_last_bytes_are_passed(page, open)
        proof markup.join(page, from, open, page.size)
        return page.size
      }

      at = read_markup(page, open, edit marks)
      proof markup.join(page, from, open, at)
      if marks.size > earlier_marks { return at }
    }
  }
}

// Reads whatever the "<" at `open` begins, and returns the position after it.
inline fn read_markup(page: [u8], open: Size, edit marks: List<Mark>) -> Size {
  proved require open + 2 < page.size and page[open] == '<'
  claim result == markup.after(page, open) and (old marks).is_prefix_of(marks)
  claim as_found(marks[old marks.size..]) == markup.found_at(page, open)

  first = page[open + 1]
  if read_bare_link(page, open) is some(mark) {
    marks.push(mark)
    mark.end + 2
  } else if first.is_letter() or first == '/' and page[open + 2].is_letter() {
    read_tag(page, open + 1, edit marks)
  } else if page[open..].starts_with("<!--") {
    comment_end(page, open + 4)
  } else if first is '!' | '?' | '/' {
    search.next(page, open, byte => byte == '>')
  } else {
    open + 1
  }
}

const link_opening = `<a href="`

// A shortcut for the commonest tag that has a mark, which is <a href="...">.
inline fn read_bare_link(page: [u8], open: Size) -> Mark? {
  claim if result is some(mark) {
    markup.after(page, open) == mark.end + 2 and markup.found_at(page, open) == as_found([mark])
  }

  if not page[open..].starts_with(link_opening) { return none }
  start = open + link_opening.size
  end = search.next(page, start, byte => byte == '"')
  proof a_bare_link(page, open, end)
  if page.get(end + 1) == '>' { Mark { kind: :link, start, end } } else { none }
}

// Returns the position after the comment whose text begins at `start`. The dashes of its "<!--" can
// double as those of a "-->", but not as those of a "--!>".
inline fn comment_end(page: [u8], start: Size) -> Size {
  proved require start >= 4 and markup.opening_at(page, start - 4) is :comment
  claim result == markup.after(page, start - 4)

  var at = start
  loop {
    close = search.next(page, at, byte => byte == '>')
    proof a_comment_ends_at_its_first_close(page, start, close)
    if close == page.size { return close }
    at = close + 1
    if page[..close].ends_with("--") or page[start..close].ends_with("--!") { return at }
  }
}

// Reads the start or end tag that follows the "<" before `start`, and returns the position after
// it.
inline fn read_tag(page: [u8], start: Size, edit marks: List<Mark>) -> Size {
  proved require start >= 1 and markup.opening_at(page, start - 1) is :start_tag | :end_tag
  claim result == markup.after(page, start - 1) and (old marks).is_prefix_of(marks)
  claim as_found(marks[old marks.size..]) == markup.found_at(page, start - 1)

  var at = skip_until(page, start + 1, tag_name_ends)
  prove at == markup.next(page, start + 1, :tag_name_end)
  tag = page[start..at]
  spec whole = markup.tag_at(page, start - 1)
  spec var done: List<markup.Attribute> = []
  prove whole.name == in_lower_case(tag)
  earlier_marks = marks.size
  var seen: u32 = 0, is_refresh = false
  loop {
    invariant start < at <= page.size and markup.tag_close(page, at) == whole.close
    invariant done + markup.attributes_from(page, at) == whole.attributes
    invariant (old marks).is_prefix_of(marks)
    invariant if page[start] == '/' {
      marks == old marks
    } else {
      as_found(marks[earlier_marks..]) == markup.found_in(whole.name, done, true)
        and is_refresh == markup.is_refresh(done)
        and has_seen(seen, done)
    }

    while at < page.size and (is_space(page[at]) or page[at] == '/') {
      invariant start < at <= page.size and markup.tag_close(page, at) == whole.close
      invariant done + markup.attributes_from(page, at) == whole.attributes

      at += 1
    }

    if at == page.size {
      marks.truncate(earlier_marks)  // A browser drops a tag that's cut off.
      return at
    }

    if page[at] == '>' { break }
    name_end = skip_until(page, at + 1, attribute_name_ends)
    name = page[at..name_end]
    prove name_end == markup.next(page, at + 1, :attribute_name_end)
    value = read_value(page, name_end, proof_only(at))
    spec current = markup.attribute_at(page, at)
    prove current.name == in_lower_case(name)
      and current.value == in_lower_case(page[value.start..value.end])
    proof one_more_attribute(whole.name, done, current, seen)
    spec done = done + [current]
    at = value.after

    // If an attribute is repeated, only the first counts.
    attribute = attribute_named(name) else continue
    bit = u32(1) << Int(attribute)
    if seen & bit != 0 or page[start] == '/' { continue }
    seen |= bit
    if attribute is :http_equiv { is_refresh = spells(page[value.start..value.end], "refresh") }
    if kind_of(tag, attribute) is some(kind) {
      marks.push(Mark { kind, start: value.start, end: value.end })
    }
  }

  prove done == whole.attributes
  proof only_one_refresh(whole.name, done)
  spec unfiltered = marks[earlier_marks..]
  if not is_refresh
      and marks[earlier_marks..].find_where(mark => mark.kind is :refresh) is some(index) {
    prove as_found(unfiltered)[index].kind is :refresh
    _ = marks.remove(earlier_marks + index)
    prove as_found(marks[earlier_marks..]) == as_found(unfiltered).without(index)
  }

  prove as_found(marks[earlier_marks..]) == markup.found_at(page, start - 1)

  // A tag such as <title/> has no contents in SVG or XHTML, so it mustn't hide the rest of the
  // page.
  if holds_raw_text(tag) and page[at - 1] != '/' { raw_text_end(page, at + 1, tag) } else { at + 1 }
}

// Whether a browser reads the element's contents as text, even where they look like tags.
inline fn holds_raw_text(tag: [u8]) -> Bool {
  claim result == markup.holds_raw_text(in_lower_case(tag))

  match tag.size {
    3 => spells(tag, "xmp")
    5 => spells(tag, "style") or spells(tag, "title")
    6 => spells(tag, "script")
    8 => spells(tag, "textarea")
    else => false
  }
}

// Old pages wrap a script in "<!--" and "-->". In there, it may write out a <script> of its own,
// whose end tag doesn't end the outer one.
type ScriptPart = plain | wrapped | inner_script

// Returns the position of the end tag that closes `tag`, or else the page's size.
inline fn raw_text_end(page: [u8], start: Size, tag: [u8]) -> Size {
  proved require start <= page.size
  claim result == markup.raw_text_end(page, start, in_lower_case(tag), :plain)
  claim start <= result and (result == page.size or is_end_tag(page, result, tag))
  claim every passed in start..result {
    if is_end_tag(page, passed, tag) { may_be_wrapped(page, start, passed, tag) }
  }

  var part = ScriptPart.plain, from = start
  loop {
    invariant part is :plain or may_be_wrapped(page, start, from, tag)
    invariant from <= page.size and (part is :plain or from > 0 and page[from - 1] != '-')
    invariant markup.raw_text_end(page, from, in_lower_case(tag), part.escape())
      == markup.raw_text_end(page, start, in_lower_case(tag), :plain)

    is_wrapped = part is not :plain
    at = search.next(page, from, byte => (byte == '<') | (is_wrapped & (byte == '>')))
    proof raw_text_goes_on(page, from, at, in_lower_case(tag), part.escape())
    if at == page.size { return at }
    from = at + 1
    if page[at] == '>' {
      if page[..at].ends_with("--") { part = :plain }
    } else if page[at..].starts_with("</") and has_name(page, at + 2, tag) {
      if part is not :inner_script { return at }
      part = :wrapped
    } else if is_wrapped {
      if has_name(page, from, "script") { part = :inner_script }
    } else if page[at..].starts_with("<!--") and spells(tag, "script") {
      part = :wrapped
    }
  }
}

// Whether an end tag for `tag` begins at `at`. Each of them may be in any case.
spec fn is_end_tag(page: [u8], at: Int, tag: [u8]) -> Bool {
  name_end = at + 2 + tag.size
  0 <= at
    and name_end < page.size
    and page[at] == '<'
    and page[at + 1] == '/'
    and page[at + 2..name_end].equals_no_case_ascii(tag)
    and page[name_end] is ' ' | '\t' | '\n' | '\r' | 0x0c | '/' | '>'
}

// Whether the element is a script, with a "<!--" between its `start` and `at`.
spec fn may_be_wrapped(page: [u8], start: Size, at: Int, tag: [u8]) -> Bool {
  tag.equals_no_case_ascii("script")
    and any open in start..at { page.slice(open, open + 4) == "<!--".bytes }
}

inline fn has_name(page: [u8], at: Size, name: [u8]) -> Bool {
  claim result == markup.has_name(page, at, in_lower_case(name))
  claim result
    == (page.slice(at, at + name.size) is some(text)
      and text.equals_no_case_ascii(name)
      and page.get(at + name.size) is some(' ' | '\t' | '\n' | '\r' | 0x0c | '/' | '>'))

  text = page[at..]
  text.size > name.size and tag_name_ends.has(text[name.size]) and spells(text[..name.size], name)
}

data Value { start: Size, end: Size, after: Size }

// Reads what follows an attribute's name. With no "=", the value is empty.
inline fn read_value(page: [u8], name_end: Size, name_start: ProofOnly<Size>) -> Value {
  proved require name_end == markup.next(page, name_start + 1, :attribute_name_end)
    and name_end <= page.size
  claim result.start == markup.attribute_at(page, name_start).start
  claim result.end == markup.attribute_at(page, name_start).end
  claim result.after == markup.attribute_at(page, name_start).after

  equals = skip_spaces(page, name_end)
  if page.get(equals) != '=' {
    return Value { start: name_end, end: name_end, after: equals }
  }

  start = skip_spaces(page, equals + 1)
  if page.get(start) is some(quote) and quote is '"' | '\'' {
    end = search.next(page, start + 1, byte => byte == quote)
    return Value { start: start + 1, end, after: if end < page.size { end + 1 } else { end } }
  }

  end = search.next(page, start, byte => is_space(byte) | (byte == '>'))
  Value { start, end, after: end }
}

type Attribute =
  | href
  | src
  | srcset
  | background
  | poster
  | object_data
  | id
  | anchor_name
  | content
  | http_equiv

inline fn attribute_named(name: [u8]) -> Attribute? {
  claim every attribute: Attribute {
    (result == attribute) == (in_lower_case(name) == attribute.word())
  }

  match name.size {
    2 if spells(name, "id") => :id
    3 if spells(name, "src") => :src
    4 if spells(name, "href") => :href
    4 if spells(name, "name") => :anchor_name
    4 if spells(name, "data") => :object_data
    6 if spells(name, "srcset") => :srcset
    6 if spells(name, "poster") => :poster
    7 if spells(name, "content") => :content
    10 if spells(name, "background") => :background
    10 if spells(name, "http-equiv") => :http_equiv
    else => none
  }
}

inline fn kind_of(tag: [u8], attribute: Attribute) -> Kind? {
  claim result == markup.kind_of(in_lower_case(tag), attribute.word(), true)

  match attribute {
    :href if spells(tag, "base") => :base
    :href | :src | :background | :poster => :link
    :srcset => :image_list
    :id => :section
    :object_data if spells(tag, "object") => :link
    :anchor_name if spells(tag, "a") => :section
    :content if spells(tag, "meta") => :refresh
    :object_data | :anchor_name | :content | :http_equiv => none
  }
}

const tag_name_ends = ascii_set(" \t\n\r\u{c}/>")
const attribute_name_ends = ascii_set(" \t\n\r\u{c}/>=")

// A name is only a few bytes, so a mask would cost more than it saved.
inline fn skip_until(page: [u8], from: Size, ends: AsciiSet) -> Size {
  var at = from
  while at < page.size and not ends.has(page[at]) { at += 1 }
  at
}

// There's seldom more than one space, so a mask would cost more than it saved.
inline fn skip_spaces(page: [u8], from: Size) -> Size {
  claim result == markup.next(page, from, :not_space)

  var at = from
  while at < page.size and is_space(page[at]) { at += 1 }
  at
}

// Either may be in any case. Their first bytes quickly tell most names apart.
inline fn spells(name: [u8], word: [u8]) -> Bool {
  claim result == name.equals_no_case_ascii(word)
  claim result == (in_lower_case(name) == in_lower_case(word))

  name.size == word.size
    and name[0] | 0x20 == word[0] | 0x20
    and (name == word or name.equals_no_case_ascii(word))
}

inline fn is_space(byte: u8) -> Bool {
  (byte == ' ') | (byte == '\n') | (byte == '\t') | (byte == '\r') | (byte == 0x0c)
}
