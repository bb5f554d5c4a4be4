// The plain scan that tags.stet has to match. It follows the states of the HTML standard's
// tokenizer, a byte at a time, and shares no code with the fast one.
import ./tags { Kind, Mark }

type Attribute { name: List<u8>, start: Size, end: Size }
type Tag { name: List<u8> = [], attributes: List<Attribute> = [] }
type TagState = tag_name | before_name | name | after_name | before_value | quoted(u8) | unquoted
type CommentState = start | start_dash | inside | end_dash | end | end_bang

pub fn scan(page: [u8]) -> List<Mark> {
  var marks = List<Mark>(), at: Size = 0
  while at < page.size {
    match page[at..] {
      ['<', 'a'..='z' | 'A'..='Z', ..] => {
        at += 1
        tag = read_tag(page, edit at) else break
        marks.append(marks_of(page, tag))
        name = tag.name.utf8_lossy()
        if name is "script" | "style" | "title" | "textarea" | "xmp" and page[at - 2] != '/' {
          skip_raw_text(page, name, edit at)
        }
      }
      ['<', '/', 'a'..='z' | 'A'..='Z', ..] => {
        at += 2
        _ = read_tag(page, edit at)
      }
      ['<', '!', '-', '-', ..] => {
        at += 4
        skip_comment(page, edit at)
      }
      ['<', '!' | '?' | '/', ..] => while at < page.size and page[at] != '>' { at += 1 }
      else => at += 1
    }
  }

  marks
}

fn skip_comment(page: [u8], edit at: Size) {
  var state = CommentState.start
  while at < page.size {
    at += 1
    state = match (state, page[at - 1]) {
      (:start | :start_dash | :end | :end_bang, '>') => return
      (:start, '-') => :start_dash
      (:inside | :end_bang, '-') => :end_dash
      (:start_dash | :end_dash | :end, '-') => :end
      (:end, '!') => :end_bang
      else => :inside
    }
  }
}

fn skip_raw_text(page: [u8], name: Str, edit at: Size) {
  var escapes = 0  // The standard's "escaped" states are 1, and its "double escaped" ones are 2.
  while at < page.size {
    rest = page[at..]
    if begins_tag(rest, "</{name}") {
      if escapes < 2 { return }
      escapes = 1
    }

    if escapes == 0 and name == "script" and rest.starts_with("<!--") { escapes = 1 }
    if escapes == 1 and begins_tag(rest, "<script") { escapes = 2 }
    if rest.starts_with("-->") { escapes = 0 }
    at += 1
  }
}

fn begins_tag(text: [u8], opening: Str) -> Bool {
  text.starts_with_no_case_ascii(opening)
    and text.get(opening.size) is some(9 | 10 | 12 | 13 | 32 | '/' | '>')
}

// Returns none if the page ends inside the tag.
fn read_tag(page: [u8], edit at: Size) -> Tag? {
  var tag = Tag {}, state = TagState.tag_name
  while at < page.size {
    byte = page[at]
    at += 1
    if byte == '>' and state is not :quoted(_) { return tag }
    state = tag.step(state, byte, at)
  }

  none
}

// Takes in one byte, which ends at `after`, and returns the next state.
fn Tag.step(edit self, state: TagState, byte: u8, after: Size) -> TagState {
  is_space = byte is 9 | 10 | 12 | 13 | 32
  last = @attributes.size - 1
  match state {
    :tag_name | :before_name if is_space or byte == '/' => :before_name
    :tag_name => {
      @name.push(byte.lower_ascii())
      state
    }
    :name | :after_name if is_space => :after_name
    :name | :after_name if byte == '/' => :before_name
    :name | :after_name if byte == '=' => @place_value(after, after, :before_value)
    :name => {
      @attributes[last].name.push(byte.lower_ascii())
      @place_value(after, after, :name)
    }
    :before_name | :after_name => {
      @attributes.push(Attribute { name: [byte.lower_ascii()], start: after, end: after })
      :name
    }
    :before_value if is_space => @place_value(after, after, :before_value)
    :before_value if byte is '"' | '\'' => @place_value(after, after, :quoted(byte))
    :before_value => @place_value(after - 1, after, :unquoted)
    :quoted(quote) if byte == quote => :before_name
    :unquoted if is_space => :before_name
    :quoted(_) | :unquoted => @place_value(@attributes[last].start, after, state)
  }
}

fn Tag.place_value(edit self, start: Size, end: Size, next: TagState) -> TagState {
  edit attribute = @attributes[@attributes.size - 1]
  attribute.start = start
  attribute.end = end
  next
}

fn marks_of(page: [u8], tag: Tag) -> List<Mark> {
  is_refresh = tag.attributes.first_where(other => other.name == "http-equiv".bytes) is some(found)
    and page[found.start..found.end].lower_ascii() == "refresh".bytes
  var marks = List<Mark>()
  for index, attribute in tag.attributes {
    if tag.attributes[..index].any(earlier => earlier.name == attribute.name) { continue }
    kind = kind_of(tag.name.utf8_lossy(), attribute.name.utf8_lossy(), is_refresh) else continue
    marks.push(Mark { kind, start: attribute.start, end: attribute.end })
  }

  marks
}

table kind_of(tag: Str, attribute: Str, is_refresh: Bool) -> Kind? {
  "base"   | "href"    | _                                   => :base
  _        | "href" or "src" or "background" or "poster" | _ => :link
  "object" | "data"    | _                                   => :link
  _        | "srcset"  | _                                   => :image_list
  "meta"   | "content" | true                                => :refresh
  _        | "id"      | _                                   => :section
  "a"      | "name"    | _                                   => :section
  _        | _         | _                                   => none
}
