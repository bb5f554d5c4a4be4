// Ties the scanner's shortcuts to the plain scan's steps.
part of tags

spec fn Attribute.word(self) -> [u8] {
  match self {
    :href => "href"
    :src => "src"
    :srcset => "srcset"
    :background => "background"
    :poster => "poster"
    :object_data => "data"
    :id => "id"
    :anchor_name => "name"
    :content => "content"
    :http_equiv => "http-equiv"
  }
}

spec fn has_seen(seen: u32, done: [markup.Attribute]) -> Bool {
  every attribute: Attribute {
    (seen & (u32(1) << Int(attribute)) != 0) == markup.has_attribute(done, attribute.word())
  }
}

proof fn one_more_attribute(
  tag: [u8],
  done: [markup.Attribute],
  next: markup.Attribute,
  seen: u32,
) {
  claim markup.found_in(tag, done + [next], true)
    == markup.found_in(tag, done, true)
      + if not markup.has_attribute(done, next.name)
          and markup.kind_of(tag, next.name, true) is some(kind) {
            [markup.Found { kind, start: next.start, end: next.end }]
          } else {
            []
          }

  claim markup.is_refresh(done + [next])
    == if next.name == "http-equiv".bytes and not markup.has_attribute(done, next.name) {
      next.value == "refresh".bytes
    } else {
      markup.is_refresh(done)
    }

  claim every attribute: Attribute {
    if has_seen(seen, done) and attribute.word() == next.name {
      has_seen(seen | (u32(1) << Int(attribute)), done + [next])
        and (not markup.has_attribute(done, next.name) or has_seen(seen, done + [next]))
    }
  }

  claim if has_seen(seen, done) and (every attribute: Attribute { attribute.word() != next.name }) {
    has_seen(seen, done + [next])
      and markup.kind_of(tag, next.name, true) is none
      and next.name != "http-equiv".bytes
  }

  prove (done + [next])[..done.size] == done
  prove every attribute: Attribute {
    markup.has_attribute(done + [next], attribute.word())
      == (markup.has_attribute(done, attribute.word()) or attribute.word() == next.name)
  }
}

// So a tag that turns out not to refresh only has to drop that one.
proof fn only_one_refresh(tag: [u8], done: [markup.Attribute]) {
  spec all = markup.found_in(tag, done, true)

  decreases done.size

  claim every index, found in all {
    if found.kind is :refresh {
      markup.has_attribute(done, "content")
        and markup.found_in(tag, done, false) == all.without(index)
    }
  }

  claim if every found in all { found.kind is not :refresh } {
    markup.found_in(tag, done, false) == all
  }

  if done.size > 0 { only_one_refresh(tag, done[..done.size - 1]) }
}

proof fn a_bare_link(page: [u8], open: Size, end: Int) {
  require appears_at(page, link_opening, open), end == markup.next(page, open + 9, :byte('"'))
  claim if page.get(end + 1) == '>' {
    markup.after(page, open) == end + 2
      and markup.found_at(page, open) == [markup.Found { kind: :link, start: open + 9, end }]
  }
}

spec fn closes_comment(page: [u8], start: Size, at: Int) -> Bool {
  page.get(at) == '>'
    and (markup.has_dashes(page, at - 2)
      or at >= start + 3 and markup.has_dashes(page, at - 3) and page.get(at - 1) == '!')
}

proof fn a_comment_ends_at_its_first_close(page: [u8], start: Size, close: Int) {
  require start >= 4, markup.opening_at(page, start - 4) is :comment, start <= close <= page.size
  require every passed in start..close { not closes_comment(page, start, passed) }
  claim if close == page.size { markup.after(page, start - 4) == close }
  claim if closes_comment(page, start, close) { markup.after(page, start - 4) == close + 1 }
}

spec fn ScriptPart.escape(self) -> markup.Escape {
  match self {
    :plain => :plain
    :wrapped => :escaped
    :inner_script => :double_escaped
  }
}

proof fn raw_text_goes_on(page: [u8], from: Int, to: Int, tag: [u8], state: markup.Escape) {
  require 0 <= from <= to <= page.size
  require every at in from..to { page[at] != '<' and (state is :plain or page[at] != '>') }
  require to == page.size or page[to] == '<' or page[to] == '>'
  decreases to - from
  claim markup.raw_text_end(page, from, tag, state)
    == if state is not :plain and from <= to - 2 and markup.has_arrow(page, to - 2) {
      markup.raw_text_end(page, to + 1, tag, :plain)
    } else {
      markup.raw_text_end(page, to, tag, state)
    }

  if from < to { raw_text_goes_on(page, from + 1, to, tag, state) }
}
