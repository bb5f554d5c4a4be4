// Lemmas about the plain scan.
part of markup

pub proof fn one_step(page: [u8], at: Int) {
  require 0 <= at < page.size
  claim passes(page, at, after(page, at), found_at(page, at))
}

pub proof fn join(page: [u8], from: Int, middle: Int, to: Int) {
  require gets_to(page, from, middle), middle <= to
  decreases max(middle - from, 0)
  claim gets_to(page, from, to) == gets_to(page, middle, to)
  claim found_between(page, from, to)
    == found_between(page, from, middle) + found_between(page, middle, to)

  if from < middle { join(page, after(page, from), middle, to) }
}

pub proof fn gets_to_the_end(page: [u8], from: Int) {
  require 0 <= from <= page.size
  decreases page.size - from
  claim gets_to(page, from, page.size)

  if from < page.size { gets_to_the_end(page, after(page, from)) }
}

pub proof fn text_is_passed(page: [u8], from: Int, to: Int) {
  require 0 <= from <= to <= page.size, every at in from..to { page[at] != '<' }
  decreases to - from
  claim passes(page, from, to, [])

  if from < to { text_is_passed(page, from + 1, to) }
}

// The shortest tag has three bytes.
pub proof fn the_last_bytes_are_passed(page: [u8], from: Int) {
  require 0 <= from <= page.size <= from + 2
  decreases page.size - from
  claim passes(page, from, page.size, [])

  if from < page.size { the_last_bytes_are_passed(page, after(page, from)) }
}

pub proof fn a_comment_goes_on(page: [u8], from: Int, to: Int) {
  require 0 <= from, to <= page.size
  require every at in from..to {
    not (has_dashes(page, at)
      and (page.get(at + 2) == '>' or page.get(at + 2) == '!' and page.get(at + 3) == '>'))
  }

  decreases max(to - from, 0)
  claim comment_end(page, from) == comment_end(page, max(from, to))

  if from < to { a_comment_goes_on(page, from + 1, to) }
}

proof fn attributes_lie_inside(page: [u8], at: Int) {
  decreases max(page.size - at, 0)
  claim every attribute in attributes_from(page, at) {
    at < attribute.start <= attribute.end <= tag_close(page, at)
  }

  if page.get(at) is some(byte) and byte != '>' {
    attributes_lie_inside(
      page,
      if is_space(byte) or byte == '/' { at + 1 } else { attribute_at(page, at).after },
    )
  }
}

proof fn found_are_values(tag: [u8], attributes: [Attribute], refreshes: Bool, from: Int, to: Int) {
  require every attribute in attributes { from < attribute.start <= attribute.end <= to }
  decreases attributes.size
  claim every found in found_in(tag, attributes, refreshes) {
    from < found.start <= found.end <= to
  }

  if attributes.size > 0 {
    found_are_values(tag, attributes[..attributes.size - 1], refreshes, from, to)
  }
}

pub proof fn found_lies_between(page: [u8], from: Int, to: Int) {
  require gets_to(page, from, to)
  decreases max(to - from, 0)
  claim every found in found_between(page, from, to) { from < found.start <= found.end < to }

  if from < to {
    tag = tag_at(page, from)
    attributes_lie_inside(page, next(page, from + 2, :tag_name_end))
    found_are_values(tag.name, tag.attributes, is_refresh(tag.attributes), from, tag.close)

    found_lies_between(page, after(page, from), to)
  }
}
