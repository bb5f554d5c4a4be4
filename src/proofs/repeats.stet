// Says why text that's repeated in another page has the same marks there.
part of markup

// Whether `page[from..to]` is also in `other`, but `shift` bytes later.
pub spec fn is_repeated(page: [u8], other: [u8], shift: Int, from: Int, to: Int) -> Bool {
  0 <= from <= to <= page.size
    and 0 <= from + shift
    and to + shift <= other.size
    and every at in from..to { other[at + shift] == page[at] }
}

pub spec fn Found.moved(self, shift: Int) -> Found {
  Found { kind: @kind, start: @start + shift, end: @end + shift }
}

spec fn Attribute.moved(self, shift: Int) -> Attribute {
  Attribute { ..self, start: @start + shift, end: @end + shift, after: @after + shift }
}

proof fn next_repeats(
  page: [u8],
  other: [u8],
  shift: Int,
  from: Int,
  to: Int,
  at: Int,
  stop: Stop,
) {
  require is_repeated(page, other, shift, from, to), from <= at, next(page, at, stop) < to
  decreases to - at
  claim next(other, at + shift, stop) == next(page, at, stop) + shift

  if not stop.matches(page[at]) { next_repeats(page, other, shift, from, to, at + 1, stop) }
}

proof fn lowered_repeats(
  page: [u8],
  other: [u8],
  shift: Int,
  from: Int,
  to: Int,
  start: Int,
  end: Int,
) {
  require is_repeated(page, other, shift, from, to), from <= start <= end <= to
  claim lowered(other, start + shift, end + shift) == lowered(page, start, end)
}

proof fn an_attribute_repeats(page: [u8], other: [u8], shift: Int, from: Int, to: Int, at: Int) {
  require is_repeated(page, other, shift, from, to), from <= at, attribute_at(page, at).after < to
  claim attribute_at(other, at + shift) == attribute_at(page, at).moved(shift)

  attribute = attribute_at(page, at)
  name_end = next(page, at + 1, :attribute_name_end)
  equals = next(page, name_end, :not_space)
  first = next(page, equals + 1, :not_space)
  next_repeats(page, other, shift, from, to, at + 1, :attribute_name_end)
  next_repeats(page, other, shift, from, to, name_end, :not_space)
  lowered_repeats(page, other, shift, from, to, at, name_end)
  lowered_repeats(page, other, shift, from, to, attribute.start, attribute.end)
  if page[equals] == '=' {
    if page[first] is '"' | '\'' {} else {
      next_repeats(page, other, shift, from, to, first, :value_end)
    }
  }
}

proof fn attributes_repeat(page: [u8], other: [u8], shift: Int, from: Int, to: Int, at: Int) {
  require is_repeated(page, other, shift, from, to), from <= at, tag_close(page, at) < to
  decreases to - at
  claim tag_close(other, at + shift) == tag_close(page, at) + shift
  claim attributes_from(other, at + shift)
    == attributes_from(page, at).map(attribute => attribute.moved(shift))

  if is_space(page[at]) or page[at] == '/' {
    attributes_repeat(page, other, shift, from, to, at + 1)
  } else if page[at] != '>' {
    an_attribute_repeats(page, other, shift, from, to, at)
    attributes_repeat(page, other, shift, from, to, attribute_at(page, at).after)
  }
}

proof fn marks_move(
  tag: [u8],
  attributes: [Attribute],
  moved: [Attribute],
  refreshes: Bool,
  shift: Int,
) {
  require moved == attributes.map(attribute => attribute.moved(shift))
  decreases attributes.size
  claim is_refresh(moved) == is_refresh(attributes)
  claim found_in(tag, moved, refreshes)
    == found_in(tag, attributes, refreshes).map(found => found.moved(shift))

  if attributes.last() is some(last) {
    (earlier, earlier_moved) = (attributes[..attributes.size - 1], moved[..moved.size - 1])
    marks_move(tag, earlier, earlier_moved, refreshes, shift)
  }
}

proof fn a_comment_repeats(page: [u8], other: [u8], shift: Int, from: Int, to: Int, at: Int) {
  require is_repeated(page, other, shift, from, to), from <= at, comment_end(page, at) + 4 <= to
  decreases to - at
  claim comment_end(other, at + shift) == comment_end(page, at) + shift

  if comment_end(page, at) == comment_end(page, at + 1) {
    a_comment_repeats(page, other, shift, from, to, at + 1)
  }
}

proof fn an_opening_repeats(page: [u8], other: [u8], shift: Int, from: Int, to: Int, at: Int) {
  require is_repeated(page, other, shift, from, to), from <= at, at + 6 <= to
  claim opening_at(other, at + shift) == opening_at(page, at)
  claim has_arrow(other, at + shift) == has_arrow(page, at)
  claim other[at + shift] == page[at] and other[at + shift + 1] == page[at + 1]
  claim other[at + shift + 4] == page[at + 4] and other[at + shift + 5] == page[at + 5]
}

proof fn raw_text_repeats(
  page: [u8],
  other: [u8],
  shift: Int,
  from: Int,
  to: Int,
  at: Int,
  tag: [u8],
  state: Escape,
) {
  require is_repeated(page, other, shift, from, to), from <= at, tag.size <= 8
  require raw_text_end(page, at, tag, state) + 11 <= to
  decreases to - at
  claim raw_text_end(other, at + shift, tag, state) == raw_text_end(page, at, tag, state) + shift

  if state is not :plain and has_arrow(page, at) {
    raw_text_repeats(page, other, shift, from, to, at + 3, tag, :plain)
  } else {
    prove every following: Escape {
      if raw_text_end(page, at + 1, tag, following) + 11 <= to {
        raw_text_end(other, at + 1 + shift, tag, following)
          == raw_text_end(page, at + 1, tag, following) + shift
      }
    } by {
      raw_text_repeats(page, other, shift, from, to, at + 1, tag, following)
    }
  }
}

proof fn a_step_repeats(page: [u8], other: [u8], shift: Int, from: Int, to: Int, at: Int) {
  require is_repeated(page, other, shift, from, to), from <= at, after(page, at) + 11 <= to
  claim after(other, at + shift) == after(page, at) + shift
  claim found_at(other, at + shift) == found_at(page, at).map(found => found.moved(shift))

  an_opening_repeats(page, other, shift, from, to, at)
  match opening_at(page, at) {
    :text => {}
    :declaration => next_repeats(page, other, shift, from, to, at + 2, :byte('>'))
    :comment => if comment_end(page, at + 4) + 4 <= to {
      a_comment_repeats(page, other, shift, from, to, at + 4)
    }
    :start_tag | :end_tag => {
      (tag, name_end) = (tag_at(page, at), next(page, at + 2, :tag_name_end))
      prove tag.close < after(page, at)
      next_repeats(page, other, shift, from, to, at + 2, :tag_name_end)
      attributes_repeat(page, other, shift, from, to, name_end)
      marks_move(
        tag.name,
        tag.attributes,
        tag_at(other, at + shift).attributes,
        is_refresh(tag.attributes),
        shift,
      )
      if holds_raw_text(tag.name) and page.get(tag.close - 1) != '/' {
        raw_text_repeats(page, other, shift, from, to, tag.close + 1, tag.name, :plain)
      }
    }
  }
}

// A scan looks at most 11 bytes ahead, for a "</textarea>".
pub proof fn a_stretch_repeats(
  page: [u8],
  other: [u8],
  shift: Int,
  from: Int,
  to: Int,
  at: Int,
  end: Int,
) {
  require is_repeated(page, other, shift, from, to),
    from <= at,
    gets_to(page, at, end),
    end + 11 <= to
  decreases end - at
  claim passes(
    other,
    at + shift,
    end + shift,
    found_between(page, at, end).map(found => found.moved(shift)),
  )

  if at < end {
    a_step_repeats(page, other, shift, from, to, at)
    a_stretch_repeats(page, other, shift, from, to, after(page, at), end)
  }
}
