// Lemmas about where a template's tags end, and about a scan that goes on.
part of templates

// Whether this mark is the last of its tag.
spec fn ends_a_tag(tag_ends: [Size], mark: Int) -> Bool {
  0 <= mark < tag_ends.size and (mark + 1 == tag_ends.size or tag_ends[mark] < tag_ends[mark + 1])
}

spec fn are_tag_ends(text: [u8], marks: [Mark], tag_ends: [Size]) -> Bool {
  tag_ends.size == marks.size
    and (every later in 0..marks.size {
      every earlier in 0..later { tag_ends[earlier] <= tag_ends[later] }
    })
    and every mark in 0..marks.size {
      if ends_a_tag(tag_ends, mark) {
        markup.passes(text, 0, tag_ends[mark], as_found(marks[..mark + 1]))
      }
    }
}

proof fn one_more_tag(
  text: [u8],
  from: Size,
  to: Size,
  earlier: [Mark],
  marks: [Mark],
  earlier_ends: [Size],
  tag_ends: [Size],
) {
  require markup.passes(text, 0, from, as_found(earlier)), are_tag_ends(text, earlier, earlier_ends)
  require every end in earlier_ends { end <= from }
  require earlier.is_prefix_of(marks),
    markup.passes(text, from, to, as_found(marks[earlier.size..]))
  require earlier_ends.is_prefix_of(tag_ends), tag_ends.size == marks.size
  require every mark in earlier.size..marks.size { tag_ends[mark] == to }
  claim markup.passes(text, 0, to, as_found(marks)) and are_tag_ends(text, marks, tag_ends)
  claim every mark in 0..earlier.size {
    ends_a_tag(tag_ends, mark) == ends_a_tag(earlier_ends, mark)
  }

  markup.join(text, 0, from, to)
}

proof fn tags_have_their_marks(text: [u8], marks: [Mark], tag_ends: [Size], first: Int, last: Int) {
  require are_tag_ends(text, marks, tag_ends), first <= last
  require ends_a_tag(tag_ends, first), ends_a_tag(tag_ends, last)
  claim markup.passes(text, tag_ends[first], tag_ends[last], as_found(marks[first + 1..last + 1]))

  markup.join(text, 0, tag_ends[first], tag_ends[last])
}

proof fn a_mark_lies_between(text: [u8], marks: [Mark], tag_ends: [Size], first: Int, mark: Int) {
  require are_tag_ends(text, marks, tag_ends),
    ends_a_tag(tag_ends, first),
    first < mark < marks.size
  claim tag_ends[first] < marks[mark].start <= marks[mark].end < tag_ends[mark]

  last = last_of_tag(tag_ends, mark)
  tags_have_their_marks(text, marks, tag_ends, first, last)
  markup.found_lies_between(text, tag_ends[first], tag_ends[last])
}

spec fn last_of_tag(tag_ends: [Size], mark: Int) -> Int {
  require 0 <= mark < tag_ends.size
  decreases tag_ends.size - mark
  claim mark <= result and ends_a_tag(tag_ends, result) and tag_ends[result] <= tag_ends[mark]

  if ends_a_tag(tag_ends, mark) { mark } else { last_of_tag(tag_ends, mark + 1) }
}

proof fn none_is_settled(marks: [Mark]) {
  spec all = unsettled(marks)
  claim marks_in(all) == as_found(marks)
  claim all.flat_map(((mark, outcome)) => if outcome is :unsettled { [mark] } else { [] }) == marks
  claim all.flat_map(((_, outcome)) => if outcome is :settled(some(file), _) { [file] } else { [] })
    == []
  claim all.count(((_, outcome)) => outcome is :settled(none, _)) == 0
}

proof fn the_scan_goes_on(
  text: [u8],
  from: Size,
  to: Size,
  earlier: [(Mark, Outcome)],
  all: [(Mark, Outcome)],
) {
  require markup.passes(text, 0, from, marks_in(earlier)), earlier.is_prefix_of(all)
  require markup.passes(text, from, to, marks_in(all[earlier.size..]))
  claim markup.passes(text, 0, to, marks_in(all))

  markup.join(text, 0, from, to)
}
