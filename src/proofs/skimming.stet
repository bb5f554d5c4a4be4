// Says why a plain scan finds nothing in a stretch that has no hint and ends with a ">".
part of skimming

// `at` is the middle of the three bytes.
spec fn is_hint(page: [u8], at: Int) -> Bool {
  1 <= at < page.size - 1 and are_hint(page[at - 1], page[at], page[at + 1])
}

spec fn are_hint(first: u8, second: u8, third: u8) -> Bool {
  firsts[first & 31] & seconds[second & 31] & thirds[third & 31] != 0 and second < 0x80
}

// Whether a quote that may open a value comes before `at`, with no other quote or ">" since.
spec fn may_be_quoted(page: [u8], from: Size, quote: u8, at: Int) -> Bool {
  decreases max(at, 0)

  if at <= from + 1 or at > page.size { return false }
  if page[at - 1] == quote { return page[at - 2] == '=' or page[at - 2] <= ' ' }
  page[at - 1] != '>' and may_be_quoted(page, from, quote, at - 1)
}

spec fn is_loud(page: [u8], from: Size, at: Int) -> Bool {
  is_hint(page, at)
    or page.get(at) == '>'
      and (may_be_quoted(page, from, '"', at) or may_be_quoted(page, from, '\'', at))
}

spec fn is_quiet(page: [u8], from: Size, end: Int) -> Bool {
  every at in from + 1..end { not is_loud(page, from, at) }
}

spec fn follows_a_close(page: [u8], from: Size, end: Int) -> Bool {
  end == from or from < end <= page.size and page[end - 1] == '>'
}

proof fn last_bit_is_set(mask: u64) {
  claim if mask != 0 { has_bit(mask, mask.bit_width() - 1) }
}

proof fn last_bit_before(closes: u64, found: u64) {
  require found != 0

  spec passed = closes & (found - 1) & ~found
  claim if passed != 0 { has_bit(closes, passed.bit_width() - 1) }
  claim every k in 0..64 {
    if k < passed.bit_width() { not has_bit(found, k) }
  }
}

spec fn carried(quotes: u64, may_open: u64, closes: u64, carry: u64) -> u64 {
  (~(quotes | closes) | (quotes & may_open)) +% (quotes & may_open) +% carry
}

// Whether the sum carries into bit k, or out of its last bit if k is 64.
spec fn carries(quotes: u64, may_open: u64, closes: u64, carry: u64, k: Int) -> Bool {
  carrying = ~(quotes | closes) | (quotes & may_open)
  sum = carried(quotes, may_open, closes, carry)
  if k == 64 { sum < carrying } else { has_bit(sum ^ carrying ^ (quotes & may_open), k) }
}

proof fn one_carry(quotes: u64, may_open: u64, closes: u64, carry: u64, k: Int) {
  require carry <= 1, quotes & may_open != u64.max_value(), 0 <= k < 64
  claim carries(quotes, may_open, closes, carry, 0) == (carry == 1)
  claim carries(quotes, may_open, closes, carry, k + 1)
    == if has_bit(quotes, k) {
      has_bit(may_open, k)
    } else {
      not has_bit(closes, k) and carries(quotes, may_open, closes, carry, k)
    }

  claim if not (has_bit(quotes, k) and has_bit(closes, k)) {
    has_bit(carried(quotes, may_open, closes, carry) & closes, k)
      == (has_bit(closes, k) and carries(quotes, may_open, closes, carry, k))
  }
}

spec fn are_masks(page: [u8], quote: u8, at: Int, quotes: u64, may_open: u64, closes: u64) -> Bool {
  quote is '"' | '\'' and 0 <= at and at + 66 <= page.size and every k in 0..64 {
    has_bit(quotes, k) == (page[at + k + 1] == quote)
      and has_bit(closes, k) == (page[at + k + 1] == '>')
      and has_bit(may_open, k) == (page[at + k] == '=' or page[at + k] <= ' ')
  }
}

proof fn carries_follow_quotes(
  page: [u8],
  from: Size,
  quote: u8,
  at: Int,
  quotes: u64,
  may_open: u64,
  closes: u64,
  carry: u64,
  k: Int,
) {
  require from <= at, are_masks(page, quote, at, quotes, may_open, closes), 0 <= k <= 64
  require carry == u64(Int(may_be_quoted(page, from, quote, at + 1))),
    quotes & may_open != u64.max_value()
  decreases k
  claim carries(quotes, may_open, closes, carry, k) == may_be_quoted(page, from, quote, at + k + 1)

  one_carry(quotes, may_open, closes, carry, max(k - 1, 0))
  if k > 0 {
    carries_follow_quotes(page, from, quote, at, quotes, may_open, closes, carry, k - 1)
  }
}

proof fn sums_follow_quotes(
  page: [u8],
  from: Size,
  quote: u8,
  at: Int,
  quotes: u64,
  may_open: u64,
  closes: u64,
  carry: u64,
) {
  require from <= at, are_masks(page, quote, at, quotes, may_open, closes)
  require carry == u64(Int(may_be_quoted(page, from, quote, at + 1)))
  claim carries(quotes, may_open, closes, carry, 64) == may_be_quoted(page, from, quote, at + 65)
  claim every k in 0..64 {
    has_bit(carried(quotes, may_open, closes, carry) & closes, k)
      == (page[at + k + 1] == '>' and may_be_quoted(page, from, quote, at + k + 1))
  }

  // The test for a carry out of the sum would fail if every byte opened a value.
  prove not (has_bit(quotes, 0) and has_bit(may_open, 1))

  carries_follow_quotes(page, from, quote, at, quotes, may_open, closes, carry, 64)
  prove every k in 0..64 {
    has_bit(carried(quotes, may_open, closes, carry) & closes, k)
      == (page[at + k + 1] == '>' and may_be_quoted(page, from, quote, at + k + 1))
  } by {
    carries_follow_quotes(page, from, quote, at, quotes, may_open, closes, carry, k)
  }
}

spec fn lower(byte: u8) -> u8 {
  if 'A' <= byte <= 'Z' { byte + 32 } else { byte }
}

proof fn wanted_endings_are_hints(first: u8, second: u8, third: u8) {
  require markup.Stop.attribute_name_end.matches(third)
  require (lower(first), lower(second)) is ('e', 'f' | 't' | 'r')
    | ('r', 'c')
    | ('i' | 'n', 'd')
    | ('n', 't')
    | ('m', 'e')
    | ('t', 'a')
  claim are_hint(first, second, third)
}

proof fn special_openings_are_hints(second: u8, third: u8) {
  require (lower(second), lower(third)) is ('s', 'c' | 't')
    | ('t', 'i' | 'e')
    | ('x', 'm')
    | ('!', '-')
  claim are_hint('<', second, third)
}

proof fn a_wanted_name_has_a_hint(page: [u8], start: Int, end: Int, tag: [u8], refreshes: Bool) {
  require 0 <= start < end < page.size, markup.Stop.attribute_name_end.matches(page[end])
  require markup.kind_of(tag, markup.lowered(page, start, end), refreshes) is not none
  claim is_hint(page, end - 1)

  wanted_endings_are_hints(page[end - 2], page[end - 1], page[end])
}

proof fn a_raw_name_has_a_hint(page: [u8], open: Int, end: Int) {
  require page.get(open) == '<', markup.holds_raw_text(markup.lowered(page, open + 1, end))
  claim is_hint(page, open + 1)
}

proof fn a_quote_closes_in_time(page: [u8], from: Size, end: Int, quote: u8, at: Int) {
  require is_quiet(page, from, end), follows_a_close(page, from, end), from < at < end
  require quote is '"' | '\'', may_be_quoted(page, from, quote, at)
  decreases end - at
  claim markup.next(page, at, :byte(quote)) < end - 1

  if page[at] != quote { a_quote_closes_in_time(page, from, end, quote, at + 1) }
}

proof fn a_quiet_attribute(page: [u8], from: Size, end: Int, at: Int, tag: [u8], refreshes: Bool) {
  require is_quiet(page, from, end), follows_a_close(page, from, end), from < at < end - 1
  claim markup.attribute_at(page, at).after < end
  claim markup.kind_of(tag, markup.attribute_at(page, at).name, refreshes) is none

  name_end = markup.next(page, at + 1, :attribute_name_end)
  equals = markup.next(page, name_end, :not_space)
  first = markup.next(page, equals + 1, :not_space)
  prove name_end < end and equals < end
  if markup.kind_of(tag, markup.lowered(page, at, name_end), refreshes) is not none {
    a_wanted_name_has_a_hint(page, at, name_end, tag, refreshes)
  }

  if page[equals] == '=' {
    if page[first] is '"' | '\'' {
      a_quote_closes_in_time(page, from, end, page[first], first + 1)
    }
  }
}

proof fn a_quiet_tag(page: [u8], from: Size, end: Int, at: Int, tag: [u8], refreshes: Bool) {
  require is_quiet(page, from, end), follows_a_close(page, from, end), from < at < end
  decreases end - at
  claim markup.tag_close(page, at) < end
  claim every attribute in markup.attributes_from(page, at) {
    markup.kind_of(tag, attribute.name, refreshes) is none
  }

  if markup.is_space(page[at]) or page[at] == '/' {
    a_quiet_tag(page, from, end, at + 1, tag, refreshes)
  } else if page[at] != '>' {
    a_quiet_attribute(page, from, end, at, tag, refreshes)
    a_quiet_tag(page, from, end, markup.attribute_at(page, at).after, tag, refreshes)
  }
}

proof fn nothing_wanted_is_nothing_found(
  tag: [u8],
  attributes: [markup.Attribute],
  refreshes: Bool,
) {
  require every attribute in attributes { markup.kind_of(tag, attribute.name, refreshes) is none }
  decreases attributes.size
  claim markup.found_in(tag, attributes, refreshes) == []

  if attributes.size > 0 {
    nothing_wanted_is_nothing_found(tag, attributes[..attributes.size - 1], refreshes)
  }
}

proof fn a_quiet_step(page: [u8], from: Size, end: Int, at: Int) {
  require is_quiet(page, from, end), follows_a_close(page, from, end), from <= at < end
  claim markup.after(page, at) <= end and markup.found_at(page, at) == []

  opening = markup.opening_at(page, at)
  if opening is :comment { special_openings_are_hints('!', '-') }
  if opening is :start_tag | :end_tag {
    (tag, name_end) = (markup.tag_at(page, at), markup.next(page, at + 2, :tag_name_end))
    a_quiet_tag(page, from, end, name_end, tag.name, markup.is_refresh(tag.attributes))
    nothing_wanted_is_nothing_found(tag.name, tag.attributes, markup.is_refresh(tag.attributes))
    if markup.holds_raw_text(tag.name) { a_raw_name_has_a_hint(page, at, name_end) }
  }
}

proof fn quiet_is_passed(page: [u8], from: Size, end: Int, at: Int) {
  require is_quiet(page, from, end),
    follows_a_close(page, from, end),
    from <= at <= end <= page.size
  decreases end - at
  claim markup.passes(page, at, end, [])

  if at < end {
    a_quiet_step(page, from, end, at)
    quiet_is_passed(page, from, end, markup.after(page, at))
  }
}
