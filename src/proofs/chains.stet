// Lemmas about following redirects.
part of chains

proof fn hops_add_up(next: [Size?], rule: Int, first: Int, second: Int) {
  require first >= 0, second >= 0
  claim after(next, after(next, rule, first), second) == after(next, rule, first + second)
}

proof fn an_end_is_final(next: [Size?], rule: Int, sooner: Int, later: Int) {
  require sooner <= later
  claim if is_last(next, after(next, rule, sooner)) {
    after(next, rule, later) == after(next, rule, sooner)
  }
}

spec fn is_table(next: [Size?]) -> Bool {
  every following in next { (following else 0) < next.size }
}

proof fn a_circle_never_ends(next: [Size?], rule: Int, first: Int, again: Int, hops: Int) {
  require 0 <= first < again, after(next, rule, first) == after(next, rule, again)
  require not is_last(next, after(next, rule, again))
  decreases max(hops, 0)
  claim not is_last(next, after(next, rule, hops))

  if hops <= again {
    an_end_is_final(next, rule, hops, again)
  } else {
    hops_add_up(next, rule, first, hops - again)
    hops_add_up(next, rule, again, hops - again)
    a_circle_never_ends(next, rule, first, again, first + hops - again)
  }
}

// After as many hops as there are redirects, a visitor has met one of them twice.
proof fn a_long_chain_never_ends(next: [Size?], rule: Int, hops: Int) {
  require is_table(next), 0 <= rule < next.size, hops >= next.size
  require not is_last(next, after(next, rule, hops))
  claim never_ends(next, rule)

  prove every again in 0..hops + 1 {
    every first in 0..again {
      if after(next, rule, first) == after(next, rule, again) { never_ends(next, rule) }
    }
  } by {
    an_end_is_final(next, rule, again, hops)
    prove every later: Int { not is_last(next, after(next, rule, later)) } by {
      a_circle_never_ends(next, rule, first, again, later)
    }
  }

  if not never_ends(next, rule) {
    pigeonhole_in_range(range_list(0, hops + 1), met => after(next, rule, met), 0, next.size)
  }
}

proof fn one_hop_later(next: [Size?], rule: Int, hops: Int) {
  require is_table(next), 0 <= rule < next.size, next.size <= hops < 1 << 62
  claim if next[rule] is some(following) {
    if is_last(next, after(next, rule, hops)) {
      after(next, following, hops) == after(next, rule, hops)
    } else {
      not is_last(next, after(next, following, hops))
    }
  } else {
    after(next, rule, hops) == rule
  }

  hops_add_up(next, rule, 1, hops)
  if not is_last(next, after(next, rule, hops)) { a_long_chain_never_ends(next, rule, hops) }
}

// Each redirect's next mark is the first one that comes after it.
spec fn are_next_marks(next: [Size?], is_marked: [Bool], next_marks: [Size?]) -> Bool {
  is_table(next)
    and is_marked.size == next.size
    and next_marks.size == next.size
    and every rule in 0..next.size {
      if next[rule] is some(following) {
        next_marks[rule]
          == if is_marked[following] { some(following) } else { next_marks[following] }
      } else {
        next_marks[rule] is none
      }
    }
}

proof fn marks_lead_to_the_last(
  next: [Size?],
  is_marked: [Bool],
  next_marks: [Size?],
  lasts: [Size?],
  rule: Size,
  hops: Int,
) {
  require are_next_marks(next, is_marked, next_marks), is_passed_back(next_marks, lasts)
  require rule < next.size, is_last(next, after(next, rule, hops))
  decreases max(hops, 0)
  claim lasts[rule] is some(last)
    and last < next.size
    and (is_marked[last] or next_marks[rule] is none)
    and last_mark(next, is_marked, rule, hops) == if is_marked[last] { some(last) } else { none }

  if next[rule] is some(following) {
    hops_add_up(next, rule, 1, hops - 1)
    marks_lead_to_the_last(next, is_marked, next_marks, lasts, following, hops - 1)
  }
}

proof fn weights_add_up(next: [Size?], weights: [Int], rule: Int, first: Int, second: Int) {
  require first >= 0, second >= 0
  decreases second
  claim weight_after(next, weights, rule, first + second)
    == weight_after(next, weights, rule, first)
      + weight_after(next, weights, after(next, rule, first), second)

  if second > 0 {
    hops_add_up(next, rule, first, second - 1)
    weights_add_up(next, weights, rule, first, second - 1)
  }
}

proof fn an_end_adds_no_weight(next: [Size?], weights: [Int], rule: Int, sooner: Int, later: Int) {
  require sooner <= later, is_last(next, after(next, rule, sooner))
  decreases later - sooner
  claim weight_after(next, weights, rule, later) == weight_after(next, weights, rule, sooner)

  if sooner < later {
    an_end_is_final(next, rule, sooner, later - 1)
    an_end_adds_no_weight(next, weights, rule, sooner, later - 1)
  }
}

proof fn nothing_adds_up_to_nothing(next: [Size?], weights: [Int], rule: Int, hops: Int) {
  require every weight in weights { weight == 0 }
  claim weight_after(next, weights, rule, hops) == 0
}
