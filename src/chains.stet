// Finds where each chain of redirects ends. Redirects are known here only by their numbers:
// `next[rule]` is the redirect that `rule` sends a visitor on to, if there is one.
part proofs/chains

// The redirect that a visitor has got to after this many hops, or the last one if there are fewer.
pub spec fn after(next: [Size?], rule: Int, hops: Int) -> Int {
  decreases max(hops, 0)

  if hops <= 0 { return rule }
  before = after(next, rule, hops - 1)
  if 0 <= before < next.size and next[before] is some(following) { following } else { before }
}

pub spec fn is_last(next: [Size?], rule: Int) -> Bool {
  0 <= rule < next.size and next[rule] is none
}

pub spec fn ends_at(next: [Size?], rule: Int, last: Int) -> Bool {
  is_last(next, last) and any hops: Int { after(next, rule, hops) == last }
}

// A visitor would be redirected forever.
pub spec fn never_ends(next: [Size?], rule: Int) -> Bool {
  every hops: Int { not is_last(next, after(next, rule, hops)) }
}

// Returns the last redirect of the chain that starts at each one, or none if it runs into a loop.
// Each round doubles the hops that have been followed, so a chain may be of any length.
pub fn last_rules(next: [Size?]) -> List<Size?> {
  require every following in next { (following else 0) < next.size }
  claim result.size == next.size

  // A visitor really gets to each end that's returned, so a loop is never missed.
  claim every rule in 0..next.size {
    if result[rule] is some(last) { ends_at(next, rule, last) }
  }

  claim every rule in 0..next.size {
    every hops: Int {
      end = after(next, rule, hops)
      if is_last(next, end) { result[rule] is some(last) and last == end }
    }
  }

  // Only a chain that never ends is called a loop.
  claim every rule in 0..next.size { (result[rule] is none) == never_ends(next, rule) }
  claim is_passed_back(next, result)

  var ahead = List.filled_by(next.size, rule => next[rule] else Size(rule)), hops = 1
  while hops < next.size {
    invariant hops >= 1 and ahead.size == next.size
    invariant every rule in 0..next.size {
      ahead[rule] < next.size and ahead[rule] == after(next, rule, hops)
    }

    prove every rule in 0..next.size { ahead[ahead[rule]] == after(next, rule, hops * 2) } by {
      hops_add_up(next, rule, hops, hops)
    }

    ahead = ahead.map(rule => ahead[rule])
    hops *= 2
  }

  prove every rule in 0..next.size {
    if not is_last(next, ahead[rule]) { never_ends(next, rule) }
  } by {
    a_long_chain_never_ends(next, rule, hops)
  }

  prove every rule in 0..next.size {
    every other: Int {
      if is_last(next, after(next, rule, other)) { ahead[rule] == after(next, rule, other) }
    }
  } by {
    an_end_is_final(next, rule, min(hops, other), max(hops, other))
  }

  lasts = ahead.map(rule => if next[rule] is none { some(rule) } else { none })
  prove every rule in 0..next.size {
    lasts[rule] == if next[rule] is some(following) { lasts[following] } else { some(Size(rule)) }
  } by {
    one_hop_later(next, rule, hops)
  }

  lasts
}

// Each redirect has the answer of the one that it leads to.
spec fn is_passed_back(next: [Size?], lasts: [Size?]) -> Bool {
  lasts.size == next.size and every rule in 0..next.size {
    if next[rule] is some(following) {
      following < next.size and lasts[rule] == lasts[following]
    } else {
      lasts[rule] is some(last) and last == rule
    }
  }
}

// The last marked redirect that a visitor meets in this many hops.
pub spec fn last_mark(next: [Size?], is_marked: [Bool], rule: Size, hops: Int) -> Size? {
  decreases max(hops, 0)

  if hops > 0
      and next.get(rule) is some(some(following))
      and last_mark(next, is_marked, following, hops - 1) is some(later) {
    return later
  }

  if is_marked.get(rule) == true { rule } else { none }
}

// Returns the last marked redirect of the chain that starts at each one, for the chains that end.
pub fn last_marked(next: [Size?], is_marked: [Bool]) -> List<Size?> {
  require is_marked.size == next.size
  claim result.size == next.size
  claim every rule in 0..next.size {
    every hops: Int {
      if is_last(next, after(next, rule, hops)) {
        result[rule] == last_mark(next, is_marked, rule, hops)
      }
    }
  }

  // Stop each chain at its first mark, and then follow chains that only go from mark to mark.
  stops =
    last_rules(List.filled_by(next.size, rule => if is_marked[rule] { none } else { next[rule] }))
  next_marks = next.map(following => if_marked(stops[try following], is_marked))
  lasts = last_rules(next_marks)
  prove every rule in 0..next.size {
    every hops: Int {
      if is_last(next, after(next, rule, hops)) {
        lasts[rule] is some(last)
          and last_mark(next, is_marked, rule, hops)
            == if is_marked[last] { some(last) } else { none }
      }
    }
  } by {
    marks_lead_to_the_last(next, is_marked, next_marks, lasts, rule, hops)
  }

  lasts.map(last => if_marked(last, is_marked))
}

fn if_marked(rule: Size?, is_marked: [Bool]) -> Size? {
  if is_marked[try rule] { rule } else { none }
}

// The weight of the redirects that a visitor is sent on to, in this many hops.
pub spec fn weight_after(next: [Size?], weights: [Int], rule: Int, hops: Int) -> Int {
  decreases max(hops, 0)

  if hops <= 0 { return 0 }
  last = if next.get(after(next, rule, hops - 1)) is some(some(following)) {
    weights.get(following) else 0
  } else {
    0
  }

  weight_after(next, weights, rule, hops - 1) + last
}

// Returns the total weight of the chain that starts at each redirect, for the chains that end.
pub fn total_weights(next: [Size?], weights: [Int]) -> List<Int> {
  require weights.size == next.size, every following in next { (following else 0) < next.size }
  claim result.size == next.size
  claim every rule in 0..next.size {
    every hops: Int {
      if is_last(next, after(next, rule, hops)) {
        result[rule] == weights[rule] + weight_after(next, weights, rule, hops)
      }
    }
  }

  if weights.all(weight => weight == 0) {
    prove every rule in 0..next.size {
      every hops: Int { weight_after(next, weights, rule, hops) == 0 }
    } by {
      nothing_adds_up_to_nothing(next, weights, rule, hops)
    }

    return copy weights
  }

  var ahead = List.filled_by(next.size, rule => next[rule] else Size(rule)), hops = 1
  var passed = next.map(following => following.map(rule => weights[rule]) else 0)
  while hops < next.size {
    invariant hops >= 1 and ahead.size == next.size and passed.size == next.size
    invariant every rule in 0..next.size {
      ahead[rule] < next.size
        and ahead[rule] == after(next, rule, hops)
        and passed[rule] == weight_after(next, weights, rule, hops)
    }

    prove every rule in 0..next.size {
      ahead[ahead[rule]] == after(next, rule, hops * 2)
        and passed[rule] + passed[ahead[rule]] == weight_after(next, weights, rule, hops * 2)
    } by {
      hops_add_up(next, rule, hops, hops)
      weights_add_up(next, weights, rule, hops, hops)
    }

    passed = List.filled_by(next.size, rule => passed[rule] + passed[ahead[rule]])
    ahead = ahead.map(rule => ahead[rule])
    hops *= 2
  }

  prove every rule in 0..next.size {
    every other: Int {
      if is_last(next, after(next, rule, other)) {
        passed[rule] == weight_after(next, weights, rule, other)
      }
    }
  } by {
    if not is_last(next, after(next, rule, hops)) { a_long_chain_never_ends(next, rule, hops) }
    an_end_adds_no_weight(next, weights, rule, min(hops, other), max(hops, other))
  }

  List.filled_by(next.size, rule => weights[rule] + passed[rule])
}
