// Finds where each chain of redirects ends. Redirects are known here only by their numbers:
// `next[rule]` is the redirect that `rule` sends a visitor on to, if there is one.

// The redirect that a visitor has got to after this many hops, or the last one if there are fewer.
spec fn after(next: [Size?], rule: Int, hops: Int) -> Int {
  decreases max(hops, 0)

  if hops <= 0 { return rule }
  before = after(next, rule, hops - 1)
  if 0 <= before < next.size and next[before] is some(following) { following } else { before }
}

spec fn is_last(next: [Size?], rule: Int) -> Bool { 0 <= rule < next.size and next[rule] is none }

proof fn hops_add_up(next: [Size?], rule: Int, first: Int, second: Int) {
  require first >= 0, second >= 0
  claim after(next, after(next, rule, first), second) == after(next, rule, first + second)
}

proof fn an_end_is_final(next: [Size?], rule: Int, sooner: Int, later: Int) {
  require 0 <= sooner <= later
  claim if is_last(next, after(next, rule, sooner)) {
    after(next, rule, later) == after(next, rule, sooner)
  }
}

// Returns the last redirect of the chain that starts at each one, or none if it runs into a loop.
// Each round doubles the hops that have been followed, so a chain may be of any length.
pub fn last_rules(next: [Size?]) -> List<Size?> {
  require every following in next { (following else 0) < next.size }
  claim result.size == next.size

  // A visitor really gets to each end that's returned, so a loop is never missed.
  claim every rule in 0..next.size {
    if result[rule] is some(last) {
      is_last(next, last) and any hops: Int { after(next, rule, hops) == last }
    }
  }

  // A chain is only called a loop if it's still going after as many hops as there are redirects.
  claim every rule in 0..next.size {
    if result[rule] is none { not is_last(next, after(next, rule, next.size)) }
  }

  var ahead = List.filled_by(next.size, rule => next[rule] else Size(rule)), hops = 1
  while hops < next.size {
    invariant hops >= 1 and ahead.size == next.size
    invariant every rule in 0..next.size {
      ahead[rule] < next.size and ahead[rule] == after(next, rule, hops)
    }

    prove every rule in 0..next.size { ahead[ahead[rule]] == after(next, rule, hops * 2) } by {
      hops_add_up(next, rule, hops, hops)
    }

    ahead = ahead.map(rule => ahead[rule])
    hops *= 2
  }

  prove every rule in 0..next.size {
    if is_last(next, after(next, rule, next.size)) { is_last(next, ahead[rule]) }
  } by {
    an_end_is_final(next, rule, next.size, hops)
  }

  ahead.map(rule => if next[rule] is none { some(rule) } else { none })
}

// Returns the last marked redirect of the chain that starts at each one, for the chains that end.
pub fn last_marked(next: [Size?], is_marked: [Bool]) -> List<Size?> {
  // Stop each chain at its first mark, and then follow chains that only go from mark to mark.
  stops =
    last_rules(List.filled_by(next.size, rule => if is_marked[rule] { none } else { next[rule] }))
  next_marks = next.map(following => if_marked(stops[try following], is_marked))
  last_rules(next_marks).map(last => if_marked(last, is_marked))
}

fn if_marked(rule: Size?, is_marked: [Bool]) -> Size? {
  if is_marked[try rule] { rule } else { none }
}
