// Finds where each chain of redirects ends. Redirects are known here only by their numbers:
// `next[rule]` is the redirect that `rule` sends a visitor on to, if there is one.

// Returns the last redirect of the chain that starts at each one, or none if it runs into a loop.
// Each round doubles the hops that have been followed, so a chain may be of any length.
pub fn last_rules(next: [Size?]) -> List<Size?> {
  require every following in next { (following else 0) < next.size }

  var ahead = List.filled_by(next.size, rule => next[rule] else Size(rule)), hops = 1
  while hops < next.size {
    ahead = ahead.map(rule => ahead[rule])
    hops *= 2
  }

  ahead.map(rule => if next[rule] is none { some(rule) } else { none })
}

// Returns the last marked redirect of the chain that starts at each one, for the chains that end.
pub fn last_marked(next: [Size?], is_marked: [Bool]) -> List<Size?> {
  // Stop each chain at its first mark, and then follow chains that only go from mark to mark.
  stops =
    last_rules(List.filled_by(next.size, rule => if is_marked[rule] { none } else { next[rule] }))
  next_marks = next.map(following => if_marked(stops[try following], is_marked))
  last_rules(next_marks).map(last => if_marked(last, is_marked))
}

fn if_marked(rule: Size?, is_marked: [Bool]) -> Size? {
  if is_marked[try rule] { rule } else { none }
}
