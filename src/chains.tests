fn plain_last_rule(next: [Size?], start: Size) -> Size? {
  var seen = Set<Size>(), rule = start
  while next[rule] is some(following) {
    if seen.has(rule) { return none }
    seen.add(rule)
    rule = following
  }

  rule
}

test "every table of up to five redirects ends as it does a hop at a time" {
  for size in 0..=5 {
    for code in 0..(size + 1).pow(size) {
      next = List.filled_by(size, rule => Size.of(code / (size + 1).pow(rule) % (size + 1) - 1))
      expect last_rules(next) == List.filled_by(size, rule => plain_last_rule(next, rule))
    }
  }
}

test "a long chain is a loop only if it's closed" {
  size = each(1023, 1024, 1025, 1026)
  var next = List.filled_by(size, rule => Size.of(rule - 1))
  expect last_rules(next).all(last => last == 0)
  next[0] = size - 1
  expect last_rules(next).all(last => last is none)
}

expect last_marked([1, 2, 3, 4, none], [false, true, false, true, false]) == [3, 3, 3, 3, none]
expect total_weights([1, 2, 3, 4, none, 3], [1, 0, 2, 0, 4, 8]) == [7, 6, 6, 4, 4, 12]
