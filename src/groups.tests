type Group = u32 where it < 5

test "each group has its members, in order" (chosen: List<(Group, u32)>) {
  groups = Groups(5, chosen.size, index => chosen[index].0, index => chosen[index].1)
  for group in 0..5 {
    expect groups.at(group) == chosen.filter(pair => pair.0 == group).map(pair => pair.1)
  }
}
