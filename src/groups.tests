type Group = u32 where it < 5

test "each group has its members, in order" (chosen: List<Group?>) {
  groups = Groups(5, chosen.size, member => chosen[member].map(group => u32(group)))
  members = List.filled_by(chosen.size, member => u32(member))
  for group in 0..5 {
    expect groups.at(group) == members.filter(member => chosen[member] == Group(group))
  }
}
