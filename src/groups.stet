// Sorts numbers into numbered groups, which are kept end to end in one list.

pub type Groups { members: List<u32>, bounds: List<u32> }

// For each index up to `count`, puts `member_at` that index in the group `group_at` it.
pub fn Groups.new(
  group_count: Size,
  count: Size,
  group_at: fn(Size) -> u32,
  member_at: fn(Size) -> u32,
) -> Groups {
  var bounds = List.filled(group_count + 1, u32(0))
  for index in 0..count { bounds[group_at(index)] += 1 }
  for group in 0..group_count { bounds[group + 1] += bounds[group] }

  // Each bound moves back from its group's end to its start.
  var members = List.filled(bounds[group_count], u32(0))
  for index in reverse 0..count {
    group = group_at(index)
    bounds[group] -= 1
    members[bounds[group]] = member_at(index)
  }

  Groups { members, bounds }
}

// Returns a group's members, in the order that they were given.
pub fn Groups.at(self, group: Size) -> [u32] { @members[@bounds[group]..@bounds[group + 1]] }

// Returns up to `limit` members of each of these groups, which are fetched from memory together.
pub fn Groups.first_members(self, groups: [u32], limit: Size) -> List<u32> {
  for group in groups { @members.prefetch(@bounds[group]) }
  var members = List<u32>()
  for group in groups { members.extend(@at(group).first_items(limit)) }
  members
}
