test "a table numbers its strings as a Map does" (added: List<(u8, List<Bool>)>) {
  var numbered = Table(), model = Map<List<u8>, Bool>()
  for (zeros, ending) in added + added {
    string = List.filled(zeros % 40, u8(0)) + ending.map(bit => u8(Int(bit)))
    expect numbered.find(string).map(number => Int(number)) == model.position(string)
    expect numbered.add(string) == model.position_or_insert(string, true)
  }

  expect List.filled_by(numbered.count(), number => copy numbered.at(number)) == model.keys()
}

test "strings whose hashes are the same are told apart" {
  // A word that equals the first constant in `mix` cancels the one after it.
  alike =
    List.filled_by(50, n => concat([u64(0x9e37_79b9_7f4a_7c15).le_bytes(), u64(n).le_bytes()]))
  expect hash(alike[0]) == hash(alike[1])
  var numbered = Table()
  for number, string in alike { expect numbered.add(string) == number }
  for number, string in alike { expect numbered.find(string) == u32(number) }
  all = Strings.of(alike, string => string)
  expect numbered.find_each(all, _ => {}) == numbered.add_each(all).map(number => some(number))
  expect numbered.count() == alike.size
}
