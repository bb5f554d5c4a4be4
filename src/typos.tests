import random
import ./plain_typos

fn any_word(edit rng: random.Rng) -> List<u8> {
  List.filled_by(rng.below(8), _ => u8(rng.below(3)))
}

test "the closest words are those that a full table of distances finds" (seed: u64, limit: Limit) {
  var rng = random.new(seed), numbered = Table()
  words = Set.of(List.filled_by(rng.below(60), _ => any_word(edit rng))).keys()
  for word in words { _ = numbered.add(word) }
  dictionaries = [0, 1, 4, 32].map(max_leaf_size => Dictionary(numbered, max_leaf_size))
  var typed = Strings()
  expected = List.filled_by(10, index => {
    typed.push(any_word(edit rng))
    plain_typos.closest(words, typed.at(index), limit).map(word => u32(word))
  })

  for dictionary in dictionaries { expect dictionary.closest(typed, _ => limit) == expected }
}
