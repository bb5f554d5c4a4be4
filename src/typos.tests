import random
import ./plain_typos

fn any_word(edit rng: random.Rng) -> List<u8> {
  List.filled_by(rng.below(8), _ => u8(rng.below(3)))
}

test "the closest words are those that a full table of distances finds" (seed: u64, limit: Limit) {
  var rng = random.new(seed), numbered = Table()
  words = Set.of(List.filled_by(rng.below(60), _ => any_word(edit rng))).keys()
  for word in words { _ = numbered.add(word) }
  dictionaries = [0, 1, 4, 32].map(max_leaf_size => Dictionary(numbered, max_leaf_size))
  for _ in 0..10 {
    typed = any_word(edit rng)
    expected = plain_typos.closest(words, typed, limit).map(word => u32(word))
    for dictionary in dictionaries { expect dictionary.closest(typed, limit) == expected }
  }
}
