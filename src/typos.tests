import random
import ./plain_typos

fn any_word(edit rng: random.Rng) -> List<u8> {
  List.filled_by(rng.below(8), _ => u8(rng.below(3)))
}

test "the closest words are those that a full table of distances finds" (seed: u64, limit: Limit) {
  var rng = random.new(seed)
  words = List.filled_by(rng.below(60), _ => any_word(edit rng)).sorted()
  for _ in 0..10 {
    typed = any_word(edit rng)
    expect closest(words, typed, limit) == plain_typos.closest(words, typed, limit)
  }
}
