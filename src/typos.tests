import random

fn plain_distance(a: [u8], b: [u8]) -> Int {
  var cells = List.filled_by(a.size + 1, i => List.filled_by(b.size + 1, j => i + j))
  for i in 1..=a.size {
    for j in 1..=b.size {
      changed = cells[i - 1][j - 1] + Int(a[i - 1] != b[j - 1])
      cells[i][j] = min(changed, min(cells[i - 1][j], cells[i][j - 1]) + 1)
      if i > 1 and j > 1 and a[i - 1] == b[j - 2] and a[i - 2] == b[j - 1] {
        cells[i][j] = min(cells[i][j], cells[i - 2][j - 2] + 1)
      }
    }
  }

  cells[a.size][b.size]
}

fn any_word(edit rng: random.Rng) -> List<u8> {
  List.filled_by(rng.below(8), _ => u8(rng.below(3)))
}

test "the closest words are those that a full table of distances finds" (seed: u64, limit: Limit) {
  var rng = random.new(seed)
  words = List.filled_by(rng.below(60), _ => any_word(edit rng)).sorted()
  for _ in 0..10 {
    typed = any_word(edit rng)
    distances = words.map(word => plain_distance(word, typed))
    var expected = List<Size>()
    for at, distance in distances {
      if distance <= limit and distance == distances.min() { expected.push(at) }
    }

    expect closest(words, typed, limit) == expected
  }
}
