// The plain version of typos.stet, which fills in a whole table of distances for every word.

pub fn closest(words: [List<u8>], typed: [u8], limit: Int) -> List<Size> {
  distances = words.map(word => distance_between(word, typed))
  fewest = distances.min()
  var found = List<Size>()
  for at, distance in distances {
    if distance <= limit and distance == fewest { found.push(at) }
  }

  found
}

fn distance_between(a: [u8], b: [u8]) -> Int {
  var cells = List.filled_by(a.size + 1, i => List.filled_by(b.size + 1, j => i + j))
  for i in 1..=a.size {
    for j in 1..=b.size {
      changed = cells[i - 1][j - 1] + Int(a[i - 1] != b[j - 1])
      cells[i][j] = min(changed, min(cells[i - 1][j], cells[i][j - 1]) + 1)
      if i > 1 and j > 1 and a[i - 1] == b[j - 2] and a[i - 2] == b[j - 1] {
        cells[i][j] = min(cells[i][j], cells[i - 2][j - 2] + 1)
      }
    }
  }

  cells[a.size][b.size]
}
