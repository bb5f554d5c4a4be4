// Finds the words that are closest to a mistyped one. A typo adds, drops or changes one byte, or
// swaps two neighbors. In a name's key, a Thai letter or tone mark is one byte too.

pub type Limit = Int where 0 <= it <= 2

// A row of the usual table of edit distances, for the first `depth` bytes of a word. It only has
// the columns from depth - 2 to depth + 2, since the others are over any Limit.
type Row = [Int; 5]

const too_far = 3

// Returns the positions of the words with the fewest typos, if that's no more than `limit`. The
// words have to be sorted.
pub fn closest(words: [List<u8>], typed: [u8], limit: Limit) -> List<Size> {
  for typos in 0..=limit {
    found = within(words, typed, typos)
    if not found.is_empty() { return found }
  }

  []
}

// Walks the sorted words as if they were a trie: a word reuses the rows of the prefix that it
// shares with the one before, and a hopeless prefix rules out all the words that begin with it.
fn within(words: [List<u8>], typed: [u8], limit: Limit) -> List<Size> {
  var found = List<Size>(), rows: List<Row> = [[too_far, too_far, 0, 1, 2]], at: Size = 0
  while at < words.size {
    word = words[at]
    if at > 0 { rows.truncate(word.common_prefix(words[at - 1]).size + 1) }
    var is_hopeless = false
    while rows.size <= word.size and not is_hopeless {
      row = next_row(rows, word, typed)
      is_hopeless = row.all(distance => distance > limit)
      rows.push(row)
    }

    if is_hopeless {
      at += count_with_prefix(words[at..], word[..rows.size - 1])
    } else {
      if rows[word.size].get(typed.size - word.size + 2) is some(distance) and distance <= limit {
        found.push(at)
      }

      at += 1
    }
  }

  found
}

fn next_row(rows: [Row], word: [u8], typed: [u8]) -> Row {
  depth = rows.size
  above = rows[depth - 1]
  var row = [too_far; 5]
  for cell in 0..5 {
    column = depth + cell - 2
    if column == 0 { row[cell] = depth }
    if column < 1 or column > typed.size { continue }
    var best = above[cell] + Int(word[depth - 1] != typed[column - 1])
    if cell < 4 { best = min(best, above[cell + 1] + 1) }
    if cell > 0 { best = min(best, row[cell - 1] + 1) }
    is_swap = depth > 1
      and column > 1
      and word[depth - 1] == typed[column - 2]
      and word[depth - 2] == typed[column - 1]
    row[cell] = if is_swap { min(best, rows[depth - 2][cell] + 1) } else { best }
  }

  row
}

// Counts the words at the start that have this prefix. They're usually few, so it looks nearby
// first.
fn count_with_prefix(words: [List<u8>], prefix: [u8]) -> Size {
  var bound = 1
  while bound < words.size and words[bound].starts_with(prefix) { bound *= 2 }
  words.first_items(bound).partition_point(word => word.starts_with(prefix))
}
