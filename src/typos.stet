// Finds the words that are closest to a mistyped one. A typo adds, drops or changes one byte, or
// swaps two neighbors. In a name's key, a Thai letter or tone mark is one byte too.
//
// Trying typos near the root of a trie is what takes the time. So the words are in two tries, which
// read them from opposite ends, and each only looks for the typos that are far from its root.
import parallel
import ./strings { Strings, Table }

pub type Limit = Int where 0 <= it <= 2

pub type Dictionary { words: Table, forward: Trie, backward: Trie }

// A leaf's words are compared one by one, which is quicker than a few more steps through the trie.
pub fn Dictionary.new(take words: Table, max_leaf_size: Size = 32) -> Dictionary {
  letters = parallel.filled_by(words.count(), word => letters_of(words.at(word)))
  (forward, backward) = parallel.both_complete(
    () => Trie(words, letters, max_leaf_size, is_backward: false),
    () => Trie(words, letters, max_leaf_size, is_backward: true),
  )

  Dictionary { words, forward, backward }
}

// For each of `typed`, returns the numbers of the words with the fewest typos, if that's no more
// than the limit for its size.
pub fn Dictionary.closest(self, typed: Strings, limit: fn(Size) -> Limit) -> List<List<u32>> {
  exact = @words.find_each(typed, _ => {})
  List.filled_by(exact.size, index => {
    if exact[index] is some(word) { return [word] }
    @closest_misspelled(typed.at(index), limit(typed.at(index).size))
  })
}

fn Dictionary.closest_misspelled(self, typed: [u8], limit: Limit) -> List<u32> {
  letters = letters_of(typed)
  var found = List<u32>()
  for typos in 1..=limit {
    // Either the last typo begins at `split` or after it, or they all end within a byte of it.
    split = typed.size / 2
    ahead = @forward.leaves_near(Search { typed, earliest: 0, earliest_last: split }, typos)
    behind = @backward.leaves_near(
      Search { typed, earliest: typed.size - split - 1, earliest_last: 0 },
      typos,
    )
    @forward.add_likely_words(ahead, letters, typos, edit found)
    @backward.add_likely_words(behind, letters, typos, edit found)
    @words.strings.prefetch(found)
    found.sort()
    found.dedup()
    found.retain(word => is_within(@words.at(word), typed, typos))
    if not found.is_empty() { break }
  }

  found
}

pub fn is_within(whole_word: [u8], whole_typed: [u8], typos: Int) -> Bool {
  if (whole_word.size - whole_typed.size).abs() > typos { return false }
  if typos == 0 { return whole_word == whole_typed }
  shared = whole_word.common_prefix(whole_typed).size
  (word, typed) = (whole_word[shared..], whole_typed[shared..])
  if word.is_empty() or typed.is_empty() { return true }
  is_swap = word.get(1) == typed[0] and typed.get(1) == word[0]
  is_within(word[1..], typed[1..], typos - 1)
    or is_within(word[1..], typed, typos - 1)
    or is_within(word, typed[1..], typos - 1)
    or is_swap and is_within(word[2..], typed[2..], typos - 1)
}

// Each byte flips one bit, so a typo changes at most two.
fn letters_of(word: [u8]) -> u64 {
  var letters: u64 = 0
  for byte in word {
    letters ^= u64(1) << ((Int(byte) + 19 * Int(byte >> 6)) & 63)
  }

  letters
}

// A node's `start..end` are its children, or for a leaf, its places in `words` and `letters`.
data Node { label: u16, is_leaf: Bool = true, start: u32, end: u32 }
type Trie { is_backward: Bool, nodes: List<Node>, words: List<u32>, letters: List<u64> }

const end_of_word: u16 = 256

inline fn label_at(word: [u8], depth: Size, is_backward: Bool) -> u16 {
  if depth >= word.size { return end_of_word }
  word[if is_backward { word.size - 1 - depth } else { depth }]
}

// `label` is the word's byte at the depth that's being sorted.
data Entry { word: u32, label: u16 = 0 }

fn Trie.new(words: Table, letters: [u64], max_leaf_size: Size, is_backward: Bool) -> Trie {
  var entries = List.filled_by(words.count(), word => Entry { word: u32(word) })
  var nodes: List<Node> = [Node { label: 0, start: 0, end: u32(entries.size) }]
  var level_start = 0, depth = 0
  while level_start < nodes.size {
    level_end = nodes.size
    for parent in level_start..level_end {
      Node { label, start, end, .. } = nodes[parent]
      if end - start <= max_leaf_size or label == end_of_word { continue }
      edit below = entries[start..end]
      for edit entry in below {
        entry.label = label_at(words.at(entry.word), depth, is_backward)
      }

      below.sort_by_int(entry => entry.label)

      first_child = u32(nodes.size)
      var at = start
      for alike in below.chunks_by(entry => entry.label) {
        nodes.push(Node { label: alike[0].label, start: at, end: at + u32(alike.size) })
        at += u32(alike.size)
      }

      nodes[parent] = Node { label, is_leaf: false, start: first_child, end: u32(nodes.size) }
    }

    level_start = level_end
    depth += 1
  }

  Trie {
    is_backward,
    nodes,
    words: entries.map(entry => entry.word),
    letters: entries.map(entry => letters[entry.word]),
  }
}

// No typo is tried before the byte `earliest`, and the last one isn't before `earliest_last`.
data Search { typed: [u8], earliest: Int, earliest_last: Int }

fn Trie.leaves_near(self, search: Search, typos: Int) -> List<Node> {
  var leaves = List<Node>()
  @explore(search, @nodes[0], 0, typos, edit leaves)
  for leaf in leaves {
    for place in leaf.start..leaf.end by 8 { @letters.prefetch(place) }
  }

  leaves
}

// Adds the leaves below `top` that the typed bytes from `from` on lead to, with the typos that are
// left.
fn Trie.explore(self, search: Search, top: Node, from: Size, left: Int, edit leaves: List<Node>) {
  var node = top, at = from
  while not node.is_leaf {
    label = label_at(search.typed, at, @is_backward)
    if left > 0 and at >= search.earliest and (left > 1 or at >= search.earliest_last) {
      @explore(search, node, at + 1, left - 1, edit leaves)  // A byte was added.
      for child in @nodes[node.start..node.end] {
        if child.is_leaf {
          if child.label != label { leaves.push(child) }
          continue
        }

        @explore(search, child, at, left - 1, edit leaves)  // One was dropped.
        if child.label == label { continue }
        @explore(search, child, at + 1, left - 1, edit leaves)  // One was changed.
        if child.label == label_at(search.typed, at + 1, @is_backward)
            and @child(child, label) is some(swapped) {
          @explore(search, swapped, at + 2, left - 1, edit leaves)
        }
      }
    }

    node = @child(node, label) else return
    at += 1
  }

  leaves.push(node)
}

simd fn Trie.add_likely_words(
  self,
  leaves: [Node],
  typed_letters: u64,
  typos: Int,
  edit found: List<u32>,
) {
  for leaf in leaves {
    for index, letters in @letters[leaf.start..leaf.end] {
      if (letters ^ typed_letters).count_ones() <= 2 * typos {
        found.push(@words[leaf.start + index])
      }
    }
  }
}

inline fn Trie.child(self, node: Node, label: u16) -> Node? {
  @nodes[node.start..node.end].first_where(child => child.label == label)
}
