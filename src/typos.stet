// Finds the words that are closest to a mistyped one. A typo adds, drops or changes one byte, or
// swaps two neighbors. In a name's key, a Thai letter or tone mark is one byte too.
//
// Trying typos near the root of a trie is what takes the time. So the words are in two tries, which
// read them from opposite ends, and each only looks for the typos that are far from its root.
import parallel
import ./strings { Table }

pub type Limit = Int where 0 <= it <= 2

pub type Dictionary { words: Table, forward: Trie, backward: Trie }

// A leaf's words are compared one by one, which is quicker than a few more steps through the trie.
pub fn Dictionary.new(take words: Table, max_leaf_size: Size = 32) -> Dictionary {
  (forward, backward) = parallel.both_complete(
    () => Trie(words, max_leaf_size, is_backward: false),
    () => Trie(words, max_leaf_size, is_backward: true),
  )

  Dictionary { words, forward, backward }
}

// Returns the numbers of the words with the fewest typos, if that's no more than `limit`.
pub fn Dictionary.closest(self, typed: [u8], limit: Limit) -> List<u32> {
  if @words.find(typed) is some(word) { return [word] }
  letters = letters_of(typed)
  var found = List<u32>()
  for typos in 1..=limit {
    // Either the last typo begins at `split` or after it, or they all end within a byte of it.
    split = typed.size / 2
    ahead = Search { typed, letters, typos, earliest: 0, earliest_last: split }
    behind = Search { ..ahead, earliest: typed.size - split - 1, earliest_last: 0 }
    @forward.propose(ahead, @forward.nodes[0], 0, typos, edit found)
    @backward.propose(behind, @backward.nodes[0], 0, typos, edit found)
    found.sort()
    found.dedup()
    found.retain(word => is_within(@words.at(word), typed, typos))
    if not found.is_empty() { break }
  }

  found
}

fn is_within(whole_word: [u8], whole_typed: [u8], typos: Int) -> Bool {
  if (whole_word.size - whole_typed.size).abs() > typos { return false }
  if typos == 0 { return whole_word == whole_typed }
  shared = whole_word.common_prefix(whole_typed).size
  (word, typed) = (whole_word[shared..], whole_typed[shared..])
  if word.is_empty() or typed.is_empty() { return true }
  is_swap = word.get(1) == typed[0] and typed.get(1) == word[0]
  is_within(word[1..], typed[1..], typos - 1)
    or is_within(word[1..], typed, typos - 1)
    or is_within(word, typed[1..], typos - 1)
    or is_swap and is_within(word[2..], typed[2..], typos - 1)
}

// Each byte flips one bit, so a typo changes at most two.
fn letters_of(word: [u8]) -> u64 {
  var letters: u64 = 0
  for byte in word {
    letters ^= u64(1) << ((Int(byte) + 19 * Int(byte >> 6)) & 63)
  }

  letters
}

// A node's `start..end` are its children, or for a leaf, its entries.
data Node { label: u16, is_leaf: Bool = true, start: u32, end: u32 }
data Entry { letters: u64, word: u32, label: u16 = 0 }
type Trie { is_backward: Bool, nodes: List<Node>, entries: List<Entry> }

const end_of_word: u16 = 256

inline fn label_at(word: [u8], depth: Size, is_backward: Bool) -> u16 {
  if depth >= word.size { return end_of_word }
  word[if is_backward { word.size - 1 - depth } else { depth }]
}

fn Trie.new(words: Table, max_leaf_size: Size, is_backward: Bool) -> Trie {
  var entries = List.filled_by(words.count(), word => Entry {
    letters: letters_of(words.at(word)),
    word: u32(word),
  })

  var nodes: List<Node> = [Node { label: 0, start: 0, end: u32(entries.size) }]
  var level_start = 0, depth = 0
  while level_start < nodes.size {
    level_end = nodes.size
    for parent in level_start..level_end {
      Node { label, start, end, .. } = nodes[parent]
      if end - start <= max_leaf_size or label == end_of_word { continue }
      edit below = entries[start..end]
      for edit entry in below {
        entry.label = label_at(words.at(entry.word), depth, is_backward)
      }

      below.sort_by_int(entry => entry.label)

      first_child = u32(nodes.size)
      var at = start
      for alike in below.chunks_by(entry => entry.label) {
        nodes.push(Node { label: alike[0].label, start: at, end: at + u32(alike.size) })
        at += u32(alike.size)
      }

      nodes[parent] = Node { label, is_leaf: false, start: first_child, end: u32(nodes.size) }
    }

    level_start = level_end
    depth += 1
  }

  Trie { is_backward, nodes, entries }
}

// No typo is tried before the byte `earliest`, and the last one isn't before `earliest_last`.
data Search { typed: [u8], letters: u64, typos: Int, earliest: Int, earliest_last: Int }

// Adds the words below `top` that may match the typed bytes from `from` on, with the typos that are
// left.
simd fn Trie.propose(
  self,
  search: Search,
  top: Node,
  from: Size,
  left: Int,
  edit found: List<u32>,
) {
  var node = top, at = from
  while not node.is_leaf {
    label = label_at(search.typed, at, @is_backward)
    if left > 0 and at >= search.earliest and (left > 1 or at >= search.earliest_last) {
      @propose(search, node, at + 1, left - 1, edit found)  // A byte was added.
      for child in @nodes[node.start..node.end] {
        @propose(search, child, at, left - 1, edit found)  // One was dropped.
        if child.is_leaf or child.label == label { continue }
        @propose(search, child, at + 1, left - 1, edit found)  // One was changed.
        if child.label == label_at(search.typed, at + 1, @is_backward)
            and @child(child, label) is some(swapped) {
          @propose(search, swapped, at + 2, left - 1, edit found)
        }
      }
    }

    node = @child(node, label) else return
    at += 1
  }

  for entry in @entries[node.start..node.end] {
    if (entry.letters ^ search.letters).count_ones() <= 2 * search.typos { found.push(entry.word) }
  }
}

inline fn Trie.child(self, node: Node, label: u16) -> Node? {
  @nodes[node.start..node.end].first_where(child => child.label == label)
}
