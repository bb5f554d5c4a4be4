// Finds the few files or sections whose titles are closest to a wanted one, and whose keys are most
// like its key.
import ./groups { Groups }
import ./names
import ./strings { Strings, Table }
import ./titles { typo_limit }
import ./typos

pub const max_suggestions = 3

// Of the candidates that share a title, no more than this many are compared with a missing address.
const max_compared = 256

// Files or sections, by their numbers. Each is looked up by its title, and ranked by its whole key.
pub type Index { titles: typos.Dictionary, candidates: Groups, crowds: Map<u32, Crowd> }

// `add_title` adds the title of each of these candidates to the list that it's given.
pub fn Index.new(
  numbers: [u32],
  add_title: fn(u32, edit Strings),
  key_of: fn(u32) -> names.Key,
) -> Index {
  var known = Table(), batch = Strings()
  title_numbers = numbers.chunks(64).list().flat_map(chunk => {
    batch.clear()
    for number in chunk { add_title(number, edit batch) }
    known.add_each(batch)
  })

  candidates =
    Groups(known.count(), numbers.size, index => title_numbers[index], index => numbers[index])
  var crowds = Map<u32, Crowd>()
  for number in 0..known.count() {
    sharing = candidates.at(number)
    if sharing.size > max_compared { crowds[u32(number)] = Crowd(sharing, key_of) }
  }

  Index { titles: typos.Dictionary(known), candidates, crowds }
}

pub fn Index.closest_titles(self, wanted: Strings) -> List<List<u32>> {
  @titles.closest(wanted, typo_limit)
}

// Returns the first few candidates that have each of these titles, so that they can be prefetched.
pub fn Index.first_candidates(self, closest: [u32]) -> List<u32> {
  @candidates.first_members(closest, 32)
}

// Returns the few that are nearest to `key`, of the candidates that have a `closest` title.
pub fn Index.best(self, closest: [u32], key: [u8], distance: fn(u32) -> Int) -> List<u32> {
  var best = List<(Int, u32)>()
  for found in closest {
    near = @crowds.get(found)?.near(key)
    for candidate in if near is some(few) { few[..] } else { @candidates.at(found) } {
      ranked = (distance(candidate), candidate)
      if best.size == max_suggestions and best[max_suggestions - 1] < ranked { continue }
      if best.has(ranked) { continue }  // A crowd may give it for both of its ends.
      best.insert(best.partition_point(other => other < ranked), ranked)
      best.truncate(max_suggestions)
    }
  }

  best.map(ranked => ranked.1)
}

// Counts the bytes that are left in both keys after taking off the start and the end that they
// share.
pub fn difference(first: [u8], second: [u8]) -> Int {
  start = first.common_prefix(second).size
  end = first[start..].common_suffix(second[start..]).size
  first.size + second.size - 2 * (start + end)
}

// Too many candidates with one title to compare them all, such as each view.php?id=N of a site.
// They're sorted by their keys, and by their keys reversed.
type Crowd { by_start: List<(names.Key, u32)>, by_end: List<(names.Key, u32)> }

fn Crowd.new(candidates: [u32], key_of: fn(u32) -> names.Key) -> Crowd {
  keyed = candidates.map(candidate => (key_of(candidate), candidate))
  by_end = keyed.map(((key, candidate)) => (key.reversed(), candidate)).sorted()
  Crowd { by_start: keyed.sorted(), by_end }
}

// Returns those whose keys have the most of this one's start, and the most of its end.
fn Crowd.near(self, key: [u8]) -> List<u32> {
  neighbors(@by_start, key) + neighbors(@by_end, key.reversed())
}

fn neighbors(sorted: [(names.Key, u32)], key: [u8]) -> List<u32> {
  at = sorted.partition_point(entry => entry.0 < key)
  sorted[max(at - max_compared / 4, 0)..].first_items(max_compared / 2).map(entry => entry.1)
}
