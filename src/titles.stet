// Says how suggestions compare names. A key is first *folded*, so that its case and its zero-width
// spaces don't count. A section's *title* is then its whole name, and a file's is its name without
// its folder or extension. Two titles are close if they're within `typo_limit` typos.
import ./names
import ./pages
import ./typos

pub fn folded(key: [u8]) -> names.Key {
  var visible = names.without_zero_width(key)
  for edit byte in visible { byte = byte.lower_ascii() }
  visible
}

// A short name is a typo or two away from too many others.
pub fn typo_limit(size: Size) -> typos.Limit { min(size / 3, 2) }

// The names of the site's index pages. They're compared in any case, but otherwise as they're
// given.
pub type IndexNames { all: List<IndexName> }

data IndexName { key: names.Key, lowered: names.Key, stem: names.Key }

pub fn IndexNames.new(keys: [names.Key]) -> IndexNames {
  all = keys.map(key => {
    lowered = key.lower_ascii()
    IndexName { key, stem: pages.stem(lowered), lowered }
  })

  IndexNames { all }
}

pub fn IndexNames.has(self, folded_name: [u8]) -> Bool {
  @all.any(name => name.lowered == folded_name)
}

// Returns the title of a file. An index page goes by its folder's name.
pub fn IndexNames.title(self, folded_path: [u8]) -> [u8] {
  from folded_path

  (folder, some(name)) = folded_path.cut_last('/') else panic("a path begins with a slash")
  if name.is_empty() or @has(name) { return folder.trim_end_chars("/").cut_last('/').1 else [] }
  pages.stem(name)
}

// Returns the paths that a name in this folder could be one typo away from, extensions aside, if
// it's meant for an index page. They keep the folder's case, since they're to be asked for.
pub fn IndexNames.paths_near(self, folder: [u8], folded_name: [u8]) -> List<names.Key> {
  if @has(folded_name) { return [] }
  stem = pages.stem(folded_name)
  limit = min(typo_limit(stem.size), 1)
  var paths = List<names.Key>()
  for name in @all {
    if typos.is_within(name.stem, stem, limit) {
      paths.push(names.without_zero_width(folder) + name.key)
    }
  }

  paths
}
