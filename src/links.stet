// Resolves all of a page's ordinary links together, straight from their text to their keys. Each
// stage takes every link in turn, so that one link's wait for memory overlaps with the others'.
import ./addresses { Target }
import ./ordinary { Decoder }
import ./strings { Strings }
import ./tags { Mark }

// An ordinary link, whose path ends at `path_end` in the page. Anything after that is its #section.
pub data Link { mark: Size, path_end: Size, folder_size: Size, is_relative: Bool }

pub type Resolver {
  roots: List<Text>,  // the usual ways to write the site's top as a full URL
  decoder: Decoder = Decoder(),
  pub readonly links: List<Link> = [],
  pub readonly keys: Strings = Strings(),  // one for each link
}

// What a section can't have, if it's to be taken as it's written.
const needs_cleaning = ascii_set("&\t\n\r")

pub fn Resolver.new(hosts: [Text]) -> Resolver {
  top = Target.inside(addresses.root())
  urls = hosts.flat_map(host => ["https://{host}/", "http://{host}/", "//{host}/"])
  Resolver {
    roots: urls.filter(url => not url.has('&') and addresses.resolve(url, top, hosts) == top),
  }
}

// `folder` is the key of the folder that the page's relative links start from, without a final
// slash. It's none if that isn't an ordinary one in the site.
pub simd fn Resolver.resolve(edit self, page: [u8], marks: [Mark], folder: [u8]?) {
  @links.clear()
  @decoder.clear()
  for number, mark in marks {
    if mark.kind is not :link or mark.start == mark.end or page[mark.end - 1] <= ' ' { continue }
    (passed, folder_size) = @beginning(page[mark.start..mark.end], folder) else continue
    start = mark.start + passed
    path_end = start + @decoder.add(page[start..], mark.end - start)
    @links.push(Link {
      mark: number,
      path_end,
      folder_size: folder_size else 0,
      is_relative: folder_size is not none,
    })
  }

  @decoder.finish()
  @keys.clear()
  for index in 0..@links.size {
    link = @links[index]
    section = page[link.path_end..marks[link.mark].end]
    if @decoder.encoding(index) is none or not (section.is_empty() or is_clean(section)) {
      continue
    }

    @links[@keys.count()] = link
    @keys.push_joined((folder else [])[..link.folder_size], @decoder.key(index))
  }

  @links.truncate(@keys.count())
}

// Whether the end of a link has nothing that a browser would drop or replace.
pub fn is_clean(section: [u8]) -> Bool {
  section.find_in(needs_cleaning) is none and section.last() is not some(0..=' ')
}

// Returns how many of the link's first bytes only say where it starts from. For a relative link, it
// also returns how much of the folder's key names that place.
inline fn Resolver.beginning(self, link: [u8], folder: [u8]?) -> (Size, Size?)? {
  if link[0] == '/' and link.get(1) != '/' { return (1, none) }
  if link.starts_with("http") or link[0] == '/' {
    return ((try @roots.first_where(root => link.starts_with(root))).size, none)
  }

  if link[0] <= ' ' or link[0] == '#' { return none }
  var kept = try folder, passed: Size = if link.starts_with("./") { 2 } else { 0 }
  while link[passed..].starts_with("../") {
    kept = kept.cut_last('/').0
    passed += 3
  }

  (passed, kept.size)
}
