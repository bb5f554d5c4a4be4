// Resolves all of a page's ordinary links together, straight from their text to their keys. Each
// stage takes every link in turn, so that one link's wait for memory overlaps with the others'.
import ./addresses { Address, Target, before }
import ./names { key_for, parent, unescaped }
import ./ordinary { Decoder }
import ./pages
import ./strings { Strings }
import ./tags { Mark }

part proofs/links

// An ordinary link, whose path ends at `path_end` in the page. Anything after that is its #section.
pub data Link { mark: Size, path_end: Size, folder_size: Size, is_relative: Bool }

pub type Resolver {
  roots: List<Text>,  // the usual ways to write the site's top as a full URL
  decoder: Decoder = Decoder(),
  pub readonly links: List<Link> = [],
  pub readonly keys: Strings = Strings(),  // one for each link
}

// What a section can't have, if it's to be taken as it's written.
const needs_cleaning = ascii_set("&\t\n\r")

pub fn Resolver.new(hosts: [Text]) -> Resolver {
  top = Target.inside(addresses.root())
  urls = hosts.flat_map(host => ["https://{host}/", "http://{host}/", "//{host}/"])
  Resolver {
    roots: urls.filter(url => not url.has('&') and addresses.resolve(url, top, hosts) == top),
  }
}

spec fn may_be_url(link: [u8]) -> Bool { link.starts_with("http") or link.starts_with("//") }

// Whether a link has this key, on any page that's in `folder`.
spec fn has_key(link: [u8], folder: [u8]?, key: [u8]) -> Bool {
  addresses.is_path_link(link)
    and not link.has('&')
    and addresses.query_in(link).size == 0
    and every page: List<u8> {
      if (folder else key_for(parent(page))) == key_for(parent(page)) {
        key == key_for(addresses.joined(page, unescaped(addresses.path_in(link))))
      }
    }
}

// A full URL has the key of what follows one of the `roots`.
spec fn is_resolved(link: [u8], roots: [Text], folder: [u8]?, key: [u8]) -> Bool {
  if not may_be_url(link) { return has_key(link, folder, key) }
  any root in roots {
    link.strip_prefix(root) is some(rest) and key == key_for(['/'] + unescaped(before(rest, '#')))
  }
}

spec fn text_of(page: [u8], marks: [Mark], link: Link) -> [u8] {
  mark = marks.get(link.mark) else return []
  page.slice(mark.start, mark.end) else []
}

// The shortcut gives a link the key that the general code would.
pub proof fn the_shortcut_agrees(link: [u8], page: Address, hosts: [Text], key: [u8]) {
  require has_key(link, key_for(parent(page.path)), key)
  claim if pages.decode_references(link) returns decoded
      and addresses.resolve(decoded, :inside(page), hosts) returns target {
    target is :inside(address) and address.key() == key
  }
}

// `folder` is the key of the folder that the page's relative links start from, without a final
// slash. It's none if that isn't an ordinary one in the site.
pub simd fn Resolver.resolve(edit self, page: [u8], marks: [Mark], folder: [u8]?) {
  claim @links.size == @keys.items.size
  claim every index, link in @links {
    is_resolved(text_of(page, marks, link), @roots, folder, @keys.items[index])
  }

  @links.clear()
  @decoder.clear()
  spec var starts: List<Int> = []
  for number, mark in marks {
    invariant @links.size == starts.size and @decoder.written.size == starts.size
    invariant every index, link in @links {
      is_begun(page, marks, @roots, folder, link, starts[index], @decoder.written[index])
    }

    if mark.kind is not :link or mark.start == mark.end or page[mark.end - 1] <= ' ' { continue }
    (passed, folder_size) = @beginning(page[mark.start..mark.end], folder) else continue
    start = mark.start + passed
    path_end = start + @decoder.add(page[start..], mark.end - start)
    @links.push(Link {
      mark: number,
      path_end,
      folder_size: folder_size else 0,
      is_relative: folder_size is not none,
    })

    spec starts = starts + [passed]
  }

  @decoder.finish()
  @keys.clear()
  spec begun = @links
  for index in 0..@links.size {
    invariant @links.size == begun.size and @keys.items.size <= index
    invariant every later in index..begun.size { @links[later] == begun[later] }

    link = @links[index]
    section = page[link.path_end..marks[link.mark].end]
    if @decoder.encoding(index) is none or not (section.is_empty() or is_clean(section)) {
      continue
    }

    @links[@keys.count()] = link
    key = @decoder.key(index)
    proof a_link_is_resolved(
      page,
      marks,
      @roots,
      folder,
      link,
      starts[index],
      @decoder.written[index],
      key,
    )
    @keys.push_joined((folder else [])[..link.folder_size], key)
  }

  @links.truncate(@keys.count())
}

// Whether the end of a link has nothing that a browser would drop or replace.
pub fn is_clean(section: [u8]) -> Bool {
  claim if result {
    every byte in section { byte is not '&' | '\t' | '\n' | '\r' }
  }

  section.find_in(needs_cleaning) is none and section.last() is not some(0..=' ')
}

// Returns how many of the link's first bytes only say where it starts from. For a relative link, it
// also returns how much of the folder's key names that place.
inline fn Resolver.beginning(self, link: [u8], folder: [u8]?) -> (Size, Size?)? {
  claim if result is some((passed, kept)) { begins(link, @roots, folder, passed, kept else 0) }

  if link[0] == '/' and link.get(1) != '/' { return (1, none) }
  if link.starts_with("http") or link[0] == '/' {
    return ((try @roots.first_where(root => link.starts_with(root))).size, none)
  }

  if link[0] <= ' ' or link[0] == '#' { return none }
  var kept = try folder, passed: Size = if link.starts_with("./") { 2 } else { 0 }
  while link[passed..].starts_with("../") {
    invariant passed <= link.size and kept.is_prefix_of(folder else [])
    invariant climb(kept, link[passed..])
      == climb(folder else [], link.strip_prefix("./") else link)

    kept = kept.cut_last('/').0
    passed += 3
  }

  (passed, kept.size)
}
