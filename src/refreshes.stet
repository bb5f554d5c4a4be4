// Finds the instant refreshes that send visitors round and round. As a page is surveyed,
// `loads_a_file` picks out those that could. Once all of the pages are in, `Candidates` says which
// of them lead back to their own pages.
import graph
import ./addresses { Address, Target, Url }
import ./loops { Edges }
import ./names
import ./site { Route, Site }

// An instant refresh, in a page of `file`. `base` and `link` are as that page writes them, and
// `target` is where they point, apart from any section.
pub data Refresh {
  file: u32,
  base: [u8],
  link: [u8],
  target: read Target,
  has_section: Bool,
  route: Route,
}

// One that goes straight to a section of its own page only scrolls.
pub fn Refresh.loads_a_file(self, site: Site) -> Bool {
  if site.landing(@route) is not :file(_, _) { return false }
  is_to_own_section = @route == :file(@file) and @has_section
  not is_to_own_section or @is_always_redirected(site)
}

// Whether a visitor who keeps following it to its own page may be redirected each time, in a way
// that no route shows: to add a slash, or to respell the address.
fn Refresh.is_always_redirected(self, site: Site) -> Bool {
  :inside(address) = @target else return false
  (:file(_), adds_slash) =
    site.first_route(names.key(address.path), address.query_key(), false) else return false
  adds_slash or @is_respelled_forever(site, address)
}

// Starts a visitor at each URL of the page that a line respells. One whom no line redirects follows
// the refresh, unless that's to where they already are.
fn Refresh.is_respelled_forever(self, site: Site, address: Address) -> Bool {
  lines = site.respellings.lines_for(address)
  if lines.is_empty() { return false }
  origins = site.respellings.origins
  starts =
    lines.flat_map(line => origins.map(origin => line.old_address(address).seen_from(origin)))
  var edges = Edges<Url>()
  _ = graph.reachable(starts, url => {
    var next = lines.filter_map(line => line.send(url))
    if next.is_empty() {
      // Keeping to the page's depth leaves only so many URLs to visit.
      asked = url.follow(@base, site.hosts).follow(@link, site.hosts)
      if asked != url and depth(asked.request) == depth(address.request()) { next.push(asked) }
    }

    for to in next { edges.add(url, to) }
    next
  })

  edges.are_on_loops().has(true)
}

fn depth(request: [u8]) -> Size { request.count(byte => byte == '/') }

// The refreshes that load a file, each with the caller's own record of it.
pub type Candidates<Link> { links: List<Link>, edges: Edges<u32>, files: Set<u32> }

pub fn Candidates.new<Link>() -> Candidates<Link> {
  Candidates { links: [], edges: Edges(), files: Set() }
}

// Adds one that's in the file `from`, and lands on the file `to` after any redirects.
pub fn Candidates.add(edit self, from: u32, to: u32, take link: Link) {
  @links.push(link)
  @edges.add(from, to)
  @files.add(from)
}

pub fn Candidates.has_any_in(self, file: u32) -> Bool { @files.has(file) }

// Returns those that lead back to their own pages. A page may have several, and any may be
// followed.
pub fn Candidates.into_loops(take self) -> List<Link> {
  is_on_loop = @edges.are_on_loops()
  var looping = List<Link>()
  for index, link in take @links {
    if is_on_loop[index] { looping.push(link) }
  }

  looping
}
