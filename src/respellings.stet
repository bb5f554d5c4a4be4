// A site that moved to HTTPS, to a new host or from TIS-620 to UTF-8 redirects each page to another
// spelling of its own address. Those have one key, so such a *respelling* looks like a loop. This
// module tells the spellings apart as a server would, to find the ones that really are.
import graph
import ./addresses { Address, Url }
import ./names

// Both URLs spell the `address`, which stands for all that's in its folder if it `is_starred`.
// For a folder line, the first `folder_size` bytes of the old request are its folder.
pub data Respelling { from: Url, to: Url, address: Address, is_starred: Bool, folder_size: Size }

fn Respelling.is_folder(self) -> Bool { @folder_size > 0 }

// A line's old address. The folder /a/* has the same key as the one address /a/%2A.
pub data Source { key: names.Key, is_folder: Bool }

// What the lines for each old address do. It's none for one that doesn't respell anything.
type Lines = Map<Source, Set<Respelling?>>

// Returns the numbers of the lines whose respellings don't lead back. `found` has the respellings
// among a table's `line_count` lines.
pub fn passed_by(
  found: Map<Size, Respelling>,
  line_count: Size,
  source_of: fn(Size) -> Source,
  hosts: [Text],
) -> List<Size> {
  var lines = Lines()
  if found.any((_, own) => own.is_folder()) {
    for number in 0..line_count {
      lines.get_or_insert(source_of(number), Set()).add(found.get(number))
    }
  }

  var judged = List<Size>(), hops = Hops(hosts)
  for number, own in found {
    around = folder_lines_for(own, lines)
    if own.is_folder() and not around.has(own) { continue }
    judged.push(number)
    hops.add(own.from, own.to, own.is_starred, number)
    if not around.is_empty() { hops.write_out(around, own, number) }
  }

  looping = hops.owners_on_loops()
  judged.filter(number => not looping.has(number))
}

// Returns the folder lines that respell the same address, but not those that another kind of line
// beats there.
fn folder_lines_for(own: Respelling, lines: Lines) -> List<Respelling> {
  if lines.is_empty() { return [] }
  (path, request) = (names.key(own.address.path), own.address.key())
  has_own_line =
    [path, request].any(key => lines.get(Source { key, is_folder: false })?.has(none) == true)
  if has_own_line and not own.is_starred { return [] }

  var found = List<Respelling>()
  for slash in reverse 0..path.size {
    if path[slash] != '/' { continue }
    rivals = lines.get(Source { key: concat([path[..slash], "/*"]), is_folder: true }) else continue
    respelling = rivals
      .filter_map(rival => rival)
      .filter(rival => rival.is_starred or not own.is_starred and rival.address.key() == request)
    found.extend(respelling)
    if respelling.size < rivals.size { break }
  }

  found
}

// The hops between URLs, for a visitor with any scheme and any of the hosts. Where several lines
// match a request, the server might follow any of them.
type Hops {
  origins: List<Url>,
  numbers: Map<(Url, Bool), Bool> = Map(),  // of each URL, with whether it's starred
  edges: List<(Int, Int)> = [],
  owners: List<Size?> = [],  // for each edge, the line that leads back if the edge does
}

fn Hops.new(hosts: [Text]) -> Hops {
  tops = ["/"] + hosts.flat_map(host => ["http://{host}", "https://{host}"])
  Hops { origins: tops.filter_map(top => addresses.url_of(top, hosts)) }
}

fn Hops.add(edit self, from: Url, to: Url, is_starred: Bool, owner: Size?) {
  for origin in @origins {
    asked = from.seen_from(origin)
    sent_to = @numbers.position_or_insert((to.seen_from(asked), is_starred), true)
    @edges.push((@numbers.position_or_insert((asked, is_starred), true), sent_to))
    @owners.push(owner)
  }
}

// Writes the folder lines out for each spelling that they can lead to after the owner's `own` hop.
fn Hops.write_out(edit self, folder_lines: [Respelling], own: Respelling, owner: Size) {
  _ = graph.reachable([own.to.request], request => folder_lines.filter_map(line => {
    rest = try request.strip_prefix(line.from.request[..line.folder_size])
    var to = copy line.to
    if line.is_starred {
      to.request = concat([to.request[..to.request.size - 1], rest])
    }

    @add(
      Url { ..line.from, request: copy request },
      to,
      own.is_starred,
      if line == own { owner } else { none },
    )
    some(to.request)
  }))
}

fn Hops.owners_on_loops(self) -> Set<Size> {
  urls = graph.Graph.from_edges(@numbers.size, @edges) else panic("every URL has a number")
  loops = urls.strongly_connected_components().labels
  var looping = Set<Size>()
  for index, (from, to) in @edges {
    if loops[from] == loops[to] and @owners[index] is some(owner) { looping.add(owner) }
  }

  looping
}
