// A site that moved to HTTPS, to a new host or from TIS-620 to UTF-8 redirects each page to another
// spelling of its own address. Those have one key, so such a *respelling* looks like a loop. This
// module tells the spellings apart as a server would, to find the ones that really are.
import graph
import ./addresses { Address, Url }
import ./names

// Both URLs spell the `address`, which stands for all that's in its folder if it `is_starred`.
// A folder line's `folder` is as its old address spells it.
pub data Respelling { from: Url, to: Url, address: Address, is_starred: Bool, folder: List<u8> }

// A line's old address. The folder /a/* has the same key as the one address /a/%2A.
pub data Source { key: names.Key, is_folder: Bool }

// What the lines for each old address do. It's none for one that doesn't respell anything.
type Lines = Map<Source, Set<Respelling?>>

// Returns the numbers of the lines whose respellings don't lead back. `found` has the respellings
// among a table's `line_count` lines.
pub fn passed_by(
  found: Map<Size, Respelling>,
  line_count: Size,
  source_of: fn(Size) -> Source,
  hosts: [Text],
) -> List<Size> {
  var lines = Lines()
  if found.any((number, _) => source_of(number).is_folder) {
    for number in 0..line_count {
      lines.get_or_insert(source_of(number), Set()).add(found.get(number))
    }
  }

  // Each hop has an owner if it's made by the line that's being judged.
  var judged = List<Size>(), hops = List<Respelling>(), owners = List<Size?>()
  for number, own in found {
    around = folder_lines_for(own, lines)
    if source_of(number).is_folder and not around.has(own) { continue }
    judged.push(number)
    hops.push(own)
    owners.push(number)
    for (line, hop) in write_out(around, own) {
      hops.push(hop)
      owners.push(if line == own { number } else { none })
    }
  }

  var looping = Set<Size>()
  for index, is_in_loop in are_in_loops(hops, hosts) {
    if is_in_loop and owners[index] is some(number) { looping.add(number) }
  }

  judged.filter(number => not looping.has(number))
}

// Returns the folder lines that respell the same address, but not those that another kind of line
// beats there.
fn folder_lines_for(own: Respelling, lines: Lines) -> List<Respelling> {
  if lines.is_empty() { return [] }
  (path, request) = (names.key(own.address.path), own.address.key())
  has_own_line =
    [path, request].any(key => lines.get(Source { key, is_folder: false })?.has(none) == true)
  if has_own_line and not own.is_starred { return [] }

  var found = List<Respelling>()
  for slash in reverse 0..path.size {
    if path[slash] != '/' { continue }
    rivals = lines.get(Source { key: concat([path[..slash], "/*"]), is_folder: true }) else continue
    respelling = rivals
      .filter_map(rival => rival)
      .filter(rival => rival.is_starred or not own.is_starred and rival.address.key() == request)
    found.extend(respelling)
    if respelling.size < rivals.size { break }
  }

  found
}

// Writes the folder lines out for each spelling that they can lead to, after the `first`. Each hop
// comes after its line.
fn write_out(folder_lines: [Respelling], first: Respelling) -> List<(Respelling, Respelling)> {
  var written = List<(Respelling, Respelling)>()
  if folder_lines.is_empty() { return written }
  _ = graph.reachable([first.to.request], request => folder_lines.filter_map(line => {
    rest = try request.strip_prefix(line.folder)
    var to = copy line.to
    if line.is_starred {
      to.request = concat([to.request[..to.request.size - 1], rest])
    }

    written.push((line, Respelling { ..first, from: Url { ..line.from, request }, to }))
    some(to.request)
  }))

  written
}

// Returns whether each is part of a loop, for a visitor with any scheme and any of the hosts.
// Where several lines match a request, the server might follow any of them.
fn are_in_loops(respellings: [Respelling], hosts: [Text]) -> List<Bool> {
  tops = ["/"] + hosts.flat_map(host => ["http://{host}", "https://{host}"])
  origins = tops.filter_map(top => addresses.url_of(top, hosts))
  var numbers = Map<(Url, Bool), Bool>()
  hops = respellings.map(respelling => origins.map(origin => {
    asked = (respelling.from.seen_from(origin), respelling.is_starred)
    sent_to = (respelling.to.seen_from(asked.0), respelling.is_starred)
    (numbers.position_or_insert(asked, true), numbers.position_or_insert(sent_to, true))
  }))

  urls = graph.Graph.from_edges(numbers.size, hops.flatten()) else panic("every URL has a number")
  loops = urls.strongly_connected_components().labels
  hops.map(own => own.any(((from, to)) => loops[from] == loops[to]))
}
