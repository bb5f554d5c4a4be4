// A site that moved to HTTPS, to a new host or from TIS-620 to UTF-8 redirects each page to another
// spelling of its own address. Those have one key, so such a *respelling* looks like a loop. This
// module tells the spellings apart as a server would, to find the ones that really are.
import graph
import ./addresses { Address, Url }
import ./loops { Edges }
import ./names
import ./rules { Kind, Scope }

// A line that respells, with both of its addresses as a server tells them apart. A gather only
// respells the one address that it sends its folder to.
pub data Respelling { from: Url, to: Url, kind: Kind }
  where kind is :redirect(_) | :move(_) | :gather(_)

// Returns the address that it respells. A move's is starred.
fn Respelling.address(self) -> Address {
  some(:inside(address)) = @kind.new_address()?.target() else panic("it stays in the site")
  address
}

fn folder_of(starred: Url) -> [u8] { starred.request[..starred.request.size - 1] }

// Returns the new address of a request that the line matches, whatever its scheme and host.
fn Respelling.new_address(self, request: [u8]) -> Url? {
  if not @kind.is_folder() {
    return if request == @from.request or request.cut('?').0 == @from.request { @to } else { none }
  }

  rest = try request.strip_prefix(folder_of(@from))
  if @kind is not :move(_) { return @to }
  Url { ..@to, request: concat([folder_of(@to), rest]) }
}

// Returns where it sends this URL, if it matches.
pub fn Respelling.send(self, url: Url) -> Url? {
  if Url { ..@from, request: url.request }.seen_from(url) != url { return none }
  @new_address(url.request)?.seen_from(url)
}

// Returns its old address, which for a folder line is written out for this one.
pub fn Respelling.old_address(self, address: Address) -> Url {
  if not @kind.is_folder() { return @from }
  folder = folder_of(@from)
  Url { ..@from, request: concat([folder, addresses.below(address.request(), folder)]) }
}

// The lines for one old address: the numbers of its respellings, and whether it has another kind.
data Rivals { numbers: List<Size> = [], has_other: Bool = false }

pub type Respellings {
  found: Map<Size, Respelling> = Map(),  // by the numbers of their lines
  lines: Map<Scope, Rivals> = Map(),
  has_folder_lines: Bool = false,
  pub readonly origins: List<Url> = [],  // the root with each scheme and host, and with neither
}

pub fn Respellings.empty() -> Respellings { Respellings {} }

// `found` has the respellings among a table's `line_count` lines. Another redirect only matters
// where it could beat a folder line.
pub fn Respellings.new(
  take found: Map<Size, Respelling>,
  line_count: Size,
  scope_of: fn(Size) -> Scope,
  is_exception: fn(Size) -> Bool,
  hosts: [Text],
) -> Respellings {
  if found.is_empty() { return Respellings.empty() }
  has_folder_lines = found.any((_, own) => own.kind.is_folder())
  var lines = Map<Scope, Rivals>()
  for number in 0..line_count {
    if found.get(number) is some(own) {
      edit rivals = lines.get_or_insert(scope_of(number), Rivals {})
      is_repeat = own.kind.is_folder() and rivals.numbers.any(earlier => found[earlier] == own)
      if not is_repeat { rivals.numbers.push(number) }
    } else if has_folder_lines or is_exception(number) {
      lines.get_or_insert(scope_of(number), Rivals {}).has_other = true
    }
  }

  tops = ["/"] + hosts.flat_map(host => ["http://{host}", "https://{host}"])
  origins = tops.filter_map(top => addresses.url_of(top, hosts))
  Respellings { found, lines, has_folder_lines, origins }
}

// Returns the numbers of the lines whose respellings don't lead back.
pub fn Respellings.passed_by(self) -> List<Size> {
  var judged = List<Size>(), hops = Hops { origins: @origins }
  for number, own in @found {
    (address, is_starred) = (own.address(), own.kind is :move(_))
    around = @folder_lines_for(address, is_starred)
    if own.kind.is_folder() and not around.has(own) { continue }
    judged.push(number)
    hops.add(own.old_address(address), own.to, is_starred, number)
    if not around.is_empty() { hops.write_out(around, own, number) }
  }

  looping = hops.owners_on_loops()
  judged.filter(number => not looping.has(number))
}

// Returns the lines that respell an address, but not those that another kind of line beats there.
pub fn Respellings.lines_for(self, address: Address) -> List<Respelling> {
  var found = List<Respelling>()
  for key in Set.of([address.key(), names.key(address.path)]) {
    rivals = @lines.get(key) else continue
    found.extend(rivals.numbers.map(number => @found[number]))
    if rivals.has_other { break }
  }

  found + @folder_lines_for(address, false)
}

// The same, for just the folder lines.
fn Respellings.folder_lines_for(self, address: Address, is_starred: Bool) -> List<Respelling> {
  if not @has_folder_lines { return [] }
  (path, request) = (names.key(address.path), address.key())
  has_own_line = [path, request].any(key => @lines.get(key)?.has_other == true)
  if has_own_line and not is_starred { return [] }

  var found = List<Respelling>()
  for slash in reverse 0..path.size {
    if path[slash] != '/' { continue }
    rivals = @lines.get(rules.folder_scope(path[..slash + 1])) else continue
    respelling = rivals.numbers
      .map(number => @found[number])
      .filter(
        rival => rival.kind is :move(_) or not is_starred and rival.address().key() == request
      )
    found.extend(respelling)
    if rivals.has_other or respelling.size < rivals.numbers.size { break }
  }

  found
}

// The hops between URLs, for a visitor with any scheme and any of the hosts. Where several lines
// match a request, the server might follow any of them.
type Hops {
  origins: List<Url>,
  edges: Edges<(Url, Bool)> = Edges(),  // Each URL comes with whether it's starred.
  owners: List<Size?> = [],             // for each edge, the line that leads back if the edge does
}

fn Hops.add(edit self, from: Url, to: Url, is_starred: Bool, owner: Size?) {
  for origin in @origins {
    asked = from.seen_from(origin)
    sent_to = to.seen_from(asked)
    @edges.add((asked, is_starred), (sent_to, is_starred))
    @owners.push(owner)
  }
}

// Writes the folder lines out for each spelling that they can lead to after the owner's `own` hop.
fn Hops.write_out(edit self, folder_lines: [Respelling], own: Respelling, owner: Size) {
  _ = graph.reachable([own.to.request], request => folder_lines.filter_map(line => {
    to = try line.new_address(request)
    @add(
      Url { ..line.from, request: copy request },
      to,
      own.kind is :move(_),
      if line == own { owner } else { none },
    )
    some(to.request)
  }))
}

fn Hops.owners_on_loops(self) -> Set<Size> {
  var looping = Set<Size>()
  for index, is_on_loop in @edges.are_on_loops() {
    if is_on_loop and @owners[index] is some(owner) { looping.add(owner) }
  }

  looping
}
