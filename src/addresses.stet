// Works out where a link points, from its text alone.
import ./names

// A place in the site. Its parts have no escapes left, and its path has no "." or ".." in it.
pub data Address { path: List<u8>, query: List<u8> = [], section: List<u8>? = none }
  where path.first() == '/'

pub type Target =
  | inside(Address)
  | outside               // another site, or another scheme, such as mailto:
  | local_file(List<u8>)  // a file on the author's own computer, which no visitor has

const scheme_bytes = ascii_set_where(c => c is 'a'..='z' | 'A'..='Z' | '0'..='9' | '+' | '-' | '.')
const padding = ascii_set_where(c => c <= ' ')
const needs_cleaning = ascii_set("\t\n\r\\")
const after_host = ascii_set("/?#")
const after_path = ascii_set("?#")
const ends_folder = ascii_set("*?#")

pub fn root() -> Address { Address { path: ['/'] } }

// Returns the path and the query, which are what a browser asks the server for.
pub fn Address.request(self) -> List<u8> {
  if @query.is_empty() { @path } else { concat([@path, "?", @query]) }
}

// A query has its own encoding. On a page in TIS-620, a browser only sends the path in UTF-8.
pub fn Address.key(self) -> names.Key {
  claim result
    == names.key_for(@path) + if @query.is_empty() { [] } else { ['?'] + names.key_for(@query) }

  if @query.is_empty() {
    names.key(@path)
  } else {
    concat([names.key(@path), "?", names.key(@query)])
  }
}

pub fn Address.query_key(self) -> names.Key? {
  if @query.is_empty() { none } else { names.key(@query) }
}

// Returns the path up to and including its last slash.
pub fn Address.folder(self) -> [u8] { @path[..@path.cut_last('/').0.size + 1] }

pub fn Address.name(self) -> [u8] { @path[@folder().size..] }

// Returns its folder's address, with the same query.
pub fn Address.without_name(self) -> Address { Address { path: @folder(), query: @query } }

// Returns the part of a path that the * stands for, in a `starred` path that may be spelled
// differently.
pub fn below(path: [u8], starred: [u8]) -> [u8] {
  from path

  var rest = path
  for _ in 0..starred.count(byte => byte == '/') {
    rest = rest.cut('/').1 else panic("the path is in the folder")
  }

  rest
}

// Returns the address as a link that a person can read, with only the escapes that it needs.
pub fn Address.display(self) -> Text {
  var text = display_part(@path).replace("?", "%3F")
  if not @query.is_empty() { text.add("?{display_part(@query)}") }
  if @section is some(section) { text.add("#{display_part(section)}") }
  text
}

fn display_part(part: [u8]) -> Text { names.display(part.replace("%", "%25")).replace("#", "%23") }

pub spec fn before(link: [u8], sign: u8) -> [u8] { link[..link.find_or_end(sign)] }

spec fn after(link: [u8], sign: u8) -> [u8] { link[min(link.find_or_end(sign) + 1, link.size)..] }

pub spec fn path_in(link: [u8]) -> [u8] { before(before(link, '#'), '?') }

pub spec fn query_in(link: [u8]) -> [u8] { after(before(link, '#'), '?') }

// Whether the link has a path, but no scheme or host, and nothing that a browser would drop or
// replace.
pub spec fn is_path_link(link: [u8]) -> Bool {
  path_in(link).size > 0
    and link[0] > ' '
    and link[link.size - 1] > ' '
    and not link.starts_with("//")
    and (every byte in link { byte is not '\t' | '\n' | '\r' })
    and every byte in path_in(link) { byte is not ':' | '\\' }
}

// Where a path that has no escapes left leads, from the page at `base`.
pub spec fn joined(base: [u8], path: [u8]) -> [u8] {
  walk(if path.first() == '/' { [] } else { names.parent(base) }, path)
}

// Follows a path's names, one at a time, from a folder that has no final slash.
pub spec fn walk(folder: [u8], path: [u8]) -> [u8] {
  decreases path.size

  name = before(path, '/')
  is_folder = name.size == 0 or name == ".".bytes or name == "..".bytes
  next = if name == "..".bytes {
    names.parent(folder)
  } else if is_folder {
    folder
  } else {
    folder + ['/'] + name
  }

  if name.size < path.size {
    walk(next, path[name.size + 1..])
  } else if is_folder {
    next + ['/']
  } else {
    next
  }
}

// Where a link leads only depends on what its path and its query spell, and not on how.
pub spec fn Address.is_joined(self, base: Address, link: [u8]) -> Bool {
  @path == joined(base.path, names.unescaped(path_in(link)))
    and @query == names.unescaped(query_in(link))
}

// Resolves a link on the page at `base`. A full URL is inside the site if `hosts` has its host.
pub fn resolve(written: [u8], base: Target, hosts: [Text]) -> Target {
  claim if base is :inside(page) and is_path_link(written) {
    result is :inside(address) and address.is_joined(page, written)
  }

  link = written.trim_chars(padding)
  if link.find_in(needs_cleaning) is none { return resolve_clean(link, base, hosts) }
  resolve_clean(clean(link), base, hosts)
}

// A browser drops a link's tabs and line breaks, and reads a backslash in its path as a slash.
fn clean(link: [u8]) -> List<u8> {
  claim if is_path_link(link) { result == link }

  var out = List<u8>(), is_path = true
  for at, byte in link {
    invariant if is_path_link(link) { out == link[..at] and is_path == (at <= path_in(link).size) }

    if byte is '?' | '#' { is_path = false }
    if byte is '\t' | '\n' | '\r' { continue }
    out.push(if is_path and byte == '\\' { '/' } else { byte })
  }

  out
}

fn resolve_clean(link: [u8], base: Target, hosts: [Text]) -> Target {
  claim if base is :inside(page) and is_path_link(link) {
    result is :inside(address) and address.is_joined(page, link)
  }

  if scheme_of(link) is some(scheme) {
    // A scheme of one letter is a Windows drive.
    if scheme.size == 1 or scheme.equals_no_case_ascii("file") {
      return :local_file(names.unescape(link))
    }

    is_web = scheme.equals_no_case_ascii("http") or scheme.equals_no_case_ascii("https")
    return if is_web { resolve_with_host(link[scheme.size + 1..], hosts) } else { :outside }
  }

  if link.starts_with("//") { return resolve_with_host(link, hosts) }
  match base {
    :inside(page) => :inside(page.join(link))
    :outside => :outside
    :local_file(_) => :local_file(names.unescape(link))
  }
}

inline fn scheme_of(link: [u8]) -> [u8]? {
  scheme = link[..link.skip(0, scheme_bytes)]
  if link.get(scheme.size) == ':' and link[0].is_letter() { scheme } else { none }
}

// Whether it's written with no scheme, no host and no first slash, however that's spelled.
pub fn is_relative(written: [u8]) -> Bool {
  link = clean(written.trim_chars(padding))
  scheme_of(link) is none and not names.unescape(link).starts_with("/")
}

// Whether it begins with a slash or a host and ends in "/*", however the slashes are spelled, and
// has no other *, no query and no section.
pub fn is_starred(written: [u8]) -> Bool {
  link = clean(written.trim_chars(padding))
  if link.find_in(ends_folder) != link.size - 1 or resolve(link, :outside, []) is :local_file(_) {
    return false
  }

  after_scheme = if scheme_of(link) is some(scheme) { link[scheme.size + 1..] } else { link[..] }
  path =
    names.unescape(if after_scheme.starts_with("//") { cut_host(after_scheme).1 } else { link[..] })
  path.starts_with("/") and path.ends_with("/*")
}

fn resolve_with_host(after_scheme: [u8], hosts: [Text]) -> Target {
  (host, rest) = cut_host(after_scheme)
  if not hosts.any(own => host == host_key(own)) { return :outside }
  :inside(root().join(rest))
}

fn cut_host(after_scheme: [u8]) -> (names.Key, [u8]) {
  link = after_scheme.trim_start_chars("/")
  end = link.find_in_or_end(after_host)
  (host_key(link[..end]), link[end..])
}

// Leaves out what doesn't change the site: a user's name, a standard port, a final dot, and the
// name's case and spelling.
fn host_key(authority: [u8]) -> names.Key {
  host = authority.cut_last('@').1 else authority
  name = host.strip_suffix(":80") else host.strip_suffix(":443") else host
  var key = names.unescape(name)
  key.truncate(key.trim_end_chars(".").size)
  if not key.is_ascii() { key = names.key(key) }
  for edit byte in key { byte = byte.lower_ascii() }
  key
}

// What a server can tell apart in an address of the site. A part that isn't written is none.
pub data Url { scheme: List<u8>?, host: names.Key?, request: List<u8> }

// Fills in the parts that it leaves out, as a browser does that's at `current`.
pub fn Url.seen_from(self, current: Url) -> Url {
  Url { scheme: @scheme else current.scheme, host: @host else current.host, request: @request }
}

fn Url.address(self) -> Address {
  (path, query) = @request.cut('?')
  Address { path, query: query else [] }
}

// Returns what a browser asks for, if it follows this link from here. Another site's URL only keeps
// its scheme, which is all that a link back to the site can take from it.
pub fn Url.follow(self, link: [u8], hosts: [Text]) -> Url {
  path_end = link.find_in_or_end(after_path)
  sent = concat([names.as_sent(link[..path_end]), link[path_end..]])
  asked = url_of(sent, hosts, @address()) else Url {
    scheme: scheme_of(clean(link.trim_chars(padding)))?.lower_ascii(),
    host: some([]),
    request: ['/'],
  }

  asked.seen_from(self)
}

// Returns none if the address isn't in the site.
pub fn url_of(written: [u8], hosts: [Text], take base: Address = root()) -> Url? {
  :inside(address) = resolve(written, :inside(base), hosts) else return none
  link = clean(written.trim_chars(padding))
  scheme = scheme_of(link)
  host = if scheme is some(name) {
    some(cut_host(link[name.size + 1..]).0)
  } else if link.starts_with("//") {
    cut_host(link).0
  } else {
    none
  }

  Url { scheme: scheme?.lower_ascii(), host, request: address.request() }
}

// Resolves a link that has no scheme or host.
fn Address.join(self, link: [u8]) -> Address {
  claim if path_in(link).size > 0 { result.is_joined(self, link) }

  (request, fragment) = link.cut('#')
  (written_path, query) = request.cut('?')
  section = fragment.map(name => names.unescape(name))
  if request.is_empty() { return Address { ..self, section } }
  path = if written_path.is_empty() {
    @path
  } else {
    join_path(@path, names.unescape(written_path))
  }

  Address { path, query: names.unescape(query else []), section }
}

fn join_path(base: [u8], path: [u8]) -> List<u8> {
  claim result == joined(base, path)

  var out = List<u8>()
  out.reserve(base.size + path.size + 1)
  if not path.starts_with("/") { out.extend(base.cut_last('/').0) }
  var is_folder = false
  spec var at = 0
  for name in path.split('/') {
    invariant 0 <= at
      and if at <= path.size {
        _rest.remaining() == path[at..].parts('/') and walk(out, path[at..]) == joined(base, path)
      } else {
        _rest.remaining().is_empty()
          and out + (if is_folder { ['/'] } else { [] }) == joined(base, path)
      }

    spec at += name.size + 1
    is_folder = name is [] | ['.'] | ['.', '.']
    if not is_folder {
      out.push('/')
      out.extend(name)
    } else if name is ['.', '.'] and out.find_last('/') is some(slash) {
      out.truncate(slash)
    }
  }

  if is_folder { out.push('/') }
  out
}

// Two links that spell one path and one query make the same request, however they're escaped.
pub proof fn spellings_lead_to_one_address(
  first: [u8],
  second: [u8],
  path: [u8],
  query: [u8],
  page: Address,
  hosts: [Text],
) {
  require is_path_link(first),
    names.is_spelling(path_in(first), path),
    names.is_spelling(query_in(first), query)
  require is_path_link(second),
    names.is_spelling(path_in(second), path),
    names.is_spelling(query_in(second), query)
  claim if resolve(first, :inside(page), hosts) returns one
      and resolve(second, :inside(page), hosts) returns other {
    (one, other) is (:inside(a), :inside(b)) and a.path == b.path and a.query == b.query
  }

  // Each of the four parts unescapes to what it spells.
  names.every_spelling_gives_the_name(path_in(first), path)
}
