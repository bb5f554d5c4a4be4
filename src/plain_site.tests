// The plain version of site.stet, for plain_report.
import graph
import system
import ./addresses { Address, Target, Url }
import ./file_names
import ./names
import ./plain_redirects { Rule }

// A file has several `saved_as` names if the copy has it under several spellings.
pub data File { address: Address, saved_as: List<Text> }

pub type Site {
  pub readonly files: List<File>,
  pub readonly rules: List<Rule>,
  pub readonly hosts: List<Text>,
  pub readonly index_keys: List<names.Key>,
  file_by_key: Map<names.Key, Size>,
}

type Route = redirect(rule: Size, matched: Address) | file(Size) | nothing

// Where a visitor ends up, after any redirects.
pub type Landing =
  | file(file: Size, section: List<u8>?)
  | missing(Address)
  | folder(Address)  // a folder line's * is still there
  | redirect_loop
  | outside
  | local_file

// `saved_names` are the files' paths in the copy. A folder is served by the first of `index_names`
// that it has.
pub fn Site.new(
  saved_names: [Text],
  take rules: List<Rule>,
  take hosts: List<Text>,
  index_names: [Text],
) -> Site {
  files = group_spellings(saved_names)
  index_keys = index_names.map(name => names.key(names.unescape(name)))
  file_by_key = index_files(files, index_keys)
  Site { files, rules, hosts, index_keys, file_by_key }
}

// A tool that saves a site may escape its files' names, and puts a page's query after a ? in them.
fn address_of(
  saved_name: Str,
  is_path_literal: Bool = false,
  is_query_literal: Bool = false,
) -> Address {
  raw = system.raw_name_bytes("/{saved_name}")
  name_start = raw.cut_last('/').0.size
  (name, query) = raw[name_start..].cut('?')
  path = raw[..name_start + name.size]
  Address {
    path: if is_path_literal { copy path } else { names.unescape(path) },
    query: if is_query_literal {
      before_wget(query else [])
    } else {
      names.unescape(query else [])
    },
  }
}

// wget escapes a query's slashes and control characters, and no others.
fn before_wget(query: [u8]) -> List<u8> {
  var out = copy query
  for at in query.find_all_bytes("%") {
    escape = query[at..].first_items(3)
    decoded = names.unescape(escape)
    if decoded is ['/' | 0..=0x1f | 0x7f] { out = out.replace(escape, decoded) }
  }

  out
}

fn literal_addresses(saved_name: Str) -> List<Address> {
  [address_of(saved_name, true, true), address_of(saved_name, false, true)]
}

fn group_spellings(saved_names: [Text]) -> List<File> {
  var files = Map<names.Key, File>()
  for name in saved_names {
    address = address_of(name)
    files.get_or_insert(address.key(), File { address, saved_as: [] }).saved_as.push(name)
  }

  files.values()
}

fn index_files(files: [File], index_keys: [names.Key]) -> Map<names.Key, Size> {
  var by_key = Map<names.Key, Size>()
  for number, file in files { by_key[file.address.key()] = number }

  // The server may really have a % in a name, which a link then writes as %25.
  for number, file in files {
    for name in file.saved_as {
      if name.has('%') {
        _ = by_key.position_or_insert(names.key(system.raw_name_bytes("/{name}")), number)
        for address in literal_addresses(name) {
          _ = by_key.position_or_insert(address.key(), number)
        }
      }
    }
  }

  for is_literal in [false, true] {
    for index_key in index_keys {
      for number, file in files {
        found: List<Address> = if is_literal {
          file.saved_as.flat_map(name => literal_addresses(name))
        } else {
          [file_names.served_at(file.address)]
        }

        for served in found.filter(address => names.key(address.name()) == index_key) {
          folder = Address { path: served.folder(), query: served.query }
          _ = by_key.position_or_insert(folder.key(), number)
        }
      }
    }
  }

  by_key
}

// An address that matches nothing may be a folder's, without its final slash.
fn Site.route(self, address: Address, is_starred: Bool) -> Route {
  if is_starred {
    return if @winner(address, true) is some(rule) { :redirect(rule, address) } else { :nothing }
  }

  if @exact_route(address, address.path) is some(exact) { return exact }
  if address.path.ends_with("/") { return :nothing }
  folder = Address { path: concat([address.path, "/"]), query: address.query }
  second = @exact_route(folder, address.path) else Route.nothing
  is_excepted = @best_line(address, false) is some(line) and @rules[line].is_exception
  if is_excepted and second is :redirect(_, _) { :nothing } else { second }
}

// A redirect comes before a file, and a match with the query before one without it.
fn Site.exact_route(self, address: Address, asked: [u8]) -> Route? {
  request = address.key()
  if @winner(address, false) is some(rule) { return :redirect(rule, address) }
  as_saved = Address { ..address, query: before_wget(address.query) }.key()
  if (@file_by_key.get(request) else @file_by_key.get(as_saved)) is some(file) {
    return :file(file)
  }

  plain = try @file_by_key.get(names.key(address.path))
  paths = [names.key(asked), names.key(address.path), @files[plain].address.key()]
  if paths.any(path => @has_queries(path)) { Route.nothing } else { Route.file(plain) }
}

fn Site.winner(self, address: Address, is_starred: Bool) -> Size? {
  best = try @best_line(address, is_starred)
  if @rules[best].is_exception { none } else { best }
}

fn Site.best_line(self, address: Address, is_starred: Bool) -> Size? {
  var ranked = List<((Bool, Size), Size)>()
  for number, rule in @rules {
    rank = rule.rank(address, is_starred) else continue
    is_spared = rule.spares_target and rule.respells(address, is_starred)
    if rule.can_win() and not is_spared { ranked.push((rank, number)) }
  }

  (try ranked.max()).1
}

fn Site.has_queries(self, path: [u8]) -> Bool {
  @file_by_key.any((key, _) => key.strip_prefix(path) is some(['?', _, ..]))
}

pub fn Site.first_rule(self, target: Target, is_starred: Bool = false) -> Size? {
  if target is :inside(address) and @route(address, is_starred) is :redirect(rule, _) {
    rule
  } else {
    none
  }
}

// `from` is the old address of the line, as it would be written out.
pub data Hop { from: (names.Key, Bool), to: Target }
pub data Trail { hops: List<Hop>, landing: Landing }

pub fn Site.follow(self, target: Target) -> Landing { @trail(target, false).landing }

// As in a browser, the link's section is kept unless a redirect gives another.
pub fn Site.trail(self, start: Target, starts_starred: Bool) -> Trail {
  var hops = List<Hop>(), target = copy start, is_starred = starts_starred, folder_hops = 0
  var section: List<u8>? = none
  while folder_hops <= 20 and hops.size - folder_hops <= @rules.size {
    :inside(address) = target
      else return Trail { hops, landing: if target is :outside { :outside } else { :local_file } }

    section = address.section else section
    match @route(address, is_starred) {
      :nothing => return Trail {
        hops,
        landing: if is_starred { :folder(address) } else { :missing(address) },
      }
      :file(file) => return Trail { hops, landing: :file(file, section) }
      :redirect(number, matched) => {
        rule = @rules[number]
        target = rule.new_address(matched)
        hops.push(Hop {
          from: (if rule.is_folder { matched.key() } else { rule.source.key() }, is_starred),
          to: target,
        })

        folder_hops += Int(rule.is_folder)
        is_starred = is_starred and rule.moves
      }
    }
  }

  Trail { hops, landing: :redirect_loop }
}

// Whether a visitor who keeps following the `written` base and link, to the page at this address,
// may be redirected each time, to add a slash or to respell it.
pub fn Site.always_redirects(self, address: Address, written: [List<u8>]) -> Bool {
  if @route(address, false) is not :file(_) { return false }
  if @exact_route(address, address.path) is none { return true }

  beater = @best_line(address, false)
    .map(line => @rules[line].rank(address, false) else panic("it matches"))
  lines = @rules.filter(rule => {
    rule.rank(address, false) is some(rank)
      and rank >= (beater else rank)
      and rule.respells(address, false)
  })

  tops = ["/"] + @hosts.flat_map(host => ["http://{host}/", "https://{host}/"])
  lines.any(line => tops.any(top => {
    (some(from), some(origin)) =
      (line.from, addresses.url_of(top, @hosts)) else panic("they're inside")
    folder = from.request.cut_last('*').0
    request = if line.is_folder {
      folder + addresses.below(address.request(), folder)
    } else {
      from.request
    }

    start = Url { ..from, request }.seen_from(origin)
    graph.reachable([start], url => @next_urls(lines, written, url)).any(url => {
      graph
        .reachable(@next_urls(lines, written, url), later => @next_urls(lines, written, later))
        .has(url)
    })
  }))
}

fn Site.next_urls(self, lines: [Rule], written: [List<u8>], url: Url) -> List<Url> {
  bare = Url { ..url, request: url.request.cut('?').0 }
  sent_to = lines.filter_map(line => line.send(url) else line.send(bare))
  if not sent_to.is_empty() { return sent_to }
  var next = copy url
  for link in written { next = next.follow(link, @hosts) }
  if next == url { [] } else { [next] }
}

pub fn Site.keys_of(self, saved_as: Text) -> List<names.Key> {
  @file_by_key.keys().filter(key => @files[@file_by_key[key]].saved_as.has(saved_as))
}

pub fn Site.holds_anything(self, starred: Address) -> Bool {
  redirected = @rules.filter(rule => rule.is_followed).map(rule => rule.source.key())
  (@file_by_key.keys() + redirected).any(key => key.starts_with(names.key(starred.folder())))
}
