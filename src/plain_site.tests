// The plain version of site.stet, for plain_report.
import system
import ./addresses { Address, Target }
import ./chains
import ./file_names
import ./names
import ./plain_redirects { Rule }

// A file has several `saved_as` names if the copy has it under several spellings.
pub data File { address: Address, saved_as: List<Text> }

pub type Site {
  pub readonly files: List<File>,
  pub readonly rules: List<Rule>,
  pub readonly hosts: List<Text>,
  pub readonly index_keys: List<names.Key>,
  file_by_key: Map<names.Key, Size>,
  rule_by_key: Map<names.Key, Size>,
  pub readonly next_rule: List<Size?> = [],
  last_rule: List<Size?> = [],
  section_rule: List<Size?> = [],  // the last rule of each chain that gives a #section
}

type Route = redirect(Size) | file(Size) | nothing

// Where a visitor ends up, after any redirects.
pub type Landing =
  | file(file: Size, section: List<u8>?)
  | missing(Address)
  | redirect_loop
  | outside
  | local_file

// `saved_names` are the files' paths in the copy. A folder is served by the first of `index_names`
// that it has.
pub fn Site.new(
  saved_names: [Text],
  take rules: List<Rule>,
  take hosts: List<Text>,
  index_names: [Text],
) -> Site {
  files = group_spellings(saved_names)
  index_keys = index_names.map(name => names.key(names.unescape(name)))
  file_by_key = index_files(files, index_keys)
  var rule_by_key = Map<names.Key, Size>()
  for number, rule in rules {
    if rule.can_win() { rule_by_key[rule.source.key()] = number }
  }

  unlinked = Site { files, rules, hosts, index_keys, file_by_key, rule_by_key }

  next_rule = unlinked.rules.map(rule => unlinked.first_rule(rule.target))
  has_section = unlinked.rules.map(rule => rule.target is :inside(to) and to.section is not none)
  last_rule = chains.last_rules(next_rule)
  section_rule = chains.last_marked(next_rule, has_section)
  Site { ..unlinked, next_rule, last_rule, section_rule }
}

// A tool that saves a site may escape its files' names, and puts a page's query after a ? in them.
fn address_of(saved_name: Str) -> Address {
  raw = system.raw_name_bytes("/{saved_name}")
  name_start = raw.cut_last('/').0.size
  (name, query) = raw[name_start..].cut('?')
  Address {
    path: names.unescape(raw[..name_start + name.size]),
    query: names.unescape(query else []),
  }
}

fn group_spellings(saved_names: [Text]) -> List<File> {
  var files = Map<names.Key, File>()
  for name in saved_names {
    address = address_of(name)
    files.get_or_insert(address.key(), File { address, saved_as: [] }).saved_as.push(name)
  }

  files.values()
}

fn index_files(files: [File], index_keys: [names.Key]) -> Map<names.Key, Size> {
  var by_key = Map<names.Key, Size>()
  for number, file in files { by_key[file.address.key()] = number }

  // The server may really have a % in a name, which a link then writes as %25.
  for number, file in files {
    for name in file.saved_as {
      if name.has('%') {
        _ = by_key.position_or_insert(names.key(system.raw_name_bytes("/{name}")), number)
      }
    }
  }

  for index_key in index_keys {
    for number, file in files {
      served = file_names.served_at(file.address)
      if names.key(served.name()) != index_key { continue }
      folder = Address { path: served.folder(), query: served.query }
      _ = by_key.position_or_insert(folder.key(), number)
    }
  }

  by_key
}

// An address that matches nothing may be a folder's, without its final slash.
fn Site.route(self, address: Address) -> Route {
  if @exact_route(address, address.path) is some(exact) { return exact }
  if address.path.ends_with("/") { return :nothing }
  folder = Address { path: concat([address.path, "/"]), query: address.query }
  @exact_route(folder, address.path) else Route.nothing
}

// A redirect comes before a file, and a match with the query before one without it.
fn Site.exact_route(self, address: Address, asked: [u8]) -> Route? {
  request = address.key()
  if @winner(address) is some(rule) and not @rules[rule].is_exception { return :redirect(rule) }
  if @file_by_key.get(request) is some(file) { return :file(file) }
  plain = try @file_by_key.get(names.key(address.path))
  paths = [names.key(asked), names.key(address.path), @files[plain].address.key()]
  if paths.any(path => @has_queries(path)) { Route.nothing } else { Route.file(plain) }
}

fn Site.winner(self, address: Address) -> Size? {
  for key in [address.key(), names.key(address.path)] {
    if @rule_by_key.get(key) is some(rule) { return rule }
  }

  none
}

fn Site.has_queries(self, path: [u8]) -> Bool {
  @file_by_key.any((key, _) => key.strip_prefix(path) is some(['?', _, ..]))
}

pub fn Site.first_rule(self, target: Target) -> Size? {
  if target is :inside(address) and @route(address) is :redirect(rule) { rule } else { none }
}

pub fn Site.follow(self, target: Target) -> Landing {
  match target {
    :outside => :outside
    :local_file(_) => :local_file
    :inside(address) => match @route(address) {
      :nothing => :missing(address)
      :file(file) => :file(file, address.section)
      :redirect(rule) => @follow_redirect(rule, address.section)
    }
  }
}

// As in a browser, the link's section is kept unless a redirect gives another.
fn Site.follow_redirect(self, rule: Size, section: List<u8>?) -> Landing {
  last = @last_rule[rule] else return :redirect_loop
  landing = @follow(@rules[last].target)
  :file(file, _) = landing else return landing
  if @section_rule[rule] is some(giver) and @rules[giver].target is :inside(given) {
    return :file(file, given.section)
  }

  :file(file, section)
}
