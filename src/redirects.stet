// Reads the redirect table. Each line has an old address, a new one and perhaps a status.
import ./addresses { Address, Target, Url }
import ./links { Resolver }
import ./names
import ./ordinary
import ./pages
import ./respellings { Respelling, Respellings, Source }
import ./strings { Strings, Table }
import ./tags { Mark }

// An ordinary address with no section only needs its key.
pub type Endpoint = ordinary(names.Key) | unusual(Box<Target>)

pub fn Endpoint.target(self) -> Target {
  match self {
    :ordinary(key) => :inside(Address { path: ordinary.spelling(key) })
    :unusual(target) => target
  }
}

// It's empty if the address isn't in the site.
pub fn Endpoint.key(self) -> names.Key {
  match self {
    :ordinary(key) => key
    :unusual(target) => if target is :inside(address) { address.key() } else { [] }
  }
}

// Returns the key of a starred address's folder, with its final slash.
pub fn Endpoint.folder_key(self) -> names.Key {
  @key().strip_suffix("*") else panic("a starred address ends in its star")
}

pub fn Endpoint.section(self) -> List<u8>? {
  if @target() is :inside(address) { address.section } else { none }
}

pub fn Endpoint.has_section(self) -> Bool {
  self is :unusual(target) and target is :inside(address) and address.section is not none
}

// What a line does with an address that it wins.
pub type Action =
  | send  // sends it to the target
  | move  // sends it to the same place in the target's folder, with its query
  | keep  // doesn't redirect it. That's an exception, whose target is its source.

// A folder line has a source whose last name is a *, which stands for all that's in its folder.
// So has the target of one that moves.
pub data Rule {
  line: Int,
  source: Endpoint,
  target: Endpoint,
  action: Action = :send,
  is_folder: Bool = false,
  is_followed: Bool = true,
  spares_target: Bool = false,  // whether it's passed by at just that one of its folder's addresses
} where not (action is :keep and is_followed)

// Such a rule is still checked, since its page or its section may be missing.
pub fn Rule.is_passed_by(self) -> Bool { not @is_followed and @action is not :keep }

pub fn Rule.redirects_one(self) -> Bool { @is_followed and not @is_folder }

fn Rule.agrees_with(self, other: Rule) -> Bool {
  @action == other.action and is_same_place(@target.target(), other.target.target())
}

pub data BadLine { line: Int, problem: Problem }

pub table Problem | message: LogLine {
  malformed       | "expected an old address, a new one and perhaps a 3xx status"
  outside         | "the old address isn't in the site (name its host with --host)"
  has_section     | "the old address has a #section, which a server never sees"
  stray_star      | "a * has to end a folder's address, as in /old/* (write %2A for a * in a name)"
  new_star        | "the new address has a *, but the old one doesn't"
  ambiguous       | "the new address should begin with /, or it could mean two places"
  conflict        | "an earlier line sends this address somewhere else"
}

// The rules that each redirect one address come first. Only those that are passed by may share an
// old address with another, however that's spelled.
pub data Redirects { rules: List<Rule>, respellings: Respellings }

pub fn parse(contents: [u8], hosts: [Text]) -> Redirects {
  text = pages.from_utf16(contents)?.into_bytes() else copy contents
  var lines = List<Line>(), resolver = Resolver(hosts)
  for index, written in text.lines().flat_map(line => line.split('\r').list()) {
    // In tables that were joined, each part may have its own byte order mark.
    line = (written.strip_prefix("\u{feff}") else written).trim()
    if line is [] | ['#', ..] { continue }
    lines.push(parse_line(line, index + 1, hosts, edit resolver) catch problem {
      fail BadLine { line: index + 1, problem }
    })
  }

  respelling = set_aside_respellings(edit lines, hosts)
  if lines.any(line => line.rule.is_passed_by()) { refuse_conflicts(lines, hosts) }
  drop_repeated_respellings(edit lines, hosts)
  Redirects { rules: without_repeats(lines.map(line => line.rule)), respellings: respelling }
}

// A rule, with its two addresses as they're written.
data Line { rule: Rule, from: [u8], to: [u8] }

fn parse_line(text: [u8], line: Int, hosts: [Text], edit resolver: Resolver) -> Line {
  // If tabs separate the fields, a name may have spaces in it.
  separator: u8 = if text.has('\t') { '\t' } else { ' ' }
  fields = text.split(separator).filter(field => not field.trim().is_empty())
  has_status = fields.last() is some(last) and last.trim().parse_digits(10) is some(300..=399)
  if fields.size != 2 + Int(has_status) { fail Problem.malformed }

  (from, to) = (fields[0], fields[1])
  source = resolve(from, hosts, edit resolver)
  if source is :unusual(place) and place is not :inside(_) { fail Problem.outside }
  if source.has_section() { fail Problem.has_section }
  is_folder = has_star(from)
  if to.trim() is ['-'] {
    exception = Rule { line, source, target: source, action: :keep, is_folder, is_followed: false }
    return Line { rule: exception, from, to }
  }

  keeps_place = has_star(to)
  if keeps_place and not is_folder { fail Problem.new_star }
  target = resolve(to, hosts, edit resolver)

  // A server may send the new address as it's written, and a browser then reads it from the old
  // one. If that's relative too, both are plainly meant from the root. A folder line has old
  // addresses at every depth.
  if is_folder and addresses.is_relative(to) { fail Problem.ambiguous }
  if not to.starts_with("/") and not addresses.is_relative(from) {
    as_sent = addresses.resolve(to, source.target(), hosts)
    if not is_same_place(as_sent, target.target()) { fail Problem.ambiguous }
  }

  // All other sites count as one place.
  action: Action = if keeps_place and target.target() is :inside(_) { :move } else { :send }
  Line { rule: Rule { line, source, target, action, is_folder }, from, to }
}

fn has_star(field: [u8]) -> Bool {
  if not field.has('*') { return false }
  if not addresses.is_starred(field) { fail Problem.stray_star }
  true
}

fn resolve(field: [u8], hosts: [Text], edit resolver: Resolver) -> Endpoint {
  resolver.resolve(field, [Mark { kind: :link, start: 0, end: field.size }], "".bytes)
  if resolver.links.first()?.path_end == field.size { return :ordinary(resolver.keys.at(0)) }
  :unusual(Box.of(addresses.resolve(field, :inside(addresses.root()), hosts)))
}

// A rule whose two addresses have one key is a loop if it's followed, so it's only followed if it
// really is one.
fn set_aside_respellings(edit lines: [Line], hosts: [Text]) -> Respellings {
  var found = Map<Size, Respelling>()
  for number, line in lines {
    if respelling_in(line, hosts) is some(respelling) { found[number] = respelling }
  }

  all = Respellings(
    found,
    lines.size,
    number => Source {
      key: lines[number].rule.source.key(),
      is_folder: lines[number].rule.is_folder,
    },
    number => lines[number].rule.action is :keep,
    hosts,
  )
  for number in all.passed_by() {
    edit rule = lines[number].rule
    if rule.is_folder and rule.action is :send {
      rule.spares_target = true
    } else {
      rule.is_followed = false
    }
  }

  all
}

fn respelling_in(line: Line, hosts: [Text]) -> Respelling? {
  rule = line.rule
  gathers = rule.is_folder and rule.action is :send
  if rule.action is :keep or not gathers and rule.source.key() != rule.target.key() { return none }
  :inside(address) = rule.target.target() else return none
  var from = url_of(line.from, hosts)
  folder = if rule.is_folder { copy from.request[..from.request.size - 1] } else { [] }

  // A line that sends a folder to one of its own addresses only respells that one.
  if gathers {
    if not names.key(address.path).starts_with(rule.source.folder_key()) { return none }
    from.request = concat([folder, addresses.below(address.request(), folder)])
  }

  Respelling {
    from,
    to: url_of(line.to, hosts),
    address,
    is_starred: rule.action is :move,
    folder_size: folder.size,
  }
}

// A rule that's set aside only has to agree with those whose old address is spelled as its own is.
fn refuse_conflicts(lines: [Line], hosts: [Text]) {
  var first_lines = Map<(Url, Bool), Size>()
  for number, line in lines {
    first = first_lines.get_or_insert((url_of(line.from, hosts), line.rule.is_folder), number)
    if not lines[first].rule.agrees_with(line.rule) {
      fail BadLine { line: line.rule.line, problem: :conflict }
    }
  }
}

// A line that's passed by only repeats those whose old address is spelled as its own is.
fn drop_repeated_respellings(edit lines: List<Line>, hosts: [Text]) {
  var first_lines = Map<(Url, Bool), Int>()
  lines.retain(line => {
    if not line.rule.is_passed_by() { return true }
    old_address = (url_of(line.from, hosts), line.rule.is_folder)
    first_lines.get_or_insert(old_address, line.rule.line) == line.rule.line
  })
}

fn url_of(field: [u8], hosts: [Text]) -> Url {
  addresses.url_of(field, hosts) else panic("an address that has a key is in the site")
}

// Choosing between two rules for one address could hide a loop, so they have to agree.
fn without_repeats(take rules: List<Rule>) -> List<Rule> {
  set_aside = rules.filter(rule => rule.is_passed_by())
  rules.retain(rule => not rule.is_passed_by())
  var sources = Table(), kept = 0
  for index, first in sources.add_each(Strings.of(rules, source_id)) {
    if first == kept {
      rules.swap(kept, index)
      kept += 1
    } else if not rules[first].agrees_with(rules[index]) {
      fail BadLine { line: rules[index].line, problem: :conflict }
    } else {
      repeat = copy rules[index]
      if oddness(repeat.target) < oddness(rules[first].target) {
        rules[first].target = repeat.target
      }

      if not repeat.spares_target { rules[first].spares_target = false }
    }
  }

  rules.truncate(kept)
  others = rules.filter(rule => not rule.redirects_one())
  rules.retain(rule => rule.redirects_one())
  rules + others + set_aside
}

// The folder /a/* has the same key as the one address /a/%2A.
fn source_id(rule: Rule) -> List<u8> {
  if rule.is_folder { concat(["*", rule.source.key()]) } else { rule.source.key() }
}

fn is_same_place(first: Target, second: Target) -> Bool {
  (:inside(one), :inside(other)) = (first, second) else return first == second
  one.key() == other.key() and names.key(one.section else []) == names.key(other.section else [])
}

// A bare # or an escaped ? doesn't make another place, but may change where a link ends. So the
// plainest of a rule's repeats counts, in whatever order they come.
fn oddness(endpoint: Endpoint) -> (Size, Bool) {
  :inside(address) = endpoint.target() else return (0, false)
  (address.path.count(byte => byte == '?'), address.section is not none)
}
