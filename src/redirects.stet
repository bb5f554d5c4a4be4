// Reads the redirect table. Each line has an old address, a new one and perhaps a status.
import ./addresses { Target, Url }
import ./links { Resolver }
import ./names
import ./pages
import ./respellings { Respelling, Respellings }
import ./rules { Endpoint, Kind, Rule }
import ./strings { Strings, Table }
import ./tags { Mark }

pub data BadLine { line: Int, problem: Problem }

pub table Problem | message: LogLine {
  malformed       | "expected an old address, a new one and perhaps a 3xx status"
  outside         | "the old address isn't in the site (name its host with --host)"
  has_section     | "the old address has a #section, which a server never sees"
  stray_star      | "a * has to end a folder's address, as in /old/* (write %2A for a * in a name)"
  new_star        | "the new address has a *, but the old one doesn't"
  ambiguous       | "the new address should begin with /, or it could mean two places"
  conflict        | "an earlier line sends this address somewhere else"
}

// The rules are in the table's order. Only those that are passed by may share an old address with
// another, however that's spelled.
pub data Redirects { rules: List<Rule>, respellings: Respellings }

pub fn parse(contents: [u8], hosts: [Text]) -> Redirects {
  text = pages.from_utf16(contents)?.into_bytes() else copy contents
  var lines = List<Line>(), resolver = Resolver(hosts)
  for index, written in text.lines().flat_map(line => line.split('\r').list()) {
    // In tables that were joined, each part may have its own byte order mark.
    line = (written.strip_prefix("\u{feff}") else written).trim()
    if line is [] | ['#', ..] { continue }
    lines.push(parse_line(line, index + 1, hosts, edit resolver) catch problem {
      fail BadLine { line: index + 1, problem }
    })
  }

  respelling = set_aside_respellings(edit lines, hosts)
  originals = find_originals(lines, hosts)
  refuse_conflicts(lines, originals, hosts)
  Redirects { rules: merge_repeats(lines, originals), respellings: respelling }
}

// A rule, with its two addresses as they're written.
data Line { rule: Rule, from: [u8], to: [u8] }

fn parse_line(text: [u8], line: Int, hosts: [Text], edit resolver: Resolver) -> Line {
  // If tabs separate the fields, a name may have spaces in it.
  separator: u8 = if text.has('\t') { '\t' } else { ' ' }
  fields = text.split(separator).filter(field => not field.trim().is_empty())
  has_status = fields.last() is some(last) and last.trim().parse_digits(10) is some(300..=399)
  if fields.size != 2 + Int(has_status) { fail Problem.malformed }

  (from, to) = (fields[0], fields[1])
  source = resolve(from, hosts, edit resolver)
  if source is :unusual(place) and place is not :inside(_) { fail Problem.outside }
  if source.has_section() { fail Problem.has_section }
  is_folder = has_star(from)
  if to.trim() is ['-'] {
    kind: Kind = if is_folder { :folder_exception } else { :exception }
    return Line { rule: Rule { line, source, kind }, from, to }
  }

  keeps_place = has_star(to)
  if keeps_place and not is_folder { fail Problem.new_star }
  target = resolve(to, hosts, edit resolver)

  // A server may send the new address as it's written, and a browser then reads it from the old
  // one. If that's relative too, both are plainly meant from the root. A folder line has old
  // addresses at every depth.
  if is_folder and addresses.is_relative(to) { fail Problem.ambiguous }
  if not to.starts_with("/") and not addresses.is_relative(from) {
    as_sent = addresses.resolve(to, source.target(), hosts)
    if not is_same_place(as_sent, target.target()) { fail Problem.ambiguous }
  }

  // All other sites count as one place.
  kind: Kind = if keeps_place and target.target() is :inside(_) {
    :move(target)
  } else if is_folder {
    :gather(target)
  } else {
    :redirect(target)
  }

  Line { rule: Rule { line, source, kind }, from, to }
}

fn has_star(field: [u8]) -> Bool {
  if not field.has('*') { return false }
  if not addresses.is_starred(field) { fail Problem.stray_star }
  true
}

fn resolve(field: [u8], hosts: [Text], edit resolver: Resolver) -> Endpoint {
  resolver.resolve(field, [Mark { kind: :link, start: 0, end: field.size }], "".bytes)
  if resolver.links.first()?.path_end == field.size { return :ordinary(resolver.keys.at(0)) }
  :unusual(Box.of(addresses.resolve(field, :inside(addresses.root()), hosts)))
}

// A rule whose two addresses have one key is a loop if it's followed, so it's only followed if it
// really is one.
fn set_aside_respellings(edit lines: [Line], hosts: [Text]) -> Respellings {
  var found = Map<Size, Respelling>()
  for number, line in lines {
    if respelling_in(line, hosts) is some(respelling) { found[number] = respelling }
  }

  all = Respellings(
    found,
    lines.size,
    number => lines[number].rule.scope(),
    number => lines[number].rule.kind.is_exception(),
    hosts,
  )
  for number in all.passed_by() {
    edit rule = lines[number].rule
    rule.kind = match rule.kind {
      :redirect(to) => :passed_redirect(to)
      :move(to) => :passed_move(to)
      :gather(to) => :gather_others(to)
      else => panic("only a line that's followed can respell")
    }
  }

  all
}

fn respelling_in(line: Line, hosts: [Text]) -> Respelling? {
  Rule { source, kind, .. } = line.rule
  respells = match kind {
    :redirect(to) | :move(to) => to.key() == source.key()
    :gather(to) =>
      to.target() is :inside(address) and names.key(address.path).starts_with(source.folder_key())
    else => false
  }

  if not respells { return none }
  Respelling { from: url_of(line.from, hosts), to: url_of(line.to, hosts), kind }
}

fn url_of(field: [u8], hosts: [Text]) -> Url {
  addresses.url_of(field, hosts) else panic("an address that has a key is in the site")
}

// Returns its old address as a server tells it apart, and whether that's a folder.
fn Line.spelling(self, hosts: [Text]) -> (Url, Bool) {
  (url_of(@from, hosts), @rule.kind.is_folder())
}

// Returns, for each line, the number of the first one for its old address, which may be itself. A
// line that's passed by only repeats another that is, and whose old address is spelled alike.
fn find_originals(lines: [Line], hosts: [Text]) -> List<Size> {
  var scopes = Table()  // On a large table, its batched lookups are much quicker than a Map's.
  scope_numbers = scopes.add_each(Strings.of(lines, line => line.rule.scope()))
  var by_scope: List<Size?> = List.filled(scopes.count(), none)
  var by_spelling = Map<(Url, Bool), Size>()
  List.filled_by(lines.size, number => {
    if lines[number].rule.kind.is_passed_by() {
      return by_spelling.get_or_insert(lines[number].spelling(hosts), number)
    }

    if by_scope[scope_numbers[number]] is some(first) { return first }
    by_scope[scope_numbers[number]] = number
    number
  })
}

// Choosing between two lines for one address could hide a loop, so they have to agree.
fn refuse_conflicts(lines: [Line], originals: [Size], hosts: [Text]) {
  // A line that's passed by has to agree with every kind of line that's spelled alike.
  if lines.any(line => line.rule.kind.is_passed_by()) {
    var by_spelling = Map<(Url, Bool), Size>()
    for number, line in lines {
      refuse_conflict(lines, by_spelling.get_or_insert(line.spelling(hosts), number), number)
    }
  }

  for number, original in originals { refuse_conflict(lines, original, number) }
}

fn refuse_conflict(lines: [Line], earlier: Size, later: Size) {
  if earlier != later and not agree(lines[earlier].rule.kind, lines[later].rule.kind) {
    fail BadLine { line: lines[later].rule.line, problem: :conflict }
  }
}

fn agree(first: Kind, second: Kind) -> Bool {
  (some(one), some(other)) = (first.new_address(), second.new_address()) else return first == second
  (first is :move(_) | :passed_move(_)) == (second is :move(_) | :passed_move(_))
    and is_same_place(one.target(), other.target())
}

fn is_same_place(first: Target, second: Target) -> Bool {
  (:inside(one), :inside(other)) = (first, second) else return first == second
  one.key() == other.key() and names.key(one.section else []) == names.key(other.section else [])
}

// Returns a rule for each line that's its own original.
fn merge_repeats(take lines: List<Line>, originals: [Size]) -> List<Rule> {
  for number, original in originals {
    if original == number { continue }
    lines[original].rule.kind = merged(lines[original].rule.kind, lines[number].rule.kind)
  }

  var kept = List<Rule>()
  kept.reserve(lines.size)
  for number, line in take lines {
    if originals[number] == number { kept.push(line.rule) }
  }

  kept
}

// Returns what a line does together with a `repeat` that agrees with it, whichever of them is
// first.
fn merged(first: Kind, repeat: Kind) -> Kind {
  match (first, repeat) {
    (:redirect(one), :redirect(other)) => :redirect(plainer(one, other))
    (:gather_others(one), :gather_others(other)) => :gather_others(plainer(one, other))
    (:gather(one) | :gather_others(one), :gather(other) | :gather_others(other)) =>
      :gather(plainer(one, other))
    else => first
  }
}

// A bare # or an escaped ? doesn't make another place, but may change where a link ends.
fn plainer(first: Endpoint, second: Endpoint) -> Endpoint {
  if oddness(second) < oddness(first) { second } else { first }
}

fn oddness(endpoint: Endpoint) -> (Size, Bool) {
  :inside(address) = endpoint.target() else return (0, false)
  (address.path.count(byte => byte == '?'), address.section is not none)
}
