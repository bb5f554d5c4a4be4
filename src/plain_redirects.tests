// The plain version of redirects.stet, for plain_report.
import graph
import ./addresses { Address, Target, Url }
import ./names
import ./pages
import ./redirects { BadLine, Problem }

// A rule that isn't followed is still checked, since its page or its section may be missing.
pub data Rule {
  line: Int,
  source: Address,
  target: Target,
  from: Url?,
  to: Url?,
  is_followed: Bool = true,
  is_exception: Bool = false,
  is_folder: Bool,
  moves: Bool = false,
  spares_target: Bool = false,
}

pub fn Rule.can_win(self) -> Bool { @is_followed or @is_exception }

// No two of the rules that are followed have the same old address, however that's spelled.
pub fn parse(contents: [u8], hosts: [Text]) -> List<Rule> {
  text = pages.from_utf16(contents)?.into_bytes()
    else copy (contents.strip_prefix("\u{feff}") else contents)
  var rules = List<Rule>()
  for index, line in text.lines() {
    if line.trim() is [] | ['#', ..] { continue }
    rules.push(parse_rule(line.trim(), index + 1, hosts) catch problem {
      fail BadLine { line: index + 1, problem }
    })
  }

  set_aside_respellings(edit rules, hosts)
  for later, rule in rules {
    is_refused = rules.any(other => not other.can_win()) and rules[..later].any(earlier => {
      earlier.from == rule.from
        and earlier.is_folder == rule.is_folder
        and not do_the_same(earlier, rule)
    })

    if is_refused { fail BadLine { line: rule.line, problem: :conflict } }
  }

  without_repeats(rules)
}

fn parse_rule(text: [u8], line: Int, hosts: [Text]) -> Rule {
  // If tabs separate the fields, a name may have spaces in it.
  separator: u8 = if text.has('\t') { '\t' } else { ' ' }
  fields = text.split(separator).filter(field => not field.trim().is_empty())
  has_status = fields.last() is some(last) and last.trim().parse_digits(10) is some(300..=399)
  if fields.size != 2 + Int(has_status) { fail Problem.malformed }

  root = Target.inside(addresses.root())
  :inside(source) = addresses.resolve(fields[0], root, hosts) else fail Problem.outside
  if source.section is not none { fail Problem.has_section }
  is_folder = has_star(fields[0])
  from = addresses.url_of(fields[0], hosts)
  if fields[1].trim() == "-".bytes {
    return Rule {
      line,
      source,
      target: :outside,
      from,
      to: none,
      is_followed: false,
      is_exception: true,
      is_folder,
    }
  }

  if has_star(fields[1]) and not is_folder { fail Problem.new_star }
  if is_folder and addresses.is_relative(fields[1]) { fail Problem.ambiguous }
  target = addresses.resolve(fields[1], root, hosts)
  as_sent = addresses.resolve(fields[1], :inside(source), hosts)
  if not addresses.is_relative(fields[0]) and not is_same_place(as_sent, target) {
    fail Problem.ambiguous
  }

  moves = fields[1].has('*') and target is :inside(_)
  Rule { line, source, target, from, to: addresses.url_of(fields[1], hosts), is_folder, moves }
}

fn has_star(field: [u8]) -> Bool {
  if field.has('*') and not addresses.is_starred(field) { fail Problem.stray_star }
  field.has('*')
}

// Returns none unless the rule matches the address. Of those that do, the highest wins.
pub fn Rule.rank(self, asked: Address, is_starred: Bool) -> (Bool, Size)? {
  path = names.key(asked.path)
  matches = if @is_folder {
    path.starts_with(names.key(@source.folder()))
  } else {
    not is_starred and [asked.key(), path].has(@source.key())
  }

  if matches { (not @is_folder, @source.key().size) } else { none }
}

pub fn Rule.new_address(self, asked: Address) -> Target {
  (true, :inside(to)) = (@moves, @target) else return @target
  below = asked.path.split('/').map(name => concat(["/", name]))
  depth = @source.path.count(byte => byte == '/')
  :inside(Address {
    path: concat([to.path.cut_last('/').0, below[depth..].flatten()]),
    query: asked.query,
  })
}

pub fn Rule.respells(self, asked: Address, is_starred: Bool) -> Bool {
  if not @is_folder { return @target is :inside(to) and to.key() == @source.key() }
  (@moves or not is_starred) and @new_address(asked) is :inside(to) and to.key() == asked.key()
}

// Where a server that tells spellings apart would send this URL.
pub fn Rule.send(self, url: Url) -> Url? {
  (from, to) = (seen_from(@from, url), seen_from(@to, url))
  if not @is_folder {
    return if from == url { to } else { none }
  }

  rest = try url.request.strip_prefix(from.request.cut_last('*').0)
  if (from.scheme, from.host) != (url.scheme, url.host) { return none }
  if @moves {
    Url { ..to, request: concat([to.request.cut_last('*').0, rest]) }
  } else {
    to
  }
}

// A rule from an address to another spelling of it is only followed if such rules lead back.
fn set_aside_respellings(edit rules: [Rule], hosts: [Text]) {
  all = copy rules
  tops = ["/"] + hosts.flat_map(host => ["http://{host}/", "https://{host}/"])
  for edit rule in rules {
    :inside(address) = rule.target else continue
    is_starred = rule.moves
    if rule.rank(address, is_starred) is none or not rule.respells(address, is_starred) { continue }
    ranked = all.filter_map(other => (try other.rank(address, is_starred), copy other))
    unbeaten = ranked
      .filter(
        ((rank, other)) => other.respells(address, is_starred)
          and ranked.all(rival => rival.0 <= rank or rival.1.respells(address, is_starred))
      )
      .map(pair => pair.1)
    if rule.is_folder and not unbeaten.has(rule) { continue }
    respellings = unbeaten + all.filter(
      other => not other.is_folder and not is_starred and other.respells(address, false)
    )
    leads_back = tops.any(top => {
      start = seen_from(rule.to, seen_from(rule.from, addresses.url_of(top, hosts)))
      reached = graph.reachable([start], url => respellings.filter_map(next => next.send(url)))
      reached.any(url => rule.send(url) == start)
    })

    if rule.is_folder and not rule.moves {
      rule.spares_target = not leads_back
    } else {
      rule.is_followed = leads_back
    }
  }
}

fn seen_from(written: Url?, current: Url?) -> Url {
  url = written else panic("both of a respelling's addresses are in the site")
  Url { ..url, scheme: url.scheme else current?.scheme, host: url.host else current?.host }
}

// Choosing between two rules for one address could hide a loop, so they have to agree.
fn without_repeats(rules: [Rule]) -> List<Rule> {
  var by_source = Map<(names.Key, Bool), Rule>(), passed_by = List<Rule>()
  for rule in rules {
    if not rule.can_win() {
      is_repeat =
        passed_by.any(other => other.is_folder == rule.is_folder and other.from == rule.from)
      if not is_repeat { passed_by.push(rule) }
      continue
    }

    edit first = by_source.get_or_insert((rule.source.key(), rule.is_folder), rule)
    if not do_the_same(first, rule) { fail BadLine { line: rule.line, problem: :conflict } }

    first.spares_target = first.spares_target and rule.spares_target
    (:inside(kept), :inside(repeat)) = (first.target, rule.target) else continue
    (kept_size, size) = (names.key(kept.path).size, names.key(repeat.path).size)
    drops_section = kept.section is not none and repeat.section is none
    if size < kept_size or size == kept_size and drops_section { first.target = rule.target }
  }

  by_source.values().sorted_by(rule => rule.is_exception or rule.is_folder) + passed_by
}

fn do_the_same(first: Rule, second: Rule) -> Bool {
  first.is_exception == second.is_exception
    and first.moves == second.moves
    and is_same_place(first.target, second.target)
}

fn is_same_place(first: Target, second: Target) -> Bool {
  (:inside(one), :inside(other)) = (first, second) else return first == second
  one.key() == other.key() and names.key(one.section else []) == names.key(other.section else [])
}
