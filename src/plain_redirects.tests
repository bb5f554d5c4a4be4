// The plain version of redirects.stet, for plain_report.
import graph
import ./addresses { Address, Target, Url }
import ./names
import ./pages
import ./redirects { BadLine, Problem }

// A rule that isn't followed is still checked, since its page or its section may be missing.
pub data Rule {
  line: Int,
  source: Address,
  target: Target,
  from: Url?,
  to: Url?,
  is_followed: Bool = true,
  is_exception: Bool = false,
}

pub fn Rule.can_win(self) -> Bool { @is_followed or @is_exception }

// No two of the rules that are followed have the same old address, however that's spelled.
pub fn parse(contents: [u8], hosts: [Text]) -> List<Rule> {
  text = pages.from_utf16(contents)?.into_bytes()
    else copy (contents.strip_prefix("\u{feff}") else contents)
  var rules = List<Rule>()
  for index, line in text.lines() {
    if line.trim() is [] | ['#', ..] { continue }
    rules.push(parse_rule(line.trim(), index + 1, hosts) catch problem {
      fail BadLine { line: index + 1, problem }
    })
  }

  set_aside_respellings(edit rules, hosts)
  for later, rule in rules {
    is_refused = rules.any(other => not other.can_win()) and rules[..later].any(earlier => {
      earlier.from == rule.from and not do_the_same(earlier, rule)
    })

    if is_refused { fail BadLine { line: rule.line, problem: :conflict } }
  }

  without_repeats(rules)
}

fn parse_rule(text: [u8], line: Int, hosts: [Text]) -> Rule {
  // If tabs separate the fields, a name may have spaces in it.
  separator: u8 = if text.has('\t') { '\t' } else { ' ' }
  fields = text.split(separator).filter(field => not field.trim().is_empty())
  has_status = fields.last() is some(last) and last.trim().parse_digits(10) is some(300..=399)
  if fields.size != 2 + Int(has_status) { fail Problem.malformed }

  root = Target.inside(addresses.root())
  :inside(source) = addresses.resolve(fields[0], root, hosts) else fail Problem.outside
  if source.section is not none { fail Problem.has_section }
  if fields[0].has('*') { fail Problem.stray_star }
  from = addresses.url_of(fields[0], hosts)
  if fields[1].trim() == "-".bytes {
    return Rule {
      line,
      source,
      target: :outside,
      from,
      to: none,
      is_followed: false,
      is_exception: true,
    }
  }

  target = addresses.resolve(fields[1], root, hosts)
  as_sent = addresses.resolve(fields[1], :inside(source), hosts)
  if not addresses.is_relative(fields[0]) and not is_same_place(as_sent, target) {
    fail Problem.ambiguous
  }

  Rule { line, source, target, from, to: addresses.url_of(fields[1], hosts) }
}

// A rule from an address to another spelling of it is only followed if such rules lead back.
fn set_aside_respellings(edit rules: [Rule], hosts: [Text]) {
  respellings = rules.filter(rule => rule.is_respelling())
  tops = ["/"] + hosts.flat_map(host => ["http://{host}/", "https://{host}/"])
  for edit rule in rules {
    if not rule.is_respelling() { continue }
    rule.is_followed = tops.any(top => {
      start = seen_from(rule.from, addresses.url_of(top, hosts))
      reached = graph.reachable([seen_from(rule.to, start)], url => {
        respellings
          .filter(next => seen_from(next.from, url) == url)
          .map(next => seen_from(next.to, url))
      })

      reached.has(start)
    })
  }
}

fn Rule.is_respelling(self) -> Bool { @target is :inside(to) and to.key() == @source.key() }

fn seen_from(written: Url?, current: Url?) -> Url {
  url = written else panic("both of a respelling's addresses are in the site")
  Url { ..url, scheme: url.scheme else current?.scheme, host: url.host else current?.host }
}

// Choosing between two rules for one address could hide a loop, so they have to agree.
fn without_repeats(rules: [Rule]) -> List<Rule> {
  var by_source = Map<names.Key, Rule>()
  for rule in rules {
    if not rule.can_win() { continue }
    edit first = by_source.get_or_insert(rule.source.key(), rule)
    if not do_the_same(first, rule) { fail BadLine { line: rule.line, problem: :conflict } }

    (:inside(kept), :inside(repeat)) = (first.target, rule.target) else continue
    (kept_size, size) = (names.key(kept.path).size, names.key(repeat.path).size)
    drops_section = kept.section is not none and repeat.section is none
    if size < kept_size or size == kept_size and drops_section { first.target = rule.target }
  }

  by_source.values().sorted_by(rule => rule.is_exception) + rules.filter(rule => not rule.can_win())
}

fn do_the_same(first: Rule, second: Rule) -> Bool {
  first.is_exception == second.is_exception and is_same_place(first.target, second.target)
}

fn is_same_place(first: Target, second: Target) -> Bool {
  (:inside(one), :inside(other)) = (first, second) else return first == second
  one.key() == other.key() and names.key(one.section else []) == names.key(other.section else [])
}
