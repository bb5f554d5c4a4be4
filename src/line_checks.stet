// Checks each line of the table but an exception as a link to its old address, so that a loop is
// found even if no page links to it.
import ./names
import ./rules { Kind, Rule }
import ./site { Route, Site }
import ./trails { Request }

// A line that's broken, or needs a section to be looked up.
pub data LineDoubt { rule: u32, route: Route }

// Whether each of the first `count` rules is in doubt, under its own redirect, if it's a loop.
pub spec fn has_loops(doubts: [LineDoubt], site: Site, count: Int) -> Bool {
  every number, rule in site.rules {
    if number < count and rule.kind.is_followed() and site.is_loop_from(number, 0) {
      any doubt in doubts {
        doubt.rule == number and doubt.route is :redirect(own) and own == number
      }
    }
  }
}

// Returns them in the order in which the report lists them.
pub fn doubts(site: Site) -> List<LineDoubt> {
  claim has_loops(result, site, site.rules.size)

  has_folder_lines = site.rules.any(rule => rule.kind.is_folder())
  occupied = if has_folder_lines { site.occupied_folders() } else { Set() }
  var found = List<LineDoubt>()
  for number, rule in site.rules {
    invariant has_loops(found, site, number)

    route = route_of_line(site, number) else continue
    works = match site.landing(route) {
      :outside => true
      :file(_, giver) => giver is none and own_section(rule) is none
      :missing(last_rule) => rule.kind.is_folder() and ends_in_any(site, rule, last_rule, occupied)
      :redirect_loop | :local_file => false
    }

    if not works { found.push(LineDoubt { rule: u32(number), route }) }
  }

  found.sort_by_int(doubt => listing_rank(site.rules[doubt.rule].kind))
  found
}

table listing_rank(kind: Kind) -> Int {
  :redirect(_)                           => 0
  :passed_redirect(_) or :passed_move(_) => 2
  else                                   => 1
}

// Returns the section to check a line with. One that's followed has that in its landing instead.
pub fn own_section(rule: Rule) -> List<u8>? {
  if rule.kind is :passed_redirect(to) { to.section() } else { none }
}

// It's none for an exception, which isn't checked.
fn route_of_line(site: Site, number: Size) -> Route? {
  source = site.rules[number].source
  match site.rules[number].kind {
    :redirect(_) | :move(_) | :gather(_) | :gather_others(_) => :redirect(u32(number))
    :exception | :folder_exception => none
    :passed_redirect(_) => site.route(source.target())
    :passed_move(_) => {
      // If another line for the same folder wins, they have one route, so that they share an entry.
      key = source.key()
      (first, _) = site.first_route(key, none, is_starred: true)
      is_shared = first is :redirect(winner) and site.rules[winner].source.key() == key
      if is_shared { first } else { site.starred_route(source) }
    }
  }
}

// Whether a folder line's * is still there at the end of its chain, in one of these folders.
fn ends_in_any(site: Site, rule: Rule, last_rule: u32?, folders: Set<names.Key>) -> Bool {
  :inside(address) = rule.source.target() else panic("an old address is in the site")
  end = trails.missing_end(site, Request { address, is_starred: true }, last_rule)
  end.is_starred and folders.has(names.key(end.address.folder()))
}
