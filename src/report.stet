// Writes the report that the webmaster reads. It comes in parts, which can be written side by side
// and printed as they're ready.
import parallel
import system
import ./addresses { Address, Target }
import ./archives { Archives }
import ./findings { Findings, Place }
import ./groups { Groups }
import ./names
import ./ordinary
import ./site { Landing, Site }
import ./suggestions { Suggester, Suggestion }
import ./trails

// Each redirect of a long chain has its own entry, so showing whole chains would square the report.
const max_shown_hops = 8

pub type Report {
  site: read Site,
  found: read Findings,
  table_name: Text,
  unreachable: List<u32>?,
  ranked: List<u32>,
  places: Groups,
  suggester: Suggester,
  left_out: Int?,  // none if there are no archives
}
  claim every target: u32 { @ranked.count(ranked => ranked == target) <= 1 }

// The numbers are places in `ranked` or in `unreachable`.
pub type Part = targets(Size, Size) | unreachable_pages(Size, Size) | summary

spec fn is_archived(site: Site, archived: Archives?, page: u32) -> Bool {
  archived is some(given) and site.pages.get(page) is some(own) and given.has_file(own.file)
}

// Whether the place is outside the archives, or is a table line or a refresh that loops.
spec fn must_be_listed(site: Site, found: Findings, archived: Archives?, place: Place) -> Bool {
  broken = found.broken.get(place.target) else return true
  match place.page {
    some(page) => not is_archived(site, archived, page) or broken.is_refresh_loop
    none => archived?.has_line(place.line) != true or site.is_loop(broken.route)
  }
}

// `table_name` is what to call the redirect table's file. With no home page, it only reports the
// broken links, which may show why there's none.
pub fn Report.new(
  site: Site,
  found: Findings,
  archived: Archives?,
  has_home: Bool,
  table_name: Str,
) -> Report {
  claim identical(result.found, found) and identical(result.site, site)
  claim every place in found.places {
    if must_be_listed(site, found, archived, place) { result.ranked.has(place.target) }
  }

  claim every target in result.ranked {
    any place in found.places {
      place.target == target and must_be_listed(site, found, archived, place)
    }
  }

  claim (result.unreachable is not none) == has_home
  claim if result.unreachable is some(pages) {
    pages == found.unreachable_pages(site).filter(page => not is_archived(site, archived, page))
  }

  (suggester, (ranked, places, places_left_out)) = parallel.both_complete(
    () => Suggester(site, found),
    () => {
      listed = listed_places(site, found, archived)
      by_target = found.places_by_target(listed)
      (found.ranked_targets(listed, by_target), by_target, found.places.size - listed.size)
    },
  )

  lost = if has_home { found.unreachable_pages(site) } else { [] }
  unreachable = lost.filter(page => archived?.has_file(site.pages[page].file) != true)
  Report {
    site,
    found,
    table_name: names.display(system.raw_name_bytes(table_name)),
    left_out: archived.map(_ => places_left_out + lost.size - unreachable.size),
    unreachable: if has_home { unreachable } else { none },
    ranked,
    places,
    suggester,
  }
}

// Returns the numbers of the places that get a "from" line.
fn listed_places(site: Site, found: Findings, archived: Archives?) -> List<u32> {
  claim every number, place in found.places {
    if must_be_listed(site, found, archived, place) {
      any kept in result { kept == number }
    }
  }

  claim every number in result {
    number < found.places.size and must_be_listed(site, found, archived, found.places[number])
  }

  var listed = List<u32>()
  for number, place in found.places {
    if archived is some(given) and is_left_out(site, found, given, place) { continue }
    listed.push(u32(number))
  }

  listed
}

// A loop is always reported, so its table lines and refreshes are listed even in an archive.
fn is_left_out(site: Site, found: Findings, archived: Archives, place: Place) -> Bool {
  broken = found.broken[place.target]
  if place.page is some(page) {
    archived.has_file(site.pages[page].file) and not broken.is_refresh_loop
  } else {
    archived.has_line(place.line) and site.landing(broken.route) is not :redirect_loop
  }
}

pub fn Report.is_clean(self) -> Bool {
  claim result == (@ranked.is_empty() and @unreachable is some(pages) and pages.is_empty())

  @ranked.is_empty() and @unreachable?.size == 0
}

// Whether the parts have each of the first `count` targets once, in order.
spec fn covers(parts: [Part], count: Int) -> Bool {
  parts.flat_map(part => if part is :targets(start, end) {
    range_list(start, max(start, end))
  } else {
    []
  }) == range_list(0, count)
}

// The same, for the unreachable pages.
spec fn covers_pages(parts: [Part], count: Int) -> Bool {
  parts.flat_map(part => if part is :unreachable_pages(start, end) {
    range_list(start, max(start, end))
  } else {
    []
  }) == range_list(0, count)
}

// A part ends with the target that takes it past `max_lines`.
pub fn Report.parts(self, max_lines: Size) -> List<Part> {
  require max_lines > 0
  claim covers(result, @ranked.size) and covers_pages(result, @unreachable?.size else 0)

  var parts = List<Part>(), start = 0, lines = 0
  for rank, target in @ranked {
    invariant covers_pages(parts, 0)
    invariant covers(parts, start) and 0 <= start <= rank and (rank < @ranked.size or start == rank)

    lines += @places.at(target).size + 3
    if lines < max_lines and rank + 1 < @ranked.size { continue }
    parts.push(:targets(start, rank + 1))
    (start, lines) = (rank + 1, 0)
  }

  page_count = @unreachable?.size else 0
  for first in 0..page_count by max_lines {
    invariant covers(parts, @ranked.size) and covers_pages(parts, min(first, page_count))

    parts.push(:unreachable_pages(first, min(first + max_lines, page_count)))
  }

  parts + [Part.summary]
}

pub fn Report.write(self, part: Part) -> List<u8> {
  claim if part is :targets(start, end) {
    every rank in start..end { Report.add_entry(target: @ranked[rank]) called }
  }

  claim if part is :unreachable_pages(start, end) and @unreachable is some(pages) {
    every index in start..end { Report.add_page_name(number: pages[index]) called }
  }

  var out = List<u8>()
  match part {
    :targets(start, end) => {
      if start == 0 { out.extend("Broken links\n\n") }
      targets = @ranked[start..end]
      @found.prefetch(targets)
      suggested = @suggester.suggest(@site, @found, targets)
      @prefetch_page_names(targets)
      for index, target in targets { @add_entry(edit out, target, suggested[index]) }
    }
    :unreachable_pages(start, end) => if @unreachable is some(pages) {
      if start == 0 { out.extend("Pages that can't be reached from home\n\n") }
      for page in pages[start..end] {
        out.extend("  ")
        @add_page_name(edit out, page)
        out.push('\n')
      }

      if end == pages.size { out.push('\n') }
    }
    :summary => {
      out.extend(@summary())
      if @left_out is some(count) { out.extend("Left out (archived): {count}\n") }
    }
  }

  out
}

// Finding a place's name takes four lookups, which would each wait for memory in turn.
fn Report.prefetch_page_names(self, targets: [u32]) {
  pages = @places.first_members(targets, 1000).filter_map(place => @found.places[place].page)
  @site.keys.strings.prefetch(pages.map(page => @site.pages[page].file))
}

fn Report.add_entry(self, edit out: List<u8>, target: u32, suggested: [Suggestion]) {
  claim out.starts_with(old out)
  claim if @site.is_loop(@found.broken[target].route) {
    any at in old out.size..out.size { appears_at(out, ": redirect loop\n", at) }
  }

  broken = @found.broken[target]
  route = broken.route
  if broken.is_unknown() {
    ordinary.add_spelling(edit out, @found.request(target))
  } else {
    out.extend(target_name(@found.target(target)))
  }

  spec name_end = out.size
  out.extend(": {reason(@site.landing(route), broken.is_refresh_loop)}\n")
  spec heading = out
  prove if @site.is_loop(route) { appears_at(heading, ": redirect loop\n", name_end) }
  if route.is_redirected() { out.extend("  redirects to {@hops(target).join(" -> ")}\n") }

  for suggestion in suggested {
    invariant out.starts_with(heading)

    out.extend("  try ")
    section = suggestion.section.map(name => copy @found.sections.spelling(name))
    if section is none and @site.is_ordinary(suggestion.file) {
      ordinary.add_spelling(edit out, @site.keys.at(suggestion.file))
    } else {
      out.extend(Address { ..@site.address(suggestion.file), section }.display())
    }

    out.push('\n')
  }

  for number in @places.at(target) {
    invariant out.starts_with(heading)

    place = @found.places[number]
    out.extend("  from ")
    if place.page is some(page) { @add_page_name(edit out, page) } else { out.extend(@table_name) }
    out.push(':')
    out.extend_number(place.line, 10)
    out.push('\n')
  }

  out.push('\n')
  prove if @site.is_loop(route) { appears_at(out, ": redirect loop\n", name_end) }
}

fn Report.add_page_name(self, edit out: List<u8>, number: u32) {
  claim out.starts_with(old out)

  page = @site.pages[number]
  if @site.is_ordinary(page.file) {
    ordinary.add_spelling(edit out, @site.keys.at(page.file)[1..])
  } else {
    out.extend(names.display(system.raw_name_bytes(@site.saved_as(page))))
  }
}

table reason(landing: Landing, is_refresh_loop: Bool) -> Str {
  :missing(_)    | _     => "not found"
  :file(_, _)    | true  => "refresh loop"
  :file(_, _)    | false => "no such section"
  :redirect_loop | _     => "redirect loop"
  :local_file    | _     => "a file on the author's computer"
  :outside       | _     => panic("a link to another site is never broken")
}

fn Report.hops(self, target: u32) -> List<Text> {
  passed = if @found.broken[target].route is :redirect(rule) and @site.is_ordinary_chain(rule) {
    trails.ordinary_addresses(@site, rule, max_shown_hops + 1)
  } else {
    trails.addresses_after(@site, @found.asked(target), max_shown_hops + 1)
  }

  shown = passed.first_items(max_shown_hops).map(to => target_name(to))
  if passed.size > max_shown_hops { shown + ["..."] } else { shown }
}

fn target_name(target: Target) -> Text {
  match target {
    :inside(address) => address.display()
    :local_file(link) => names.display(link)
    :outside => "another site"
  }
}

fn Report.summary(self) -> Text {
  """
    Pages: {@found.pages.size}
    Links: {@found.link_count}
    Links that leave the site (not checked): {@found.outside_count}
    Broken targets: {@ranked.size}
    Unreachable pages: {@unreachable.map(pages => "{pages.size}") else "not checked"}

    """
}
