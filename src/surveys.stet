// Checks as much of a batch of pages as can be checked without reading the others, so that batches
// can be surveyed side by side, and working links needn't be kept.
import ./addresses { Address, Target }
import ./links { Link, Resolver }
import ./names
import ./ordinary
import ./pages
import ./refreshes { Refresh }
import ./search
import ./site { Route, Site }
import ./strings { Strings, Table }
import ./tags { Mark }
import ./templates { Outcome, Scan, Templates }

// Where a link points, apart from its section. An ordinary link only needs its key's number, unless
// a folder line changes its route.
pub type Aim =
  | known(u32)    // in the site's keys
  | unknown(u32)  // in its survey's `unknown_keys`
  | unusual(Box<Visit>)

// It `is_starred` if it's the check of a folder line, whose * is a name that nothing has.
pub data Visit { target: Target, route: Route, is_starred: Bool = false }

pub fn Aim.route(self, site: Site) -> Route {
  match self {
    :known(key) => site.routes[key]
    :unknown(_) => :nothing
    :unusual(visit) => visit.route
  }
}

pub fn Aim.is_starred(self) -> Bool { self is :unusual(visit) and visit.is_starred }

// A link that's broken, or needs a section to be looked up, or is a refresh that `may_loop`. `page`
// is its place in the site's pages.
pub data Doubt { page: u32, line: Int, aim: Aim, section: u32?, may_loop: Bool }

// Says where a page's part of each of the survey's lists ends.
pub data Surveyed { page: u32, leads_to_end: Size, defined_end: Size }

pub data Survey {
  pages: List<Surveyed> = [],
  leads_to: List<u32> = [],  // the files that the links reach
  defined: List<u32> = [],   // the pages' own sections
  doubts: List<Doubt> = [],
  section_names: Table = Table(),
  unknown_keys: Strings = Strings(),
  link_count: Int = 0,
  outside_count: Int = 0,
}

pub type Surveyor { templates: Templates = Templates(), scan: Scan = Scan {}, checker: Checker }

type Checker {
  survey: Survey = Survey {},
  resolver: Resolver,
  page: u32 = 0,                        // the one that's being surveyed
  lines: LineCounter = LineCounter {},  // in that page
  defined_on: List<u32?> = [],          // the latest page to have each section
}

// What a page's links are relative to. It `is_own` unless the `link` in its <base> has a `target`
// other than the address where it's seen. `folder` is as the Resolver takes it.
data Base { file: u32, link: List<u8> = [], target: Target, is_own: Bool, folder: List<u8>? }

// If it isn't, then even a link from the root leaves the site.
fn Base.is_inside(self) -> Bool { @target is :inside(_) }

pub fn Surveyor.new(site: Site) -> Surveyor {
  Surveyor { checker: Checker { resolver: Resolver(site.hosts) } }
}

pub fn Surveyor.finish(take self) -> Survey { @checker.survey }

pub fn Surveyor.add_page(edit self, site: Site, page: u32, take contents: List<u8>) {
  text = pages.from_utf16(contents)?.into_bytes() else contents
  var base = base_of(site, site.pages[page].file, none)
  @templates.scan(text, base.folder, edit @scan)
  if @scan.marks.first_where(mark => mark.kind is :base) is some(mark) {
    assumed = replace(edit base, base_of(site, base.file, text[mark.start..mark.end]))
    if not base.is_inside() {
      Templates().scan(text, none, edit @scan)
    } else if base.folder != assumed.folder {
      @templates.scan(text, base.folder, edit @scan)
    }
  }

  if @templates.would_keep(@scan) {
    @templates.keep(
      text,
      base.folder,
      (kept, marks) => @checker.check(site, page, kept, Scan.of(marks), base),
    )
  } else {
    _ = @checker.check(site, page, text, @scan, base)
  }
}

// Adds a page to the survey, and returns the outcome of each of its marks.
fn Checker.check(
  edit self,
  site: Site,
  page: u32,
  text: [u8],
  scan: Scan,
  base: Base,
) -> List<Outcome> {
  // Every page is checked on exactly the marks that a plain scan finds.
  proved require scan.is_of(text)

  @page = page
  @lines = LineCounter {}
  @survey.leads_to.extend(scan.leads_to)
  @survey.link_count += scan.leads_to.size + scan.outside_count
  @survey.outside_count += scan.outside_count
  for mark in scan.marks {
    if mark.kind is :section { @define(text[mark.start..mark.end]) }
  }

  outcomes = @add_links(site, text, scan.marks, base)
  @survey.pages.push(Surveyed {
    page,
    leads_to_end: @survey.leads_to.size,
    defined_end: @survey.defined.size,
  })

  outcomes
}

fn base_of(site: Site, file: u32, written: [u8]?) -> Base {
  own = Target.inside(site.seen_at(file))
  if written is none and site.is_ordinary(file) {
    return Base { file, target: own, is_own: true, folder: site.keys.at(file).cut_last('/').0 }
  }

  link = pages.decode_references(written else [])
  target = addresses.resolve(link, own, site.hosts)
  folder = if target is :inside(address) { ordinary.key_of(address.folder()) } else { none }
  Base {
    file,
    link,
    is_own: target == own,
    target,
    folder: folder.map(key => copy key[..key.size - 1]),
  }
}

const escape_signs = ascii_set("%&")

// A % in a section's name may be an escape, or be meant as it is.
fn Checker.define(edit self, written: [u8]) {
  if written.find_in(escape_signs) is none { return @define_exactly(written) }
  name = pages.decode_references(written)
  @define_exactly(names.unescape(name))
  if name.has('%') { @define_exactly(name) }
}

fn Checker.define_exactly(edit self, name: [u8]) {
  section = @survey.section_names.add(name)
  @survey.defined.push(section)
  @defined_on.grow_to(section + 1, none)
  @defined_on[section] = @page
}

fn Checker.add_links(
  edit self,
  site: Site,
  text: [u8],
  marks: [Mark],
  base: Base,
) -> List<Outcome> {
  @resolver.resolve(text, if base.is_inside() { marks } else { [] }, base.folder)
  found = site.keys.find_each(@resolver.keys, number => site.routes.prefetch(number))
  var next: Size = 0
  List.filled_by(marks.size, number => {
    mark = marks[number]
    if next == found.size or @resolver.links[next].mark != number {
      return @add_other_mark(site, text, mark, base)
    }

    route = site.ordinary_route(@resolver.keys.at(next), found[next])
    Link { path_end, is_relative, .. } = @resolver.links[next]
    section = if path_end < mark.end { some(@section(text[path_end + 1..mark.end])) } else { none }
    outcome = @follow(site, route, section, is_relative)
    if outcome is :unsettled {
      aim = @survey.aim(site, @resolver.keys.at(next), found[next], route)
      @doubt(@lines.line_of(text, mark), aim, section)
    }

    next += 1
    outcome
  })
}

// Returns the aim of an ordinary link, whose key may have been `found` among the site's.
inline fn Survey.aim(edit self, site: Site, key: [u8], found: u32?, route: Route) -> Aim {
  proved require if site.has_slashless_folders() { route == site.expected_ordinary_route(key) }
  claim if result.route(site) returns kept { kept == route }

  if found is some(number) and site.routes[number] == route { return :known(number) }
  if route is not :nothing {
    return :unusual(Box.of(Visit {
      target: :inside(Address { path: ordinary.spelling(key) }),
      route,
    }))
  }

  @unknown_keys.push(key)
  :unknown(u32(@unknown_keys.count() - 1))
}

fn Checker.add_other_mark(edit self, site: Site, text: [u8], mark: Mark, base: Base) -> Outcome {
  written = text[mark.start..mark.end]
  match mark.kind {
    :link if base.is_own and @is_to_own_section(written) => @survey.link_count += 1
    :link => return @add_unusual_link(site, text, mark, pages.decode_references(written), base)
    :image_list => for link in pages.image_addresses(pages.decode_references(written)) {
      _ = @add_unusual_link(site, text, mark, link, base)
    }
    :refresh => if pages.read_refresh(pages.decode_references(written)) is some(refresh) {
      _ = @add_unusual_link(site, text, mark, refresh.address, base, refresh.is_instant)
    }
    :base | :section => {}
  }

  :unsettled
}

// Whether the section is plainly there. If it isn't, it may still be there in another spelling.
fn Checker.is_to_own_section(edit self, written: [u8]) -> Bool {
  if not written.starts_with("#") or not links.is_clean(written) { return false }
  if written == "#".bytes or written == "#top".bytes { return true }
  section = @section(written[1..])
  section < @defined_on.size
    and @defined_on[section] == @page
    and not @survey.section_names.at(section).has('~')
}

fn Checker.section(edit self, written: [u8]) -> u32 {
  if not written.has('%') { return @survey.section_names.add(written) }
  @survey.section_names.add(names.unescape(written))
}

fn Checker.add_unusual_link(
  edit self,
  site: Site,
  text: [u8],
  mark: Mark,
  link: [u8],
  base: Base,
  is_instant_refresh: Bool = false,
) -> Outcome {
  var target = addresses.resolve(link, base.target, site.hosts)
  name = if edit target is :inside(address) { address.section.take() } else { none }
  section = name.map(spelled => @survey.section_names.add(spelled))

  // A browser moves within a page without asking the server, so no redirect applies.
  is_within = link.starts_with("#") and base.is_own
  route = if is_within { Route.file(base.file) } else { site.route(target) }
  is_relative = target is not :outside and not link.starts_with("/")
  outcome = @follow(site, route, section, is_relative)
  has_section = section is not none
  as_refresh = Refresh { file: base.file, base: base.link, link, target, has_section, route }
  may_loop = is_instant_refresh and as_refresh.loads_a_file(site)
  if outcome is :unsettled or may_loop {
    @doubt(@lines.line_of(text, mark), :unusual(Box.of(Visit { target, route })), section, may_loop)
  }

  // A link with no path depends on its page's name, and any may depend on its base's host.
  has_path = link.first() is not (none | some(0..=' ' | '#' | '?'))
  if has_path and base.is_inside() { outcome } else { :unsettled }
}

// Counts a link. If it's unsettled, it needs a Doubt.
inline fn Checker.follow(
  edit self,
  site: Site,
  route: Route,
  section: u32?,
  is_relative: Bool,
) -> Outcome {
  claim if site.is_loop(route) { result is :unsettled }

  // A link reaches its page even if the section is missing.
  claim @survey.leads_to
    == old @survey.leads_to + if site.landing(route) is :file(file, _) { [file] } else { [] }

  @survey.link_count += 1
  match site.landing(route) {
    :file(file, giver) => {
      @survey.leads_to.push(file)
      if giver is none and section is none { :settled(file, is_relative) } else { :unsettled }
    }
    :outside => {
      @survey.outside_count += 1
      :settled(none, is_relative)
    }
    :missing(_) | :redirect_loop | :local_file => :unsettled
  }
}

fn Checker.doubt(edit self, line: Int, take aim: Aim, section: u32?, may_loop: Bool = false) {
  @survey.doubts.push(Doubt { page: @page, line, aim, section, may_loop })
}

// Only the links in doubt need their lines, so a page's are only counted as far as those.
type LineCounter { counted_to: Size = 0, line: Int = 1 }

// The marks have to come in order. None begins between a CR and its LF, so the stretches between
// them can be counted apart.
fn LineCounter.line_of(edit self, text: [u8], mark: Mark) -> Int {
  @line += search.count_newlines(text[@counted_to..mark.start])
  @counted_to = mark.start
  @line
}
