// Checks as much of a batch of pages as can be checked without reading the others, so that batches
// can be surveyed side by side, and working links needn't be kept.
import ./addresses { Target }
import ./links { Resolver }
import ./names
import ./ordinary
import ./pages
import ./search
import ./site { Route, Site }
import ./strings { Strings, Table }
import ./tags { Mark }

// Where a link points, apart from its section. An ordinary link only needs its key's number, which
// is in the site's keys if it's `known`.
pub type Aim = known(u32) | unknown(u32) | unusual(Box<Visit>)
pub data Visit { target: Target, route: Route }

pub fn Aim.route(self, site: Site) -> Route {
  match self {
    :known(key) => site.routes[key]
    :unknown(_) => :nothing
    :unusual(visit) => visit.route
  }
}

// A link that's broken, or needs a section to be looked up. `page` is its place in the site's
// pages.
pub data Doubt { page: u32, line: Int, aim: Aim, section: u32? }

// Says where a page's part of each of the survey's lists ends.
pub data Surveyed { page: u32, leads_to_end: Size, defined_end: Size }

pub data Survey {
  pages: List<Surveyed> = [],
  leads_to: List<u32> = [],  // the files that the links reach
  defined: List<u32> = [],   // the pages' own sections
  doubts: List<Doubt> = [],
  section_names: Table = Table(),
  unknown_keys: Strings = Strings(),
  link_count: Int = 0,
  outside_count: Int = 0,
}

pub type Surveyor {
  survey: Survey = Survey {},
  resolver: Resolver,
  page: u32 = 0,                // the one that's being surveyed
  defined_on: List<u32?> = [],  // the latest page to have each section
}

// What a page's links are relative to: the page itself, unless it names a `target` that differs.
// `folder` is as the Resolver takes it.
data Base { file: u32, target: Target?, folder: List<u8>? }

pub fn Surveyor.new(site: Site) -> Surveyor { Surveyor { resolver: Resolver(site.hosts) } }

pub fn Surveyor.finish(take self) -> Survey { @survey }

pub fn Surveyor.add_page(edit self, site: Site, page: u32, take contents: List<u8>) {
  text = pages.from_utf16(contents)?.into_bytes() else contents
  marks = tags.scan(text)
  @page = page
  for mark in marks {
    if mark.kind is :section { @define(text[mark.start..mark.end]) }
  }

  earlier_doubts = @survey.doubts.size
  @add_links(site, text, marks, base_of(site, site.pages[page].file, text, marks))
  count_lines(text, edit @survey.doubts[earlier_doubts..])
  @survey.pages.push(Surveyed {
    page,
    leads_to_end: @survey.leads_to.size,
    defined_end: @survey.defined.size,
  })
}

fn base_of(site: Site, file: u32, text: [u8], marks: [Mark]) -> Base {
  mark = marks.first_where(mark => mark.kind is :base)
  if mark is none and site.is_ordinary(file) {
    return Base { file, target: none, folder: site.keys.at(file).cut_last('/').0 }
  }

  own = Target.inside(site.address(file))
  written = mark.map(found => pages.decode_references(text[found.start..found.end]))
  target = addresses.resolve(written else [], own, site.hosts)
  folder = if target is :inside(address) { ordinary.key_of(address.folder()) } else { none }
  Base {
    file,
    target: if target == own { none } else { target },
    folder: folder.map(key => copy key[..key.size - 1]),
  }
}

const escape_signs = ascii_set("%&")

// A % in a section's name may be an escape, or be meant as it is.
fn Surveyor.define(edit self, written: [u8]) {
  if written.find_in(escape_signs) is none { return @define_exactly(written) }
  name = pages.decode_references(written)
  @define_exactly(names.unescape(name))
  if name.has('%') { @define_exactly(name) }
}

fn Surveyor.define_exactly(edit self, name: [u8]) {
  section = @survey.section_names.add(name)
  @survey.defined.push(section)
  @defined_on.grow_to(section + 1, none)
  @defined_on[section] = @page
}

fn Surveyor.add_links(edit self, site: Site, text: [u8], marks: [Mark], base: Base) {
  @resolver.resolve(text, marks, base.folder)
  found = site.keys.find_each(@resolver.keys, number => site.routes.prefetch(number))
  var next: Size = 0
  for number, mark in marks {
    if next == found.size or @resolver.links[next].mark != number {
      @add_other_mark(site, mark, text[mark.start..mark.end], base)
      continue
    }

    aim: Aim = if found[next] is some(key) {
      :known(key)
    } else {
      @survey.unknown_keys.push(@resolver.keys.at(next))
      :unknown(u32(@survey.unknown_keys.count() - 1))
    }

    path_end = @resolver.links[next].path_end
    section = if path_end < mark.end { some(@section(text[path_end + 1..mark.end])) } else { none }
    if not @follow(site, aim.route(site), section) { @doubt(mark, aim, section) }
    next += 1
  }
}

fn Surveyor.add_other_mark(edit self, site: Site, mark: Mark, written: [u8], base: Base) {
  match mark.kind {
    :link
      if written.starts_with("#")
        and base.target is none
        and links.is_clean(written)
        and @has_own_section(written[1..]) => @survey.link_count += 1
    :link => @add_unusual_link(site, mark, pages.decode_references(written), base)
    :image_list => for link in pages.image_addresses(pages.decode_references(written)) {
      @add_unusual_link(site, mark, link, base)
    }
    :refresh => if pages.refresh_address(pages.decode_references(written)) is some(link) {
      @add_unusual_link(site, mark, link, base)
    }
    :base | :section => {}
  }
}

// Whether the section is plainly there. If it isn't, it may still be there in another spelling.
fn Surveyor.has_own_section(edit self, written: [u8]) -> Bool {
  if written is [] | ['t', 'o', 'p'] { return true }
  section = @section(written)
  section < @defined_on.size
    and @defined_on[section] == @page
    and not @survey.section_names.at(section).has('~')
}

fn Surveyor.section(edit self, written: [u8]) -> u32 {
  if not written.has('%') { return @survey.section_names.add(written) }
  @survey.section_names.add(names.unescape(written))
}

fn Surveyor.add_unusual_link(edit self, site: Site, mark: Mark, link: [u8], base: Base) {
  var target =
    addresses.resolve(link, base.target else :inside(site.address(base.file)), site.hosts)
  name = if edit target is :inside(address) { address.section.take() } else { none }
  section = name.map(spelled => @survey.section_names.add(spelled))

  // A browser moves within a page without asking the server, so no redirect applies.
  is_within = link.starts_with("#") and base.target is none
  route = if is_within { Route.file(base.file) } else { site.route(target) }
  if not @follow(site, route, section) {
    @doubt(mark, :unusual(Box.of(Visit { target, route })), section)
  }
}

// Counts a link, and returns whether that's all there is to do.
inline fn Surveyor.follow(edit self, site: Site, route: Route, section: u32?) -> Bool {
  @survey.link_count += 1
  match site.landing(route) {
    :file(file, giver) => {
      @survey.leads_to.push(file)
      giver is none and section is none
    }
    :outside => {
      @survey.outside_count += 1
      true
    }
    :missing(_) | :redirect_loop | :local_file => false
  }
}

// Its `line` is a position in the page until `count_lines` replaces that.
fn Surveyor.doubt(edit self, mark: Mark, take aim: Aim, section: u32?) {
  @survey.doubts.push(Doubt { page: @page, line: mark.start, aim, section })
}

fn count_lines(text: [u8], edit doubts: [Doubt]) {
  var line = 1, counted_to = 0
  for edit doubt in doubts {
    line += search.count_newlines(text[counted_to..doubt.line])
    counted_to = replace(edit doubt.line, line)
  }
}
