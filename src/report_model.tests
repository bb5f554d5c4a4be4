// Works out a site's report from the rules in SPEC.md and NOTES.md, without any of the program's
// code. Its names are plain Thai text, and random_sites.tests spells them out for the program.

// The path begins with a slash. Only the addresses of a folder line have a *.
pub data Address { path: Text, query: Text = "" }

// Where a link starts from. `up` is the base's folder, or one that many above it.
pub type Start = root | own_host | other_host | up(Size) | same_page

// The path has no first slash, and is empty for the `same_page`. Only a refresh has a delay.
// `sent` is the path and the query as a browser spells them, if that has been chosen.
pub data Link {
  start: Start,
  path: Text = "",
  query: Text = "",
  section: Text? = none,
  delay: Duration? = none,
  is_commented: Bool = false,
  sent: Address? = none,
}

// Each link has a line of its own. Several files may have one address.
pub data File {
  address: Address,
  saved_as: Text,
  base: Link? = none,
  sections: List<Text> = [],
  links: List<Link> = [],
}

// With no `to`, it leads to another site, unless it's an exception.
pub data Redirect {
  from: Address,
  to: Address?,
  section: Text? = none,
  is_exception: Bool = false,
  is_from_tis_620: Bool = false,
  is_to_tis_620: Bool = false,
}

// Each of the archives has both its first and its final slash.
pub data Model { files: List<File>, redirects: List<Redirect> = [], archives: List<Text> = [] }

// A heading for each broken target, with its places, and the unreachable pages. All are sorted.
pub data Report {
  broken: List<(Text, List<Text>)> = [],
  unreachable: List<Text> = [],
  page_count: Int = 0,
  link_count: Int = 0,
  outside_count: Int = 0,
  left_out: Int? = none,
}

pub fn Address.is_page(self) -> Bool { not @path.ends_with(".pdf") }

pub fn Address.is_starred(self) -> Bool { @path.ends_with("*") }

fn Address.text(self) -> Text {
  if @query.is_empty() { @path } else { "{@path}?{@query}" }
}

// An address is none if it's in another site.
fn Link.resolve(self, base: Address?) -> Address? {
  match @start {
    :other_host => none
    :own_host => Address { path: "/{@path}", query: @query }
    :root => base.map(_ => Address { path: "/{@path}", query: @query })
    :same_page => if @query.is_empty() { base } else { Address { ..try base, query: @query } }
    :up(steps) => {
      names = (try base).path.split('/').map(name => "{name}/")
      Address { path: names[..max(names.size - 1 - steps, 1)].join("") + @path, query: @query }
    }
  }
}

// Returns what the * stands for, if the text is in the starred folder.
fn below(text: Str, starred: Str) -> Text? { text.strip_prefix(starred.trim_suffix("*")) }

fn Redirect.new_address(self, asked: Address) -> Address? {
  to = try @to
  folder = to.path.strip_suffix("*") else return to
  Address { path: folder + try below(asked.path, @from.path), query: asked.query }
}

// Returns the lines that match, those that would win first.
fn Model.lines_for(self, asked: Address) -> List<Redirect> {
  @redirects
    .filter(line => if line.from.is_starred() {
      below(asked.path, line.from.path) is not none
    } else {
      line.from == asked or line.from == Address { path: asked.path }
    })
    .sorted_by(line => (line.from.is_starred(), -line.from.text().size))
}

// A ^ marks each character that's in TIS-620.
pub fn spelled(text: Str, is_tis_620: Bool) -> Text {
  text.char_list()
    .map(char => if is_tis_620 and Int(char) >= 0x80 { "^{char}" } else { "{char}" })
    .join("")
}

// Where a server that tells encodings apart sends this request.
fn Redirect.respell(self, request: Str) -> Text? {
  (from, to) = (spelled(@from.text(), @is_from_tis_620), spelled((try @to).text(), @is_to_tis_620))
  if @from.is_starred() { return to.replace("*", try below(request, from)) }
  if request == from or request.cut('?').0 == from { to } else { none }
}

// A redirect from an address to itself doesn't count, unless such redirects lead back.
fn Model.passes_by(self, line: Redirect, asked: Address) -> Bool {
  address = if line.from.is_starred() { asked } else { line.from }
  if line.new_address(address) != address { return false }
  var respelling = List<Redirect>()
  for other in @lines_for(address) {
    if other.new_address(address) != address and other.to != other.from { break }
    respelling.push(other)
  }

  rest = spelled(below(address.text(), line.from.text()) else "", line.is_to_tis_620)
  start = spelled(line.from.text(), line.is_from_tis_620).replace("*", rest)
  var requests: List<Text> = [start]
  for _ in 0..16 {
    requests = Set.of(
      requests.flat_map(request => respelling.filter_map(other => other.respell(request)))
    ).keys()
    if requests.has(start) { return false }
  }

  true
}

fn Model.file_at(self, address: Address) -> Address? {
  names = if address.path.ends_with("/") { ["index.html", "default.htm"] } else { ["", ""] }
  for name in names {
    saved = Address { ..address, path: address.path + name }
    if @files.any(file => file.address == saved) { return saved }
  }

  none
}

// Whether any query finds a copy of its own at this path.
fn Model.has_queries(self, path: Str) -> Bool {
  queries = @files.map(file => file.address.query).filter(query => not query.is_empty())
  queries.any(query => @file_at(Address { path, query }) is not none)
}

fn Model.winner(self, asked: Address) -> Redirect? {
  @lines_for(asked).first_where(line => not @passes_by(line, asked))
}

type Answer = redirect(Redirect) | file(Address) | missing

fn Model.answer(self, asked: Address) -> Answer {
  for path in [
    asked.path + "",
    if asked.path.ends_with("/") { asked.path } else { asked.path + "/" },
  ] {
    tried = [Address { path, query: asked.query }, Address { path }]
    if @winner(tried[0]) is some(line) and not line.is_exception {
      if @winner(asked)?.is_exception == true { return :missing }
      return :redirect(Redirect { ..line, to: line.new_address(tried[0]) })
    }

    if @file_at(tried[0]) is some(file) { return :file(file) }
    if @file_at(tried[1]) is some(plain) {
      return if @has_queries(path) or @has_queries(asked.path) { :missing } else { :file(plain) }
    }
  }

  :missing
}

type Landing = file(Address, section: Text?) | missing(Address) | outside | endless

fn Model.visit(self, start: Address, first_section: Text?) -> Landing {
  var address = copy start, section = copy first_section, folder_hops = 0
  for _ in 0..=@redirects.size + 20 {
    match @answer(address) {
      :missing => return :missing(address)
      :file(file) => return :file(file, section)
      :redirect(redirect) => {
        if redirect.from.is_starred() { folder_hops += 1 }
        if folder_hops > 20 { break }
        address = redirect.to else return :outside
        if redirect.section is some(given) { section = given }
      }
    }
  }

  :endless
}

fn Model.holds_anything(self, starred: Address) -> Bool {
  redirected = @redirects.filter(line => not line.is_exception and not @passes_by(line, line.from))
  held = @files.map(file => file.address) + redirected.map(line => line.from)
  held.any(address => below(address.path, starred.path) is not none)
}

data Click { asked: Address, landing: Landing, is_redirected: Bool }

// What's in the address bar of a visitor who's looking at this page.
fn Model.seen_at(self, page: Address) -> Address {
  folder = Address { ..page, path: "{page.path.cut_last('/').0}/" }
  [page, folder].first_where(asked => @answer(asked) == :file(page)) else page
}

// It's none if the link is to another site.
fn Model.click(self, page: File, link: Link) -> Click? {
  own = @seen_at(page.address)
  base = if page.base is some(given) { given.resolve(own) } else { own }
  asked = try link.resolve(base)

  // A browser moves within a page without asking the server.
  if link.start is :same_page and link.query.is_empty() and page.base is none {
    return Click { asked, landing: :file(page.address, link.section), is_redirected: false }
  }

  is_redirected = @answer(asked) is :redirect(_)
  Click { asked, landing: @visit(asked, link.section), is_redirected }
}

// The file that a link makes a browser load at once, if any.
fn Model.sends_to(self, page: File, link: Link) -> Address? {
  if link.is_commented or not page.address.is_page() or (try link.delay) >= 1s { return none }
  click = try @click(page, link)
  :file(file, _) = click.landing else return none
  only_scrolls = file == page.address and link.section is not none and not click.is_redirected
  if only_scrolls and not @is_always_redirected(page, link, click.asked) { none } else { file }
}

fn Link.as_sent(self) -> Link {
  Link { ..self, path: @sent?.path else @path, query: @sent?.query else @query }
}

// Whether a visitor who follows this link to its own page, over and over, may be sent back each
// time by a server that adds slashes and tells encodings apart.
fn Model.is_always_redirected(self, page: File, link: Link, asked: Address) -> Bool {
  if @answer(asked) != :file(page.address) { return false }
  if page.address.path.starts_with("{asked.path}/") { return true }

  ranked = @lines_for(asked)
  beater = ranked.find_where(line => line.new_address(asked) != asked and line.to != line.from)
  lines = ranked[..beater else ranked.size]
  var requests = lines.map(line => {
    spelled(line.from.text(), line.is_from_tis_620)
      .replace("*", below(asked.text(), line.from.text()) else "")
  })

  for _ in 0..16 {
    requests = Set.of(requests.flat_map(request => {
      sent_to = lines.filter_map(line => line.respell(request))
      if not sent_to.is_empty() { return sent_to }
      here = Address { path: request.cut('?').0, query: request.cut('?').1 else "" }
      next = link.as_sent().resolve(page.base?.as_sent().resolve(here) else here) else here
      if next == here { [] } else { [next.text()] }
    })).keys()
  }

  not requests.is_empty()
}

// Whether a visitor who's sent on by this link could be back at its page without waiting.
fn Model.comes_back(self, page: File, link: Link) -> Bool {
  var visited: List<Address> = [@sends_to(page, link) else return false]
  for _ in @files {
    for file in @files {
      if not visited.has(file.address) { continue }
      for next in file.links.filter_map(later => @sends_to(file, later)) {
        visited.push_unique(next)
      }
    }
  }

  visited.has(page.address)
}

// `section` is the one that the link has.
fn Model.complaint(self, asked: Address, section: Text?, landing: Landing) -> Text? {
  match landing {
    :missing(end) if end.is_starred() and @holds_anything(end) => none
    :missing(_) => "{asked.text()}: not found"
    :endless => "{asked.text()}: redirect loop"
    :file(file, some(wanted)) if file.is_page() and not @has_section(file, wanted) =>
      "{asked.text()}{section.map(name => "#{name}") else ""}: no such section"
    :file(_, _) | :outside => none
  }
}

fn Model.has_section(self, page: Address, name: Text) -> Bool {
  name is "" | "top" or @files.any(file => file.address == page and file.sections.has(name))
}

pub fn Model.is_archived(self, address: Address) -> Bool {
  @archives.any(folder => address.path.starts_with(folder))
}

// Links are grouped by their heading, and by whether they meet a redirect.
type Tally {
  places: Map<(Text, Bool), List<Text>> = Map(),
  leads_to: List<(Address, Address)> = [],
  link_count: Int = 0,
  outside_count: Int = 0,
  left_out: Int = 0,
}

fn Tally.add_link(edit self, model: Model, page: File, link: Link, place: Text) {
  @link_count += 1
  Click { asked, landing, is_redirected } = model.click(page, link) else {
    @outside_count += 1
    return
  }

  if landing is :outside { @outside_count += 1 }
  if landing is :file(file, _) { @leads_to.push((page.address, file)) }
  heading = if model.comes_back(page, link) {
    "{asked.text()}: refresh loop"
  } else {
    model.complaint(asked, link.section, landing) else return
  }

  if model.is_archived(page.address) and not heading.ends_with("refresh loop") {
    @left_out += 1
  } else {
    @places.get_or_insert((heading, is_redirected), []).push(place)
  }
}

fn Tally.add_redirect(edit self, model: Model, redirect: Redirect, place: Text) {
  if redirect.is_exception { return }
  (from, section) =
    (redirect.from, if model.passes_by(redirect, redirect.from) { redirect.section } else { none })
  heading = model.complaint(from, section, model.visit(from, section)) else return
  if model.is_archived(from) and not heading.ends_with("redirect loop") {
    @left_out += 1
  } else {
    @places.get_or_insert((heading, model.answer(from) is :redirect(_)), []).push(place)
  }
}

// Home is /index.html, and the table is in the file "table".
pub fn Model.report(self) -> Report {
  pages = @files.filter(file => file.address.is_page())
  var tally = Tally {}
  for page in pages {
    for index, link in page.links {
      if not link.is_commented {
        tally.add_link(self, page, link, "{page.saved_as}:{index + 1}")
      }
    }
  }

  for index, redirect in @redirects { tally.add_redirect(self, redirect, "table:{index + 1}") }

  var reached: List<Address> = [Address { path: "/index.html" }]
  for _ in pages {
    for (from, to) in tally.leads_to {
      if reached.has(from) { reached.push_unique(to) }
    }
  }

  lost = pages.filter(page => not reached.has(page.address))
  left_out = tally.left_out + lost.count(page => @is_archived(page.address))
  Report {
    broken: tally.places.map((group, places) => (group.0, places.sorted())).sorted(),
    unreachable: lost
      .filter(page => not @is_archived(page.address))
      .map(page => page.saved_as)
      .sorted(),
    page_count: pages.size,
    link_count: tally.link_count,
    outside_count: tally.outside_count,
    left_out: if @archives.is_empty() { none } else { left_out },
  }
}
