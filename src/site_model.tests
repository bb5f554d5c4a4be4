// Works out a site's report from the rules in SPEC.md and NOTES.md, without any of the program's
// code. Its names are plain Thai text, and model_sites.tests spells them out for the program.

// The path begins with a slash.
pub data Address { path: Text, query: Text = "" }

// Where a link starts from. `up` is the base's folder, or one that many above it.
pub type Start = root | own_host | other_host | up(Size) | same_page

// The path has no first slash, and is empty for the `same_page`. Only a refresh has a delay.
pub data Link {
  start: Start,
  path: Text = "",
  query: Text = "",
  section: Text? = none,
  delay: Duration? = none,
  is_commented: Bool = false,
}

// Each link has a line of its own. Several files may have one address.
pub data File {
  address: Address,
  saved_as: Text,
  base: Link? = none,
  sections: List<Text> = [],
  links: List<Link> = [],
}

// With no `to`, it leads to another site, unless it's an exception.
pub data Redirect {
  from: Address,
  to: Address?,
  section: Text? = none,
  is_exception: Bool = false,
  is_from_tis_620: Bool = false,
  is_to_tis_620: Bool = false,
}

pub data Model { files: List<File>, redirects: List<Redirect> = [] }

// A heading for each broken target, with its places, and the unreachable pages. All are sorted.
pub data Report {
  broken: List<(Text, List<Text>)> = [],
  unreachable: List<Text> = [],
  page_count: Int = 0,
  link_count: Int = 0,
  outside_count: Int = 0,
}

pub fn Address.is_page(self) -> Bool { not @path.ends_with(".pdf") }

fn Address.text(self) -> Text {
  if @query.is_empty() { @path } else { "{@path}?{@query}" }
}

// An address is none if it's in another site.
fn Link.resolve(self, base: Address?) -> Address? {
  match @start {
    :other_host => none
    :own_host => Address { path: "/{@path}", query: @query }
    :root => base.map(_ => Address { path: "/{@path}", query: @query })
    :same_page => if @query.is_empty() { base } else { Address { ..try base, query: @query } }
    :up(steps) => {
      names = (try base).path.split('/').map(name => "{name}/")
      Address { path: names[..max(names.size - 1 - steps, 1)].join("") + @path, query: @query }
    }
  }
}

// A redirect from a name to itself in the other encoding doesn't count.
fn Redirect.only_recodes(self) -> Bool {
  @to == @from and @is_from_tis_620 != @is_to_tis_620 and not @from.text().is_ascii()
}

fn Model.file_at(self, address: Address) -> Address? {
  names = if address.path.ends_with("/") { ["index.html", "default.htm"] } else { ["", ""] }
  for name in names {
    saved = Address { ..address, path: address.path + name }
    if @files.any(file => file.address == saved) { return saved }
  }

  none
}

// Whether any query finds a copy of its own at this path.
fn Model.has_queries(self, path: Str) -> Bool {
  queries = @files.map(file => file.address.query).filter(query => not query.is_empty())
  queries.any(query => @file_at(Address { path, query }) is not none)
}

fn Model.winner(self, asked: Address) -> Redirect? {
  lines = @redirects.filter(line => not line.only_recodes())
  lines.first_where(line => line.from == asked)
    else lines.first_where(line => line.from == Address { path: asked.path })
}

type Answer = redirect(Redirect) | file(Address) | missing

fn Model.answer(self, asked: Address) -> Answer {
  for path in [
    asked.path + "",
    if asked.path.ends_with("/") { asked.path } else { asked.path + "/" },
  ] {
    tried = [Address { path, query: asked.query }, Address { path }]
    if @winner(tried[0]) is some(line) and not line.is_exception { return :redirect(line) }
    if @file_at(tried[0]) is some(file) { return :file(file) }
    if @file_at(tried[1]) is some(plain) {
      return if @has_queries(path) or @has_queries(asked.path) { :missing } else { :file(plain) }
    }
  }

  :missing
}

type Landing = file(Address, section: Text?) | missing | outside | endless

fn Model.visit(self, start: Address, first_section: Text?) -> Landing {
  var address = copy start, section = copy first_section
  for _ in 0..=@redirects.size {
    match @answer(address) {
      :missing => return :missing
      :file(file) => return :file(file, section)
      :redirect(redirect) => {
        address = redirect.to else return :outside
        if redirect.section is some(given) { section = given }
      }
    }
  }

  :endless
}

data Click { asked: Address, landing: Landing, is_redirected: Bool }

// It's none if the link is to another site.
fn Model.click(self, page: File, link: Link) -> Click? {
  base = if page.base is some(given) { given.resolve(page.address) } else { page.address }
  asked = try link.resolve(base)

  // A browser moves within a page without asking the server.
  if link.start is :same_page and link.query.is_empty() and page.base is none {
    return Click { asked, landing: :file(page.address, link.section), is_redirected: false }
  }

  is_redirected = @answer(asked) is :redirect(_)
  Click { asked, landing: @visit(asked, link.section), is_redirected }
}

// The file that a link makes a browser load at once, if any.
fn Model.sends_to(self, page: File, link: Link) -> Address? {
  if link.is_commented or not page.address.is_page() or (try link.delay) >= 1s { return none }
  click = try @click(page, link)
  :file(file, _) = click.landing else return none
  only_scrolls = file == page.address and link.section is not none and not click.is_redirected
  if only_scrolls { none } else { file }
}

// Whether a visitor who's sent on by this link could be back at its page without waiting.
fn Model.comes_back(self, page: File, link: Link) -> Bool {
  var visited: List<Address> = [@sends_to(page, link) else return false]
  for _ in @files {
    for file in @files {
      if not visited.has(file.address) { continue }
      for next in file.links.filter_map(later => @sends_to(file, later)) {
        visited.push_unique(next)
      }
    }
  }

  visited.has(page.address)
}

// `section` is the one that the link has.
fn Model.complaint(self, asked: Address, section: Text?, landing: Landing) -> Text? {
  match landing {
    :missing => "{asked.text()}: not found"
    :endless => "{asked.text()}: redirect loop"
    :file(file, some(wanted)) if file.is_page() and not @has_section(file, wanted) =>
      "{asked.text()}{section.map(name => "#{name}") else ""}: no such section"
    :file(_, _) | :outside => none
  }
}

fn Model.has_section(self, page: Address, name: Text) -> Bool {
  name is "" | "top" or @files.any(file => file.address == page and file.sections.has(name))
}

// Links are grouped by their heading, and by whether they meet a redirect.
type Tally {
  places: Map<(Text, Bool), List<Text>> = Map(),
  leads_to: List<(Address, Address)> = [],
  link_count: Int = 0,
  outside_count: Int = 0,
}

fn Tally.add_link(edit self, model: Model, page: File, link: Link, place: Text) {
  @link_count += 1
  Click { asked, landing, is_redirected } = model.click(page, link) else {
    @outside_count += 1
    return
  }

  if landing is :outside { @outside_count += 1 }
  if landing is :file(file, _) { @leads_to.push((page.address, file)) }
  heading = if model.comes_back(page, link) {
    "{asked.text()}: refresh loop"
  } else {
    model.complaint(asked, link.section, landing) else return
  }

  @places.get_or_insert((heading, is_redirected), []).push(place)
}

fn Tally.add_redirect(edit self, model: Model, redirect: Redirect, place: Text) {
  if redirect.is_exception { return }
  (from, section) = (redirect.from, if redirect.only_recodes() { redirect.section } else { none })
  heading = model.complaint(from, section, model.visit(from, section)) else return
  @places.get_or_insert((heading, model.answer(from) is :redirect(_)), []).push(place)
}

// Home is /index.html, and the table is in the file "table".
pub fn Model.report(self) -> Report {
  pages = @files.filter(file => file.address.is_page())
  var tally = Tally {}
  for page in pages {
    for index, link in page.links {
      if not link.is_commented {
        tally.add_link(self, page, link, "{page.saved_as}:{index + 1}")
      }
    }
  }

  for index, redirect in @redirects { tally.add_redirect(self, redirect, "table:{index + 1}") }

  var reached: List<Address> = [Address { path: "/index.html" }]
  for _ in pages {
    for (from, to) in tally.leads_to {
      if reached.has(from) { reached.push_unique(to) }
    }
  }

  Report {
    broken: tally.places.map((group, places) => (group.0, places.sorted())).sorted(),
    unreachable: pages
      .filter(page => not reached.has(page.address))
      .map(page => page.saved_as)
      .sorted(),
    page_count: pages.size,
    link_count: tally.link_count,
    outside_count: tally.outside_count,
  }
}
