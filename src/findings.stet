// Puts the surveys together as they come, to find the broken links and the unreachable pages.
import ./addresses { Address, Target }
import ./groups { Groups }
import ./line_checks
import ./names
import ./ordinary
import ./reach { Reach, Web }
import ./refreshes { Candidates }
import ./sections { Sections }
import ./site { Route, Site }
import ./strings { Table }
import ./surveys { Aim, Doubt, Survey, Visit }
import ./target_keys { Details }
import ./trails { Request }

// A target. It has the `visit` of the first link to it, unless that's an ordinary link, which its
// request's key stands for.
pub data Broken { visit: Box<Visit>?, route: Route, section: u32?, is_refresh_loop: Bool = false }

// Whether it's an ordinary link's that matches nothing, as most are.
pub fn Broken.is_unknown(self) -> Bool { @visit is none and @route is :nothing }

// Where a broken link is written: in one of the site's pages, or else in the redirect table.
// `order` is its place among all the links in doubt.
pub data Place { target: u32, page: u32?, line: Int, order: Int }

data Link { aim: Aim, section: u32?, order: Int, page: u32?, line: Int, may_loop: Bool = false }

// A link that works if `file` has the section `wanted`.
data Waiting { file: u32, wanted: u32, link: Link }

pub type Findings {
  targets: Table = Table(),  // a key for each of `broken`, from target_keys.stet
  pub readonly broken: List<Broken> = [],
  pub readonly places: List<Place> = [],
  pub readonly sections: Sections = Sections(),
  pub readonly is_page: List<Bool>,  // for each file
  pub readonly pages: List<u32> = [],
  pub readonly link_count: Int = 0,
  pub readonly outside_count: Int = 0,
  reach: Reach,
  waiting: List<Waiting> = [],
  left_waiting: Size = 0,  // how many there were after they were last checked
  refreshes: Candidates<Link> = Candidates(),
  doubt_count: Int = 0,
}
  claim @targets.strings.items.size == @broken.size
  claim every place in @places { place.target < @broken.size }
  claim every target, own in @broken {
    target_keys.records(@targets.strings.items[target], own.route, own.is_refresh_loop)
  }

  // What has been found broken stays so.
  claim every method {
    (old @places).is_prefix_of(@places) and (old @broken).is_prefix_of(@broken)
  }

// Whether the link on this line is listed under a target that has this route.
pub spec fn Findings.lists(self, page: u32?, line: Int, route: Route) -> Bool {
  any place in @places {
    place.page == page and place.line == line and @broken.get(place.target)?.route == route
  }
}

// Whether each line of the table whose chain is a loop is listed under its own redirect.
pub spec fn Findings.lists_loops(self, site: Site) -> Bool {
  every number, rule in site.rules {
    if rule.kind.is_followed() and site.is_loop_from(number, 0) {
      u32.of(number) is some(own) and @lists(none, rule.line, :redirect(own))
    }
  }
}

// Whether each link to a loop, among the first `count`, is listed under the redirect that it meets.
spec fn Findings.lists_links_to_loops(self, site: Site, doubts: [Doubt], count: Int) -> Bool {
  every index, doubt in doubts {
    if index < count and doubt.aim.route(site) returns route and site.is_loop(route) {
      @lists(doubt.page, doubt.line, route)
    }
  }
}

pub fn Findings.new(site: Site, home: u32?) -> Findings {
  claim result.reach.web == Web { pages: site.pages.map(page => page.file), home, links: [] }

  Findings {
    is_page: List.filled(site.file_count, false),
    reach: Reach(site.file_count, site.pages.map(page => page.file), home),
  }
}

// Adds the links of the survey's first `count` pages.
spec fn with_survey(web: Web, site: Site, survey: Survey, count: Int) -> Web {
  decreases max(count, 0)

  surveyed = survey.pages.get(count - 1) else return web
  start = survey.pages.get(count - 2)?.leads_to_end else 0
  with_survey(web, site, survey, count - 1).with_links(
    site.pages.get(surveyed.page)?.file else 0,
    survey.leads_to.slice(start, surveyed.leads_to_end) else [],
  )
}

// The surveys have to come in the order of the site's pages.
pub fn Findings.add(edit self, site: Site, take survey: Survey) {
  claim @reach.web == with_survey(old @reach.web, site, old survey, (old survey).pages.size)
  claim @pages == old @pages + (old survey).pages.map(surveyed => surveyed.page)
  claim @lists_links_to_loops(site, (old survey).doubts, (old survey).doubts.size)

  @link_count += survey.link_count
  @outside_count += survey.outside_count
  renumbered = List.filled_by(
    survey.section_names.count(),
    name => @sections.number(survey.section_names.at(name)),
  )
  for edit name in survey.defined { name = renumbered[name] }

  var leads_to_start = 0, defined_start = 0
  for index, surveyed in survey.pages {
    invariant leads_to_start == (survey.pages.get(index - 1)?.leads_to_end else 0)

    file = site.pages[surveyed.page].file
    @pages.push(surveyed.page)
    @is_page[file] = true
    @reach.add_links(file, survey.leads_to[leads_to_start..surveyed.leads_to_end])
    @sections.define(file, survey.defined[defined_start..surveyed.defined_end])
    (leads_to_start, defined_start) = (surveyed.leads_to_end, surveyed.defined_end)
  }

  earlier_targets = @targets.find_each(survey.unknown_keys, _ => {})
  for doubt in survey.doubts {
    if doubt.aim is :known(key) { site.routes.prefetch(key) }
  }

  for index, doubt in take survey.doubts {
    invariant @lists_links_to_loops(site, (old survey).doubts, index)

    section = doubt.section.map(name => renumbered[name])
    link = Link {
      aim: take doubt.aim,
      section,
      order: @doubt_count,
      page: doubt.page,
      line: doubt.line,
      may_loop: doubt.may_loop,
    }

    @doubt_count += 1
    if link.aim is :unknown(key) {
      target = earlier_targets[key] else @add_unknown(survey.unknown_keys.at(key))
      @places.push(Place { target, page: link.page, line: link.line, order: link.order })
    } else {
      @add_link(site, link)
    }
  }

  // Waiting until there are a quarter more keeps all the checks to a few for each link.
  if @waiting.size > @left_waiting + @left_waiting / 4 and @pages.last() is some(latest) {
    @check_sections(site, before: site.pages[latest].file)
  }
}

// Adds what can only be judged once all of the surveys are in.
pub fn Findings.finish(edit self, site: Site) {
  claim @reach.web == old @reach.web and @pages == old @pages
  claim @lists_loops(site)

  @add_table_lines(site)
  @add_refresh_loops(site)
  @check_sections(site, before: site.file_count)
  @waiting.shrink_to_fit()
  @reach.finish()
}

fn Findings.add_table_lines(edit self, site: Site) {
  claim @lists_loops(site)

  doubts = line_checks.doubts(site)
  for index, doubt in doubts {
    invariant every done in doubts[..index] {
      if site.is_loop(done.route) and site.rules.get(done.rule) is some(own) {
        @lists(none, own.line, done.route)
      }
    }

    rule = site.rules[doubt.rule]
    visit = Visit {
      target: rule.source.target(),
      route: doubt.route,
      is_starred: rule.kind.is_folder(),
    }

    @add_link(site, Link {
      aim: :unusual(Box.of(visit)),
      section: line_checks.own_section(rule).map(name => @sections.number(name)),
      order: @doubt_count + index,
      page: none,
      line: rule.line,
    })
  }
}

fn Findings.add_link(edit self, site: Site, take link: Link) {
  claim if (old link).aim.route(site) returns route and site.is_loop(route) {
    @lists((old link).page, (old link).line, route)
  }

  if site.landing(link.aim.route(site)) is :file(file, giver) {
    // As in a browser, the link's section is kept unless a redirect gives another.
    wanted =
      giver.map(rule => @sections.number(site.sent_to(rule).section else [])) else link.section
    if link.may_loop {
      from = site.pages[link.page else panic("a refresh is in a page")].file
      @refreshes.add(from, file, link)
      if wanted is none { return }
    }

    @waiting.push(Waiting {
      file,
      wanted: wanted else panic("a doubt about a file has a section"),
      link,
    })
  } else {
    // The page itself is at fault, so the links to all of its sections belong together.
    @add_broken(site, Link { ..link, section: none })
  }
}

// A refresh on a loop is only listed as that, whatever section it names.
fn Findings.add_refresh_loops(edit self, site: Site) {
  var listed = Set<Int>()
  for link in replace(edit @refreshes, Candidates()).into_loops() {
    listed.add(link.order)
    @add_broken(site, Link { ..link, section: none }, is_refresh_loop: true)
  }

  @waiting.retain(next => not listed.has(next.link.order))
}

// Checks the links to the files before this one, all of whose pages have been added. Only pages
// have sections. In another file, such as a PDF, what follows the # is for its viewer.
fn Findings.check_sections(edit self, site: Site, before: Size) {
  var waiting = @waiting.take()
  waiting.retain(next => {
    // A link to a page that refreshes may be on a loop. The others wait too, to stay in order.
    if next.file >= before or @refreshes.has_any_in(next.file) { return true }
    if @is_page[next.file] and not @sections.has(next.file, next.wanted) {
      @add_broken(site, next.link)
    }

    false
  })

  @left_waiting = waiting.size
  @waiting = waiting
}

fn Findings.add_broken(edit self, site: Site, link: Link, is_refresh_loop: Bool = false) {
  // Such a link never gets the reason of one that goes another way.
  claim if link.aim.route(site) returns route
      and route is :redirect(_) | :local_file | :moved(_, :redirect(_) | :nothing) {
    @lists(link.page, link.line, route)
  }

  // A refresh on a loop never shares its entry with another kind of link to the same address.
  claim @places.last() is some(place) and @broken[place.target].is_refresh_loop == is_refresh_loop

  route = link.aim.route(site)
  section = link.section.map(name => @sections.key(name))
  details = Details { route, section, is_refresh_loop, is_starred: link.aim.is_starred() }
  target = @targets.add(target_keys.key(request_of(site, link.aim), details))
  if target == @broken.size {
    visit = if link.aim is :unusual(first) { some(first) } else { none }
    @broken.push(Broken { visit, route, section: link.section, is_refresh_loop })
  }

  @places.push(Place { target, page: link.page, line: link.line, order: link.order })
}

// Returns the target for a request that matches nothing.
fn Findings.add_unknown(edit self, request: [u8]) -> u32 {
  require request.starts_with("/")
  claim result < @broken.size

  target = @targets.add(request)
  if target == @broken.size {
    @broken.push(Broken { visit: none, route: :nothing, section: none })
  }

  target
}

// Returns the key of the request that a link makes. An unknown one's is in its survey.
fn request_of(site: Site, aim: Aim) -> names.Key {
  match aim {
    :known(key) => site.keys.at(key)
    :unknown(_) => panic("add_unknown lists those")
    :unusual(visit) => match visit.target {
      :inside(address) => address.key()
      :local_file(written) => names.key(written)
      :outside => panic("a link to another site is never broken")
    }
  }
}

// Returns the key of the request that a broken target makes.
pub inline fn Findings.request(self, target: Size) -> [u8] {
  target_keys.request_in(@targets.at(target))
}

pub fn Findings.prefetch(self, targets: [u32]) {
  for target in targets { @broken.prefetch(target) }
  @targets.strings.prefetch(targets)
}

pub fn Findings.target(self, target: Size) -> Target {
  broken = @broken[target]
  var written = if broken.visit is some(visit) {
    copy visit.target
  } else {
    :inside(Address { path: ordinary.spelling(@request(target)) })
  }

  if edit written is :inside(address) {
    address.section = broken.section.map(name => copy @sections.spelling(name))
  }

  written
}

// Returns what a broken target in the site asks the server for.
pub fn Findings.asked(self, target: Size) -> Request {
  :inside(address) = @target(target) else panic("only a link in the site is missing or redirected")
  Request { address, is_starred: @broken[target].visit?.is_starred == true }
}

// Returns each broken target's numbers in `places`, from those that are `listed`.
pub fn Findings.places_by_target(self, listed: [u32]) -> Groups {
  Groups(@broken.size, listed.size, index => @places[listed[index]].target, index => listed[index])
}

// Returns the targets of the `listed` places, those with the most of them first.
pub fn Findings.ranked_targets(self, listed: [u32], places: Groups) -> List<u32> {
  claim every target: u32 { result.count(ranked => ranked == target) <= 1 }
  claim every number in listed { number < @places.size and result.has(@places[number].target) }
  claim every target in result {
    any number in listed { number < @places.size and @places[number].target == target }
  }

  var ranked = List<u32>(), is_ranked = List.filled(@broken.size, false)
  for done, number in listed {
    invariant every target: u32 {
      ranked.count(other => other == target) == Int(is_ranked.get(target) == true)
    }

    invariant every earlier in listed[..done] {
      earlier < @places.size and ranked.has(@places[earlier].target)
    }

    target = @places[number].target
    if not replace(edit is_ranked[target], true) { ranked.push(target) }
  }

  ranked.sort_by_int(target => @places[places.at(target)[0]].order)
  ranked.sort_by(target => @request(target))
  ranked.sort_by_int(target => -places.at(target).size)
  ranked
}

// Returns the pages that no links lead to from home.
pub fn Findings.unreachable_pages(self, site: Site) -> List<u32> {
  claim every page: u32 {
    result.has(page) == (@pages.has(page) and not @reach.web.leads_to(site.pages[page].file))
  }

  @pages.filter(page => not @reach.has(site.pages[page].file))
}
