// The plain version of findings.stet, for plain_report.
import graph
import ./addresses { Address, Target }
import ./names
import ./plain_site { Landing, Site }
import ./plain_surveys { Survey, Visit }

pub type Fault =
  | missing(Address)
  | empty_folder
  | no_section(page: Size, section: List<u8>)
  | redirect_loop
  | refresh_loop
  | local_file

// Where a link is written: in the page that's `saved_as` this, or else in the redirect table.
// `order` counts the broken links before it.
pub data Place { saved_as: Text?, line: Int, order: Int }

pub data Broken {
  target: Target,
  via: Size?,
  is_starred: Bool,
  fault: Fault,
  places: List<Place> = [],
}

// A page's sections, by their keys.
pub type Sections = Map<names.Key, List<u8>>

// Has an entry for each file that's a page.
pub type SectionsByPage = Map<Size, Sections>

pub fn sections_by_page(surveys: [Survey]) -> SectionsByPage {
  var by_page = SectionsByPage()
  for survey in surveys {
    edit sections = by_page.get_or_insert(survey.file, Sections())
    for name in survey.sections { sections[names.key(name)] = name }
  }

  by_page
}

// Returns the broken links by target, those with the most links first. Each line of the redirect
// table counts as a link to its old address, so a loop is found even if no page links to it.
// Also returns how many links were left out.
pub fn broken_links(
  site: Site,
  surveys: [Survey],
  sections: SectionsByPage,
  archives: [Text],
) -> (List<Broken>, Int) {
  var groups = Groups {}
  for survey in surveys {
    for visit in survey.doubtful {
      is_on_loop = visit.loads is some(file) and loaded_from(file, surveys).has(survey.file)
      fault = if is_on_loop { some(Fault.refresh_loop) } else { fault_of(visit.landing, sections) }
      groups.add_if_broken(visit, survey.saved_as, fault)
    }
  }

  for rule in site.rules {
    if rule.is_exception { continue }
    given = if not rule.is_followed and rule.target is :inside(to) { to.section } else { none }
    target = Target.inside(Address { ..rule.source, section: given })
    visit = Visit {
      line: rule.line,
      target,
      via: site.first_rule(target, rule.is_folder),
      landing: site.trail(target, rule.is_folder).landing,
      is_starred: rule.is_folder,
    }

    if visit.landing is :folder(end) and site.holds_anything(end) { continue }
    groups.add_if_broken(visit, none, fault_of(visit.landing, sections))
  }

  var entries = groups.by_target.into_list()
  for edit entry in entries {
    entry.1.places = entry.1.places.filter(place => is_listed(site, archives, entry.1.fault, place))
  }

  entries.retain(entry => not entry.1.places.is_empty())
  entries.sort_by(((key, broken)) => (-broken.places.size, key.request[..], broken.places[0].order))
  (entries.map(entry => entry.1), groups.count - entries.sum(entry => entry.1.places.size))
}

fn is_listed(site: Site, archives: [Text], fault: Fault, place: Place) -> Bool {
  if place.saved_as is some(name) {
    return fault is :refresh_loop or not is_archived(site.keys_of(name), archives)
  }

  sources = site.rules.filter(rule => rule.line == place.line).map(rule => rule.source.key())
  fault is :redirect_loop or not is_archived(sources, archives)
}

pub fn is_archived(keys: [names.Key], archives: [Text]) -> Bool {
  keys.any(key => archives.any(folder => key.starts_with(names.key(folder))))
}

// Returns the file, and all that its instant refreshes lead on to.
fn loaded_from(start: Size, surveys: [Survey]) -> Set<Size> {
  graph.reachable([start], file => {
    surveys
      .filter(survey => survey.file == file)
      .flat_map(survey => survey.doubtful.filter_map(visit => visit.loads))
  })
}

data GroupKey {
  request: names.Key,
  section: names.Key?,
  via: Size?,
  is_local: Bool = false,
  is_starred: Bool = false,
  is_refresh_loop: Bool = false,
}

type Groups { by_target: Map<GroupKey, Broken> = Map(), count: Int = 0 }

fn Groups.add_if_broken(edit self, visit: Visit, saved_as: Str?, found: Fault?) {
  fault = found else return

  // If the page itself is at fault, the links to all of its sections belong together.
  var target = visit.target
  if edit target is :inside(address) and fault is not :no_section(_, _) { address.section = none }
  key = GroupKey {
    ..group_key(target, visit.via),
    is_starred: visit.is_starred,
    is_refresh_loop: fault is :refresh_loop,
  }

  edit broken = @by_target.get_or_insert(key, Broken {
    target,
    via: visit.via,
    is_starred: visit.is_starred,
    fault,
  })

  broken.places.push(Place { saved_as, line: visit.line, order: @count })
  @count += 1
}

fn group_key(target: Target, via: Size?) -> GroupKey {
  match target {
    :inside(address) => {
      GroupKey {
        request: address.key(),
        section: address.section.map(name => names.key(name)),
        via,
      }
    }
    :local_file(link) => GroupKey { request: names.key(link), section: none, via, is_local: true }
    :outside => panic("a link to another site is never broken")
  }
}

fn fault_of(landing: Landing, sections: SectionsByPage) -> Fault? {
  match landing {
    :missing(address) => :missing(address)
    :folder(_) => :empty_folder
    :redirect_loop => :redirect_loop
    :local_file => :local_file
    :outside | :file(_, none) => none

    // Only pages have sections. In another file, such as a PDF, what follows the # is for its
    // viewer.
    :file(file, some(section)) => {
      if has_section(try sections.get(file), section) { none } else { :no_section(file, section) }
    }
  }
}

// Every page has "#" and "#top". What follows ":~:" is text for the browser to highlight.
fn has_section(sections: Sections, fragment: [u8]) -> Bool {
  name = fragment.cut_bytes(":~:").0
  name.is_empty() or name.equals_no_case_ascii("top") or sections.has(names.key(name))
}

// Returns the saved names of the pages that no links lead to from `home`.
pub fn unreachable_pages(site: Site, surveys: [Survey], home: Size) -> List<Text> {
  var leads_to = List.filled(site.files.size, List<u32>())
  for survey in surveys {
    leads_to[survey.file].append(survey.leads_to.map(file => u32(file)))
  }

  is_reached = graph.Graph.of_u32_lists(leads_to).reached([home])
  surveys.filter_map(survey => if is_reached[survey.file] { none } else { some(survey.saved_as) })
}
