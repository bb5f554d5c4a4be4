// Suggests what a broken link was meant to point to: a file with the same name somewhere else, or
// in another case or format, or else one whose name is a typo or two away. titles.stet says how the
// names are compared.
import parallel
import ./findings { Broken, Findings }
import ./names
import ./pages
import ./sections { Sections }
import ./site { Site }
import ./strings { Strings }
import ./title_index { Index, difference, max_suggestions }
import ./titles { IndexNames, folded }
import ./trails

// A page with more sections is indexed just once, and not for each link that misses one.
const max_reindexed = 32

pub data Suggestion { file: u32, section: u32? = none }

pub type Suggester {
  pages: Index,
  others: Index,
  long_pages: Map<u32, SectionIndex>,
  index_names: IndexNames,
}

pub fn Suggester.new(site: Site, found: Findings) -> Suggester {
  index_names = IndexNames(site.index_keys)
  (page_index, other_index) = parallel.both_complete(
    () => index_files(site, found, index_names, are_pages: true),
    () => index_files(site, found, index_names, are_pages: false),
  )

  var long_pages = Map<u32, SectionIndex>()
  for broken in found.broken {
    :file(file, _) = site.landing(broken.route) else continue
    if found.sections.on(file).size > max_reindexed and not long_pages.has(file) {
      long_pages[file] = SectionIndex(found.sections, file)
    }
  }

  Suggester { pages: page_index, others: other_index, long_pages, index_names }
}

fn index_files(site: Site, found: Findings, index_names: IndexNames, are_pages: Bool) -> Index {
  var files = List<u32>()
  for file in 0..(if found.broken.is_empty() { 0 } else { site.file_count }) {
    // A link to a file that's redirected wouldn't reach it, and might be broken too.
    if found.is_page[file] == are_pages and not site.is_redirected(file) { files.push(u32(file)) }
  }

  Index(
    files,
    (file, edit batch) => batch.push(index_names.title(folded_path(site, file))),
    file => copy site.keys.at(file),
  )
}

fn folded_path(site: Site, file: u32) -> names.Key {
  if site.is_ordinary(file) { return folded(site.keys.at(file)) }
  folded(names.key(site.address(file).path))
}

// Returns the suggestions for each of these broken targets, best first.
pub fn Suggester.suggest(
  self,
  site: Site,
  found: Findings,
  targets: [u32],
) -> List<List<Suggestion>> {
  all_missing = targets.map(target => @missing_file(site, found, target))
  like_pages = @files_like(site, all_missing, are_pages: true)
  like_others = @files_like(site, all_missing, are_pages: false)
  List.filled_by(targets.size, position => {
    missing = all_missing[position]
      else return @sections_for(site, found.sections, found.broken[targets[position]])
    by_title = first_few(like_pages[position], like_others[position])
    @with_own_index_pages(site, found, missing, by_title).map(file => Suggestion { file })
  })
}

fn first_few(best: [u32], next: [u32]) -> List<u32> {
  var files = List<u32>()
  for file in best { files.push_unique(file) }
  for file in next { files.push_unique(file) }
  files.truncate(max_suggestions)
  files
}

// A file that isn't there. `request` is the key of its address, which begins with that of its path.
data Missing {
  request: names.Key,
  path_size: Size,
  folded_path: names.Key,
  is_page: Bool,      // whether its name could be a page's
  is_mistyped: Bool,  // whether its extension seems meant as a page's
}

fn Missing.new(take request: names.Key, path_size: Size) -> Missing {
  path = folded(request[..path_size])
  name = last_name(path)
  (is_page, is_mistyped) = (pages.kind_of(name) is not :other, pages.has_mistyped_extension(name))
  Missing { request, path_size, folded_path: path, is_page, is_mistyped }
}

fn last_name(path: [u8]) -> [u8] { path.cut_last('/').1 else [] }

// Returns the titles to look it up by, among the pages or else among the other files.
fn Missing.titles(self, index_names: IndexNames, are_pages: Bool) -> List<[u8]> {
  var wanted = List<[u8]>()
  if @is_page == are_pages { wanted.push(index_names.title(@folded_path)) }
  if @is_mistyped and are_pages { wanted.push(last_name(@folded_path).cut_last('.').0) }
  wanted
}

// It's none if the target is broken in another way, or if what's missing is a whole folder.
fn Suggester.missing_file(self, site: Site, found: Findings, target: u32) -> Missing? {
  broken = found.broken[target]
  :missing(last_rule) = site.landing(broken.route) else return none
  if broken.is_unknown() {
    return Missing(found.request(target), found.request(target).size)
  }

  end = trails.missing_end(site, found.asked(target), last_rule)
  if end.is_starred { return none }
  Missing(end.address.key(), names.key(end.address.path).size)
}

// Returns the closest pages, or else the closest other files, for each that's missing. They're
// looked up together, so that the waits for memory overlap.
fn Suggester.files_like(
  self,
  site: Site,
  all_missing: [Missing?],
  are_pages: Bool,
) -> List<List<u32>> {
  var wanted = Strings(), askers = List<(Size, [u8])>()
  for position, entry in all_missing {
    missing = entry else continue
    for title in missing.titles(@index_names, are_pages) {
      wanted.push(title)
      askers.push((position, missing.request))
    }
  }

  index = if are_pages { @pages } else { @others }
  closest = index.closest_titles(wanted)
  site.keys.strings.prefetch(index.first_candidates(closest.flatten()))
  var files = List.filled(all_missing.size, List<u32>())
  for number, (position, key) in askers {
    files[position].append(
      index.best(closest[number], key, file => difference(site.keys.at(file), key))
    )
  }

  files
}

// A page whose name is a typo of an index page's gets its own folder's first, and no other
// folder's. But a page that has its very name is closer still.
fn Suggester.with_own_index_pages(
  self,
  site: Site,
  found: Findings,
  missing: Missing,
  take by_title: List<u32>,
) -> List<u32> {
  own = @own_index_pages(site, missing)
  if own.is_empty() { return by_title }
  others = by_title.filter(file => not @index_names.has(folded_name(site, file)))
  if others.any(file => is_namesake(site, found, file, missing)) { return by_title }
  first_few(own, others)
}

fn Suggester.own_index_pages(self, site: Site, missing: Missing) -> List<u32> {
  if not (missing.is_page or missing.is_mistyped) { return [] }
  path = missing.request[..missing.path_size]
  folder = path[..path.cut_last('/').0.size + 1]
  query = missing.request[path.size..].strip_prefix("?")
  @index_names.paths_near(folder, last_name(missing.folded_path)).filter_map(near => {
    if site.first_route(near, query, false).0 is :file(file) { some(file) } else { none }
  })
}

fn is_namesake(site: Site, found: Findings, file: u32, missing: Missing) -> Bool {
  found.is_page[file]
    and pages.stem(folded_name(site, file)) == pages.stem(last_name(missing.folded_path))
}

fn folded_name(site: Site, file: u32) -> names.Key {
  folded(names.key(site.served_at(file).name()))
}

// It's empty unless the target misses a section.
fn Suggester.sections_for(
  self,
  site: Site,
  sections: Sections,
  broken: Broken,
) -> List<Suggestion> {
  if broken.is_refresh_loop { return [] }
  :file(file, giver) = site.landing(broken.route) else return []
  key = if giver is some(rule) {
    names.key(site.sent_to(rule).section else [])
  } else {
    names.key(sections.spelling(broken.section else panic("it misses a section")))
  }

  best =
    @long_pages.get(file)?.best(sections, key) else SectionIndex(sections, file).best(sections, key)
  best.map(section => Suggestion { file, section })
}

// `spelled` has the last of the page's names for each of its sections' keys.
type SectionIndex { index: Index, spelled: Map<u32, u32> }

fn SectionIndex.new(sections: Sections, file: u32) -> SectionIndex {
  var spelled = Map<u32, u32>()
  for name in sections.on(file) { spelled[sections.key(name)] = name }
  numbers = List.filled_by(spelled.size, number => u32(number))
  index = Index(
    numbers,
    (number, edit batch) => batch.push(folded(sections.spelling(spelled.key_at(number)))),
    number => copy sections.spelling(spelled.key_at(number)),
  )

  SectionIndex { index, spelled }
}

fn SectionIndex.best(self, sections: Sections, key: [u8]) -> List<u32> {
  var wanted = Strings()
  wanted.push(folded(key))
  closest = @index.closest_titles(wanted)[0]
  best =
    @index.best(closest, key, number => difference(sections.spelling(@spelled.key_at(number)), key))
  best.map(number => @spelled.value_at(number))
}
