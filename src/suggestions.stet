// Suggests what a broken link was meant to point to: a file with the same name somewhere else, or
// in another case or format, or else one whose name is a typo or two away.
import parallel
import ./findings { Findings }
import ./names
import ./pages
import ./sections { Sections }
import ./site { Site }
import ./strings { Strings }
import ./title_index { Index, difference, max_suggestions, typo_limit }
import ./trails
import ./typos

// A page with more sections is indexed just once, and not for each link that misses one.
const max_reindexed = 32

pub data Suggestion { file: u32, section: u32? = none }

pub type Suggester {
  pages: Index,
  others: Index,
  long_pages: Map<u32, SectionIndex>,
  index_stems: List<names.Key>,  // the site's index names, in lower case and without extensions
}

pub fn Suggester.new(site: Site, found: Findings) -> Suggester {
  (page_index, other_index) = parallel.both_complete(
    () => index_files(site, found, are_pages: true),
    () => index_files(site, found, are_pages: false),
  )

  var long_pages = Map<u32, SectionIndex>()
  for broken in found.broken {
    :file(file, _) = site.landing(broken.route) else continue
    if found.sections.on(file).size > max_reindexed and not long_pages.has(file) {
      long_pages[file] = SectionIndex(found.sections, file)
    }
  }

  index_stems = site.index_keys.map(key => pages.stem(key).lower_ascii())
  Suggester { pages: page_index, others: other_index, long_pages, index_stems }
}

// Returns the suggestions for each of these broken targets, best first. Their files are looked up
// together, so that the waits for memory overlap.
pub fn Suggester.suggest(
  self,
  site: Site,
  found: Findings,
  targets: [u32],
) -> List<List<Suggestion>> {
  var suggested = List.filled(targets.size, List<Suggestion>())
  var missing_pages = Missing {}, missing_others = Missing {}, near_index = List<NearIndex>()
  for position, target in targets {
    broken = found.broken[target]
    if broken.is_refresh_loop { continue }
    match site.landing(broken.route) {
      :missing(last_rule) => {
        (path_key, request_key) = missing_keys(site, found, target, last_rule) else continue
        path = names.without_zero_width(path_key)
        name = path.cut_last('/').1 else []
        (is_other, is_mistyped) =
          (pages.kind_of(name) is :other, pages.has_mistyped_extension(name))
        edit missing = if is_other { missing_others } else { missing_pages }
        missing.add(position, title(site, path), request_key)
        if is_mistyped {
          missing_pages.add(position, name.cut_last('.').0, request_key)
        }

        if is_other and not is_mistyped or is_index_name(site, name) { continue }

        stem = pages.stem(name).lower_ascii()
        query = request_key[path_key.size..].strip_prefix("?")
        files = @index_pages_like(site, path[..path.size - name.size], stem, query)
        if not files.is_empty() { near_index.push(NearIndex { position, stem, files }) }
      }
      :file(file, giver) => {
        key = if giver is some(rule) {
          names.key(site.sent_to(rule).section else [])
        } else {
          names.key(found.sections.spelling(broken.section else panic("it misses a section")))
        }

        suggested[position] = @sections_like(found.sections, file, key)
      }
      :redirect_loop | :outside | :local_file => {}
    }
  }

  suggest_files(@pages, site, missing_pages, edit suggested)
  suggest_files(@others, site, missing_others, edit suggested)
  for near in near_index { near.put_first(site, found, edit suggested[near.position]) }
  suggested
}

// Returns the folder's index pages whose names are within a typo of this one, extensions aside.
fn Suggester.index_pages_like(
  self,
  site: Site,
  folder: [u8],
  stem: [u8],
  query: [u8]?,
) -> List<u32> {
  var files = List<u32>()
  for rank, index_stem in @index_stems {
    if typos.is_within(index_stem, stem, min(typo_limit(stem.size), 1))
        and site.first_route(concat([folder, site.index_keys[rank]]), query, false).0
          is :file(file) {
      files.push_unique(file)
    }
  }

  files
}

// A missing page whose name is like that of these index pages, in its own folder.
data NearIndex { position: Size, stem: names.Key, files: List<u32> }

// They replace any other folder's index page, but a page with the link's very name is still closer.
fn NearIndex.put_first(self, site: Site, found: Findings, edit suggested: List<Suggestion>) {
  var best = @files.map(file => Suggestion { file })
  for other in suggested {
    name = names.without_zero_width(names.key(site.served_at(other.file).name()))
    if is_index_name(site, name) { continue }
    if found.is_page[other.file] and pages.stem(name).equals_no_case_ascii(@stem) { return }
    best.push_unique(other)
  }

  suggested = best.first_items(max_suggestions)
}

// Missing files, each with its position among the targets. One may come twice, with two titles.
data Missing { positions: List<Size> = [], titles: Strings = Strings(), keys: Strings = Strings() }

fn Missing.add(edit self, position: Size, wanted: [u8], key: [u8]) {
  @positions.push(position)
  @titles.push(wanted.lower_ascii())
  @keys.push(key)
}

// Returns the keys of a missing address, without its query and with it. It's none if what's missing
// is a whole folder.
fn missing_keys(
  site: Site,
  found: Findings,
  target: u32,
  last_rule: u32?,
) -> (names.Key, names.Key)? {
  if found.broken[target].aim is :unknown(_) {
    return (found.request(target), found.request(target))
  }

  end = trails.missing_end(site, found.asked(target), last_rule)
  if end.is_starred { none } else { (names.key(end.address.path), end.address.key()) }
}

fn suggest_files(files: Index, site: Site, missing: Missing, edit suggested: [List<Suggestion>]) {
  closest = files.closest_titles(missing.titles)
  site.keys.strings.prefetch(files.first_candidates(closest.flatten()))
  for index, position in missing.positions {
    key = missing.keys.at(index)
    best = files.best(closest[index], key, file => difference(site.keys.at(file), key))
    for file in best { suggested[position].push_unique(Suggestion { file }) }
    suggested[position].truncate(max_suggestions)
  }
}

fn Suggester.sections_like(self, sections: Sections, file: u32, key: [u8]) -> List<Suggestion> {
  best =
    @long_pages.get(file)?.best(sections, key) else SectionIndex(sections, file).best(sections, key)
  best.map(section => Suggestion { file, section })
}

fn index_files(site: Site, found: Findings, are_pages: Bool) -> Index {
  var files = List<u32>()
  for file in 0..(if found.broken.is_empty() { 0 } else { site.file_count }) {
    // A link to a file that's redirected wouldn't reach it, and might be broken too.
    if found.is_page[file] == are_pages and not site.is_redirected(file) { files.push(u32(file)) }
  }

  Index(
    files,
    (file, edit titles) => if site.is_ordinary(file) {
      titles.push(title(site, site.keys.at(file)))
    } else {
      titles.push(title(site, names.without_zero_width(names.key(site.address(file).path))))
    },
    file => copy site.keys.at(file),
  )
}

// A file's name without its extension. An index page goes by its folder's name.
fn title(site: Site, path_key: [u8]) -> [u8] {
  from path_key

  (folder, some(name)) = path_key.cut_last('/') else panic("a path begins with a slash")
  if name.is_empty() or is_index_name(site, name) {
    return folder.trim_end_chars("/").cut_last('/').1 else []
  }

  pages.stem(name)
}

fn is_index_name(site: Site, name: [u8]) -> Bool {
  site.index_keys.any(key => key.size == name.size and name.equals_no_case_ascii(key))
}

// `spelled` has the last of the page's names for each of its sections' keys.
type SectionIndex { index: Index, spelled: Map<u32, u32> }

fn SectionIndex.new(sections: Sections, file: u32) -> SectionIndex {
  var spelled = Map<u32, u32>()
  for name in sections.on(file) { spelled[sections.key(name)] = name }
  numbers = List.filled_by(spelled.size, number => u32(number))
  index = Index(
    numbers,
    (number, edit titles) => titles.push(
      names.without_zero_width(sections.spelling(spelled.key_at(number)))
    ),
    number => copy sections.spelling(spelled.key_at(number)),
  )

  SectionIndex { index, spelled }
}

fn SectionIndex.best(self, sections: Sections, key: [u8]) -> List<u32> {
  var wanted = Strings()
  wanted.push(names.without_zero_width(key).lower_ascii())
  closest = @index.closest_titles(wanted)[0]
  best =
    @index.best(closest, key, number => difference(sections.spelling(@spelled.key_at(number)), key))
  best.map(number => @spelled.value_at(number))
}
