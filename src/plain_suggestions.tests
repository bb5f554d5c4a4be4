// The plain version of suggestions.stet, for plain_report.
import parallel
import ./addresses { Address, Target }
import ./plain_findings { Broken, SectionsByPage }
import ./file_names
import ./names
import ./pages
import ./plain_site { Site }
import ./plain_typos

const max_suggestions = 3

// Returns the suggestions for each broken target, best first.
pub fn suggest(site: Site, sections: SectionsByPage, broken: [Broken]) -> List<List<Address>> {
  page_index = index_files(site, file => sections.has(file))
  other_index = index_files(site, file => not sections.has(file))
  var section_indexes = Map<Size, Index>()
  for group in broken {
    :no_section(page, _) = group.fault else continue
    if not section_indexes.has(page) { section_indexes[page] = index_sections(sections[page]) }
  }

  parallel.map(broken, group => match group.fault {
    :missing(address) => {
      name = simplified(names.key(address.name()))
      index = if pages.kind_of(name) is :other { other_index } else { page_index }
      var files = index.best(title(site, address), address.key())
      if pages.has_mistyped_extension(name) {
        as_page = page_index.best(name.cut_last('.').0, address.key())
        files = if pages.kind_of(name) is :other { as_page + files } else { files + as_page }
      }

      own = own_index_pages(site, address)
      others = files.filter(file => not is_index(site, served_name(site, file)))
      has_namesake = others.any(
        file => sections.has(file) and pages.stem(served_name(site, file)) == pages.stem(name)
      )
      if not own.is_empty() and not has_namesake { files = own + others }
      Set.of(files).keys().first_items(max_suggestions).map(file => site.files[file].address)
    }
    :no_section(page, section) => {
      key = names.key(section)
      section_indexes[page].best(simplified(key), key).map(number => {
        Address { ..site.files[page].address, section: sections[page].value_at(number) }
      })
    }
    :empty_folder | :redirect_loop | :refresh_loop | :local_file => List<Address>()
  })
}

// The index pages of a missing page's folder, if their names are a typo away from its own.
fn own_index_pages(site: Site, missing: Address) -> List<Size> {
  name = simplified(names.key(missing.name()))
  is_page = pages.kind_of(name) is not :other or pages.has_mistyped_extension(name)
  if not is_page or is_index(site, name) { return [] }
  (stem, folder) = (pages.stem(name), names.without_zero_width(missing.folder()))
  site.index_keys.filter_map(key => {
    _ = try plain_typos.closest([pages.stem(key).lower_ascii()], stem, Int(stem.size >= 3)).first()
    page = Target.inside(Address { path: folder + key, query: missing.query })
    if site.first_rule(page) is none and site.follow(page) is :file(file, _) {
      some(file)
    } else {
      none
    }
  })
}

fn served_name(site: Site, file: Size) -> names.Key {
  simplified(names.key(file_names.served_at(site.files[file].address).name()))
}

fn is_index(site: Site, name: [u8]) -> Bool {
  site.index_keys.any(index_key => name.equals_no_case_ascii(index_key))
}

// A file or a section, by its number. It's looked up by its title, and ranked by its whole key.
data Candidate { number: Size, key: names.Key }
type Index { titles: List<names.Key>, candidates: Map<names.Key, List<Candidate>> }

fn Index.new(take candidates: Map<names.Key, List<Candidate>>) -> Index {
  Index { titles: candidates.keys().sorted(), candidates }
}

fn index_files(site: Site, is_wanted: fn(Size) -> Bool) -> Index {
  var candidates = Map<names.Key, List<Candidate>>()
  for number, file in site.files {
    // A link to a file that's redirected wouldn't reach it, and might be broken too.
    if not is_wanted(number) or site.first_rule(:inside(file.address)) is not none { continue }
    candidate = Candidate { number, key: file.address.key() }
    candidates.get_or_insert(title(site, file.address), []).push(candidate)
  }

  Index(candidates)
}

fn index_sections(sections: plain_findings.Sections) -> Index {
  var candidates = Map<names.Key, List<Candidate>>()
  for number, key in sections.keys() {
    candidates.get_or_insert(simplified(key), []).push(Candidate { number, key })
  }

  Index(candidates)
}

fn simplified(key: [u8]) -> names.Key { key.lower_ascii().replace("\u{200b}", "") }

// A file's name in lower case, without its extension. An index page goes by its folder's name.
fn title(site: Site, address: Address) -> names.Key {
  name = simplified(names.key(address.name()))
  if name.is_empty() or is_index(site, name) {
    return simplified(names.key(address.folder())).trim_end_chars("/").cut_last('/').1 else []
  }

  pages.stem(name)
}

fn Index.best(self, wanted_title: [u8], wanted_key: [u8]) -> List<Size> {
  // A short name is a typo or two away from too many others.
  limit = min(wanted_title.size / 3, 2)
  var best = List<(Int, Size)>()
  for found in plain_typos.closest(@titles, wanted_title, limit) {
    for candidate in @candidates[@titles[found]] {
      ranked = (difference(candidate.key, wanted_key), candidate.number)
      best.insert(best.partition_point(other => other < ranked), ranked)
      best.truncate(max_suggestions)
    }
  }

  best.map(ranked => ranked.1)
}

// Counts the bytes that are left in both keys after taking off the start and the end that they
// share.
fn difference(first: [u8], second: [u8]) -> Int {
  start = first.common_prefix(second).size
  var first_end = first.size, second_end = second.size
  while first_end > start
      and second_end > start
      and first[first_end - 1] == second[second_end - 1] {
    first_end -= 1
    second_end -= 1
  }

  first_end + second_end - 2 * start
}
