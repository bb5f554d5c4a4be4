// Builds and surveys a small site in memory, for the tests of single modules.
import system
import ./file_names { Run }
import ./findings { Findings }
import ./redirects
import ./site { Site }
import ./surveys { Surveyor }

// Each has its path and its contents.
pub type Files = List<(Text, Text)>

pub fn site_of(
  paths: [Text],
  redirect_table: Str,
  take hosts: List<Text> = [],
  index_names: [Text] = [],
) -> Site {
  raw_paths = paths.map(path => system.raw_name_bytes(path))
  var served = Site([Run([], raw_paths.map(path => path[..]))], hosts, index_names)
  served.add_rules(redirects.parse(redirect_table, served.hosts))
  served
}

// `contents` has the text of each of the site's pages. The first file is home.
pub fn survey(served: Site, contents: [Text], is_one_batch: Bool = true) -> Findings {
  var found = Findings(served, if contents.is_empty() { none } else { 0 })
  var surveyor = Surveyor(served)
  for page, text in contents {
    surveyor.add_page(served, u32(page), copy text.bytes)
    if not is_one_batch {
      found.add(served, replace(edit surveyor, Surveyor(served)).finish())
    }
  }

  found.add(served, surveyor.finish())
  found.finish(served)
  found
}

pub fn refresh(content: Str) -> Text { `<meta http-equiv="refresh" content="` + content + `">` }
