// The plain version of the whole check, whose report the program has to match byte for byte.
import system
import ./addresses { Address, Target }
import ./plain_findings { Broken, Fault }
import ./names
import ./pages
import ./plain_redirects
import ./plain_site { Site }
import ./plain_suggestions
import ./plain_surveys { Survey }

// Each redirect of a long chain has its own entry, so showing whole chains would square the report.
const max_shown_hops = 8

// `saved` has the path and the contents of each file. Home is "/", and the table is called "table".
// Each of the `archives` has its final slash, and no escapes.
pub fn check(
  saved: Map<Text, List<u8>>,
  redirect_table: [u8],
  hosts: [Text],
  index_names: [Text],
  archives: [Text],
) -> Text {
  site =
    Site(saved.keys().sorted(), plain_redirects.parse(redirect_table, hosts), hosts, index_names)
  var surveys = List<Survey>()
  for number, file in site.files {
    for name in file.saved_as {
      kind = pages.kind_of(names.unescape(name.cut_last('/').1 else name))
      if kind is :page or kind is :unknown and pages.begins_with_tag(saved[name]) {
        surveys.push(plain_surveys.survey(site, number, name, saved[name]))
      }
    }
  }

  landing = site.follow(:inside(addresses.root()))
  home = surveys.first_where(survey => landing is :file(file, _) and file == survey.file)?.file
  write(site, surveys, home, archives, "table")
}

fn write(site: Site, surveys: [Survey], home: Size?, archives: [Text], table_name: Str) -> Text {
  sections = plain_findings.sections_by_page(surveys)
  (broken, links_left_out) = plain_findings.broken_links(site, surveys, sections, archives)
  suggested = plain_suggestions.suggest(site, sections, broken)
  lost = home.map(page => plain_findings.unreachable_pages(site, surveys, page))
  unreachable = lost?.filter(name => not plain_findings.is_archived(site.keys_of(name), archives))
  left_out = links_left_out + (lost?.size else 0) - (unreachable?.size else 0)

  var text = ""
  if not broken.is_empty() { text.add("Broken links\n\n") }
  for index, group in broken { text.add(entry(site, group, suggested[index], table_name)) }
  if unreachable is some(saved_names) and not saved_names.is_empty() {
    text.add("Pages that can't be reached from home\n\n")
    for name in saved_names { text.add("  {file_name(name)}\n") }
    text.add("\n")
  }

  text.add(summary(surveys, broken, unreachable?.size))
  if not archives.is_empty() { text.add("Left out (archived): {left_out}\n") }
  text
}

fn entry(site: Site, broken: Broken, suggested: [Address], table_name: Str) -> Text {
  var text = "{target_name(broken.target)}: {reason(broken.fault)}\n"
  if broken.via is not none {
    text.add("  redirects to {hops(site, broken).join(" -> ")}\n")
  }

  for address in suggested { text.add("  try {address.display()}\n") }
  for place in broken.places {
    text.add("  from {file_name(place.saved_as else table_name)}:{place.line}\n")
  }

  text + "\n"
}

table reason(fault: Fault) -> Str {
  :missing(_)       => "not found"
  :empty_folder     => "not found"
  :no_section(_, _) => "no such section"
  :redirect_loop    => "redirect loop"
  :refresh_loop     => "refresh loop"
  :local_file       => "a file on the author's computer"
}

// Returns the addresses that a chain goes through, until it ends or comes back on itself.
fn hops(site: Site, broken: Broken) -> List<Text> {
  var shown = List<Text>()
  all = site.trail(broken.target, broken.is_starred).hops
  for index, hop in all {
    if all[..index].any(earlier => earlier.from == hop.from) { break }
    if shown.size == max_shown_hops { return shown + ["..."] }
    shown.push(target_name(hop.to))
  }

  shown
}

fn target_name(target: Target) -> Text {
  match target {
    :inside(address) => address.display()
    :local_file(link) => names.display(link)
    :outside => "another site"
  }
}

fn file_name(saved_as: Str) -> Text { names.display(system.raw_name_bytes(saved_as)) }

fn summary(surveys: [Survey], broken: [Broken], unreachable_count: Int?) -> Text {
  """
    Pages: {surveys.size}
    Links: {surveys.sum(survey => survey.link_count)}
    Links that leave the site (not checked): {surveys.sum(survey => survey.outside_count)}
    Broken targets: {broken.size}
    Unreachable pages: {unreachable_count.map(count => "{count}") else "not checked"}

    """
}
