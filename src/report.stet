// Writes the report that the webmaster reads.
import system
import ./addresses { Address, Target }
import ./findings { Broken, Fault }
import ./names
import ./site { Site }
import ./suggestions
import ./surveys { Survey }

pub data Report { text: Text, is_clean: Bool }

// Each redirect of a long chain has its own entry, so showing whole chains would square the report.
const max_shown_hops = 8

// `table_name` is what to call the redirect table's file. With no `home`, it only reports the
// broken links, which may show why there's none.
pub fn write(site: Site, surveys: [Survey], home: Size?, table_name: Str) -> Report {
  sections = findings.sections_by_page(surveys)
  broken = findings.broken_links(site, surveys, sections)
  suggested = suggestions.suggest(site, sections, broken)
  unreachable = home.map(page => findings.unreachable_pages(site, surveys, page))

  var text = ""
  if not broken.is_empty() { text.add("Broken links\n\n") }
  for index, group in broken { text.add(entry(site, group, suggested[index], table_name)) }
  if unreachable is some(saved_names) and not saved_names.is_empty() {
    text.add("Pages that can't be reached from home\n\n")
    for name in saved_names { text.add("  {file_name(name)}\n") }
    text.add("\n")
  }

  text.add(summary(surveys, broken, unreachable?.size))
  Report { text, is_clean: broken.is_empty() and unreachable?.size == 0 }
}

fn entry(site: Site, broken: Broken, suggested: [Address], table_name: Str) -> Text {
  var text = "{target_name(broken.target)}: {reason(broken.fault)}\n"
  if broken.via is some(rule) { text.add("  redirects to {hops(site, rule).join(" -> ")}\n") }
  for address in suggested { text.add("  try {address.display()}\n") }
  for place in broken.places {
    text.add("  from {file_name(place.saved_as else table_name)}:{place.line}\n")
  }

  text + "\n"
}

table reason(fault: Fault) -> Str {
  :missing(_)       => "not found"
  :no_section(_, _) => "no such section"
  :redirect_loop    => "redirect loop"
  :local_file       => "a file on the author's computer"
}

// Returns the addresses that a chain goes through, until it ends or comes back on itself.
fn hops(site: Site, first: Size) -> List<Text> {
  var shown = List<Text>(), followed = List<Size>(), next = some(first)
  while next is some(rule) and not followed.has(rule) {
    if shown.size == max_shown_hops { return shown + ["..."] }
    shown.push(target_name(site.rules[rule].target))
    followed.push(rule)
    next = site.next_rule[rule]
  }

  shown
}

fn target_name(target: Target) -> Text {
  match target {
    :inside(address) => address.display()
    :local_file(link) => names.display(link)
    :outside => "another site"
  }
}

fn file_name(saved_as: Str) -> Text { names.display(system.raw_name_bytes(saved_as)) }

fn summary(surveys: [Survey], broken: [Broken], unreachable_count: Int?) -> Text {
  """
    Pages: {surveys.size}
    Links: {surveys.sum(survey => survey.link_count)}
    Links that leave the site (not checked): {surveys.sum(survey => survey.outside_count)}
    Broken targets: {broken.size}
    Unreachable pages: {unreachable_count.map(count => "{count}") else "not checked"}

    """
}
