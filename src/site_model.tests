// Makes up a small site, and works out its report from the spec's rules, without any of the
// program's code. A page is known by its place in `paths`, and the first is home.
import random

const paths: List<Text> = ["index.html", "ข่าว.html", "กอง/แผน.html", "กอง/a b.html", "เขต.html"]

type Link { to: Size, wants_section: Bool, is_commented: Bool }
type Redirect { to: Size, is_from_tis_620: Bool, is_to_tis_620: Bool }
type Page { is_saved: Bool, has_section: Bool, links: List<Link>, redirect: Redirect? }
pub type Model { pages: List<Page> }

pub fn generate(edit rng: random.Rng) -> Model {
  var pages = List<Page>()
  for number in 0..paths.size {
    links = List.filled_by(rng.below(5), _ => Link {
      to: rng.below(paths.size),
      wants_section: rng.below(3) == 0,
      is_commented: rng.below(4) == 0,
    })

    redirect = Redirect {
      to: rng.below(paths.size),
      is_from_tis_620: rng.below(4) == 0,
      is_to_tis_620: rng.below(4) == 0,
    }

    is_redirected = number > 0 and rng.below(3) == 0
    pages.push(Page {
      is_saved: number == 0 or rng.below(4) > 0,
      has_section: rng.below(2) == 0,
      links,
      redirect: if is_redirected { redirect } else { none },
    })
  }

  Model { pages }
}

// Returns the files of the folder "site", and the redirect table "table".
pub fn Model.files(self, edit rng: random.Rng) -> List<(Text, Text)> {
  var files = List<(Text, Text)>(), redirects = ""
  for number, page in @pages {
    if page.redirect is some(redirect) {
      redirects.add("/{spell_in(paths[number], redirect.is_from_tis_620, edit rng)}\t")
      redirects.add("/{spell_in(paths[redirect.to], redirect.is_to_tis_620, edit rng)}")
    }

    redirects.add("\n")
    var contents = if page.has_section { "<p id='{spell("สรุป", edit rng)}'>" } else { "" }
    for link in page.links {
      start = if rng.below(2) == 0 { "/" } else if paths[number].has('/') { "../" } else { "" }
      section = if link.wants_section { "#{spell("สรุป", edit rng)}" } else { "" }
      tag = "<a href='{start}{spell(paths[link.to], edit rng)}{section}'>"
      contents.add(if link.is_commented { "<!-- <b> {tag} -->\n" } else { "{tag}\n" })
    }

    if page.is_saved { files.push(("site/{paths[number]}", contents)) }
  }

  files + [("table", redirects)]
}

fn spell(name: Str, edit rng: random.Rng) -> Text {
  is_tis_620 = rng.below(4) == 0
  spell_in(name, is_tis_620, edit rng)
}

// Escapes the name in TIS-620, or some of its characters in UTF-8.
fn spell_in(name: Str, is_tis_620: Bool, edit rng: random.Rng) -> Text {
  var spelled = ""
  for char in name.chars {
    if is_tis_620 and Int(char) > 0x0e00 {
      spelled.add("%{(Int(char) - 0x0e00 + 0xa0).hex(2)}")
    } else if char != '/' and rng.below(2) == 0 {
      spelled.add("{char}".percent_encode())
    } else {
      spelled.push_char(char)
    }
  }

  spelled
}

// A redirect from a name to itself in the other encoding doesn't count.
fn Model.next(self, from: Size) -> Size? {
  redirect = try @pages[from].redirect
  only_recodes = redirect.to == from and redirect.is_from_tis_620 != redirect.is_to_tis_620
  if only_recodes { none } else { redirect.to }
}

// Returns none for a loop.
fn Model.landing(self, start: Size) -> Size? {
  var at = start
  for _ in 0..100 { at = @next(at) else return at }
  none
}

fn Model.complaint(self, to: Size, wants_section: Bool) -> Text? {
  end = @landing(to) else return "/{paths[to]}: redirect loop"
  if not @pages[end].is_saved { return "/{paths[to]}: not found" }
  if wants_section and not @pages[end].has_section { return "/{paths[to]}#สรุป: no such section" }
  none
}

// Returns the report's heading for each broken target with its places, all sorted.
pub fn Model.broken(self) -> List<(Text, List<Text>)> {
  var places = Map<Text, List<Text>>()
  for number, page in @pages {
    if page.redirect is not none and @complaint(number, false) is some(heading) {
      places.get_or_insert(heading, []).push("table:{number + 1}")
    }

    for index, link in page.links {
      if link.is_commented or not page.is_saved { continue }
      heading = @complaint(link.to, link.wants_section) else continue
      places.get_or_insert(heading, []).push("{paths[number]}:{index + 1}")
    }
  }

  places.map((heading, found) => (heading, found.sorted())).sorted()
}

pub fn Model.unreachable(self) -> List<Text> {
  var reached: List<Size> = [0]
  for _ in paths {
    for number, page in @pages {
      if not (page.is_saved and reached.has(number)) { continue }
      for link in page.links {
        if not link.is_commented and @landing(link.to) is some(end) { reached.push(end) }
      }
    }
  }

  var left = List<Text>()
  for number, page in @pages {
    if page.is_saved and not reached.has(number) { left.push(paths[number]) }
  }

  left.sorted()
}
