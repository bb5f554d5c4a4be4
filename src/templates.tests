import random
import ./plain_scan
import ./tag_soup

fn marks_after(template: [u8], page: [u8]) -> List<Mark> {
  var templates = Templates(), scan = Scan {}
  templates.keep(template, none, (_, marks) => marks.map(_ => Outcome.unsettled))
  templates.scan(page, none, edit scan)
  scan.marks
}

test "a page that repeats parts of a template has the marks of a plain scan" (seed: u64) {
  var rng = random.new(seed)
  for _ in 0..20 {
    parts = List.filled_by(4, _ => tag_soup.generate(edit rng))
    page = List.filled_by(5, _ => parts[rng.below(parts.size)]).join("")
    expect marks_after(parts.join(""), page) == plain_scan.scan(page)
  }
}

test "a page may differ from its template at any byte, or end there" {
  template =
    `<a href="a-link-that-they-share">Home page</a><textarea id=a></textarea><a href=b><xmp id=c>`
  for at in 0..=template.size {
    for page in [template[..at] + "", template[..at] + "x" + template[at..] + "</xmp><a href=d>"] {
      expect marks_after(template, page) == plain_scan.scan(page)
    }
  }
}

test "a menu's links are settled, but its relative ones only in the same folder" {
  menu = `<a href="/the-first-is-scanned">Home page</a><a href=/a><a href=b><a href=//c></ul></nav></div>`
  var templates = Templates(), scan = Scan {}
  templates.keep(menu, "/x", (_, _) => [
    :unsettled,
    :settled(1, false),
    :settled(2, true),
    :settled(none, false),
  ])
  templates.scan("<p>{menu}", "/x", edit scan)
  expect scan.marks.size == 1 and scan.leads_to == [1, 2] and scan.outside_count == 1
  templates.scan("<p>{menu}", "/y", edit scan)
  expect scan.marks.size == 2 and scan.leads_to == [1]
}
