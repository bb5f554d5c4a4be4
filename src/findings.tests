import random
import ./test_sites { Files, refresh, site_of }

// The first page is home. Returns a line for each broken target, and the unreachable pages.
fn findings_of(saved: Files, redirect_table: Str = "") -> (List<Text>, List<Text>) {
  served = site_of(saved.map(page => page.0) + ["form.pdf"], redirect_table)
  found = test_sites.survey(served, saved.map(page => page.1), is_one_batch: each(false, true))
  listed = List.filled_by(found.places.size, number => u32(number))
  broken = found.ranked_targets(listed, found.places_by_target(listed)).map(target => {
    name = if found.target(target) is :inside(address) { address.display() } else { "local" }
    places = found.places.filter(place => place.target == target).map(place => {
      "{place.page.map(page => saved[page].0) else "table"}:{place.line}"
    })

    "{name} {places.join(" ")}"
  })

  (broken, found.unreachable_pages(served).map(page => saved[page].0))
}

test "broken links are grouped by target, however it's spelled" {
  saved: Files = [("a", "<a href=b><a href=c>\n<a href=ก#x>"), ("b", "<a href=/%E0%B8%81>")]
  expect findings_of(saved) == (["/ก a:2 b:1", "/c a:1"], [])
}

test "a section has to be on the page that the link lands on" {
  links = "<a href=old#%A1><a href=b#ข><a href=#><a href=b#Top><a href=b#:~:text=x>"
    + "<a href=form.pdf#page=2>\n<a href=#ก>"
  saved: Files = [("a", links), ("b", "<p id=ก><a name=%E0%B8%82>")]
  expect findings_of(saved, "/old /b") == (["/a#ก a:2"], [])
}

test "a missing section is one target, however it's spelled" {
  expect findings_of([("a", "<a href=#ก><a href=a#%A1>")]) == (["/a#ก a:1 a:1"], [])
}

test "a section may be in the later of a page's two files" {
  saved: Files = [("a", "<a href=ก#x>"), ("%E0%B8%81", "<a href=ก#x>"), ("ก", "<p id=x>")]
  expect findings_of(saved) == ([], [])
}

test "a % in a section's name may be an escape, or be meant as it is" {
  expect findings_of([("a", "<p id=%41><a href=#A><a href=#%2541>")]) == ([], [])
}

test "text to highlight isn't part of a section's name, even on the link's own page" {
  expect findings_of([("a", "<p id=s:~:x><a href=#s:~:x>")]) == (["/a#s:~:x a:1"], [])
}

test "targets that tie come in the order of their first links" {
  expect findings_of([("a", "<a href=#x><a href=#x>\n<a href=a>")], "/a /gone")
    == (["/a#x a:1 a:1", "/a a:2 table:1"], [])
}

test "a link within a page meets no redirect" {
  expect findings_of([("a", ""), ("b", "<a id=x href=#x>")], "/b /a") == ([], ["b"])
}

test "a base applies to all of a page's links" {
  expect findings_of([("a", "<a href=b><base href=d/>"), ("d/b", "")]) == ([], [])
}

test "a base may have character references" {
  expect findings_of([("a", "<base href=&#3585;/><a href=b>"), ("ก/b", "")]) == ([], [])
}

test "a menu's link with no path is to each page that has it" {
  link = each("", " ", "?q", " ?q", "\n")
  menu = `<a href="/form.pdf#page=1234567890">Home page</a>`
    + "<a href='{link}'>{"<a href=/a>".repeat(3)}</ul></nav></div>"
  (broken, _) = findings_of([("a", menu), ("b", menu)], "/b /gone")
  expect broken.join(", ") == if link.has('?') { "/b table:1, /b?q b:1" } else { "/b b:1 table:1" }
}

test "no link is in the site if its page's base isn't" {
  menu = `<a href="/a#a-section-that-is-missing">Home page</a><a href=/c></ul></nav></div>`
  saved: Files = [("a", "<base href=//other.example>{menu}"), ("b", menu), ("c", "")]
  expect findings_of(saved) == (["/a#a-section-that-is-missing b:1"], ["b", "c"])
}

test "a menu's relative link may leave the site from one folder, and be broken in another" {
  menu = `<a href="/form.pdf#page=1234567890">Home page</a><a href=x></ul></nav></div>`
  expect findings_of([("a", menu), ("d/b", menu)], "/x //other.example")
    == (["/d/x d/b:1"], ["d/b"])
}

test "a loop is reported even if nothing links to it" {
  expect findings_of([("a", "")], "/x /y\n/y /x") == (["/x table:1", "/y table:2"], [])
}

test "an exception isn't checked" {
  expect findings_of([("a", "")], "/gone -\n/gone/* -") == ([], [])
}

test "a folder line is listed apart from a link to a name that's a star" {
  expect findings_of([("a", "<a href=d/*><a href=d/b>"), ("d/b", "")], "/d/* /gone")
    == (["/d/* a:1", "/d/* table:1", "/d/b a:1"], ["d/b"])
}

test "a folder line's * is no file's name, and no line's" {
  expect findings_of([("a", ""), ("e/*", "")], "/d/* /e/*\n/e/%2A /gone")
    == (["/e/* table:2"], ["e/*"])
}

test "a folder holds the addresses that are redirected in it, but not its exceptions" {
  expect findings_of([("a", "")], "/d/* /ก/*\n/%A1/{each("", "x/y", "x/*", "?q")} /a") == ([], [])
  expect findings_of([("a", "")], "/d/* /e/*\n{each("/e/x -", "/e/x/* -", "/e /a", "/ex/* /a")}")
    == (["/d/* table:1"], [])
}

test "a folder line that's passed by is still checked, once" {
  expect findings_of([("ก/a", "")], "/%A1/* /ก/*\n/%A2/* /ข/*\n/%a2/* /ข/*")
    == (["/ข/* table:2"], [])
}

test "a folder line that's passed by is checked as a starred address, with the line that wins it" {
  expect findings_of([("a", "")], "/%A1/* /ก/*\n/ก/* /gone/*\n/ก/%2A /a")
    == (["/ก/* table:2 table:1"], [])
}

test "a target's ordinary line is listed before one that's passed by, and before a folder's" {
  expect findings_of([("a", "")], "/%A1 /ก\n/ก /gone") == (["/ก table:2 table:1"], [])
  expect findings_of([("a", "")], "/d/* /gone\n/d/%2A /gone")
    == (["/d/* table:2", "/d/* table:1"], [])
}

test "pages that only link to each other are unreachable" {
  saved: Files = [
    ("a", "<!-- <a href=b> --><a href=d#x>"),
    ("b", "<a href=c>"),
    ("c", "<a href=b>"),
    ("d", ""),
  ]
  expect findings_of(saved) == (["/d#x a:1"], ["b", "c"])
}

test "a redirect that only changes the encoding is broken if its page is missing" {
  expect findings_of([("ก", "<a href=%A1>")], "/%A1 /ก\n/%A2 /ข") == (["/ข table:2"], [])
}

test "a redirect that only changes the encoding is broken if the section that it gives is missing" {
  expect findings_of([("ก", "<p id=x>")], "/%A1 /ก#y") == (["/ก#y table:1"], [])
}

test "a line of the table is broken exactly when a link to its new address is" {
  old_path = each("/%A1", "/%A2", "/old")
  new_address = each("/ก", "/ข", "/form.pdf") + each("", "#x", "#y", "#top")
  saved: Files = [("a", "<a href={new_address}>"), ("ก", "<p id=x>")]
  (by_link, _) = findings_of(saved)
  (by_line, _) = findings_of([("a", ""), saved[1]], "{old_path} {new_address}")
  expect by_line.size == by_link.size
}

test "a refresh to its own page is a loop, unless it goes straight to a section" {
  (address, broken): (Str, List<Text>) = each(
    ("a", ["/a a:1"]),
    ("a?q", ["/a?q a:1"]),
    ("old#x", ["/old a:1"]),
    ("to-x", ["/to-x a:1"]),
    (each("#x", "a#x", "a#"), []),
    ("#gone", ["/a#gone a:1"]),
  )

  page = refresh("0; url={address}") + "<p id=x>"
  expect findings_of([("a", page)], "/old /a\n/to-x /a#x") == (broken, [])
}

test "a refresh on a loop isn't listed with the links that miss a section at its address" {
  page = refresh("0; url=old") + "\n<a href=old>"
  expect findings_of([("a", page)], "/old /a#gone") == (["/old a:2 table:1", "/old a:1"], [])
}

test "a refresh that only leads to a loop is an ordinary link, and keeps its place" {
  (first, second) = (refresh("0; url=b#gone"), refresh("0; url=b") + "<a href=#gone>")
  saved: Files = [("a", first), ("b", second), ("c", "<a href=b#gone>")]
  expect findings_of(saved) == (["/b#gone a:1 b:1 c:1", "/b b:1"], ["c"])
}

const small_folders: List<Text> = ["/", "/a/", "/b/", "/a/a/", "/a/b/", "/b/a/", "/b/b/"]

// Returns the number of the line that wins the address, and where it sends that.
fn plain_hop(lines: [(Text, Text)], address: Str) -> (Size, Text)? {
  for asked in [address + "", address.trim_suffix("/") + "/"] {
    matching = lines.filter(
      ((from, _)) => from == asked
        or from.strip_suffix("*") is some(folder) and asked.starts_with(folder)
    )
    winner = matching.max_by(((from, _)) => (not from.has('*'), from.size)) else continue
    (from, to) = winner
    if to == "-" { return none }
    return (try lines.find(winner), to.replace("*", asked[from.size - 1..]))
  }

  none
}

// This has no 20-hop limit and no name for a * to stand for. It sends visitors to real addresses.
test "each endless chain goes through a line that's listed as a loop, though nothing links to it" (
  seed: u64,
) {
  var rng = random.new(seed), by_source = Map<Text, Text>()
  for _ in 0..rng.below(8) {
    [from, to] = List.filled_by(
      2,
      _ => small_folders[rng.below(7)] + ["*", "*", "*", "", "a"][rng.below(5)],
    ) else panic("there are two")
    by_source[from] = if to.has('*') and not from.has('*') or rng.below(6) == 0 { "-" } else { to }
  }

  lines = by_source.into_list()
  served = site_of([], lines.map(((from, to)) => "{from} {to}\n").join(""))
  found = test_sites.survey(served, [])
  listed = found.places
    .filter(place => served.landing(found.broken[place.target].route) is :redirect_loop)
    .map(place => place.line)
  for start in small_folders.flat_map(
    folder => ["", "a", "b", "c", "a/b/"].map(rest => folder + rest)
  ) {
    var address = copy start, followed = List<Int>()
    while followed.size < 200 and plain_hop(lines, address) is some((number, to)) {
      followed.push(number + 1)
      address = to
    }

    expect followed.size < 200 or followed[100..].any(line => listed.has(line))
  }
}
