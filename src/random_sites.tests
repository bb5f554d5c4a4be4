// Makes up sites for report_model.tests, and writes out their files, with names in any spelling.
import random { Rng }
import ./odd_sites
import ./report_model { Address, File, Link, Model, Redirect, Start }

const folders: List<Text> = ["", "", "กอง/", "กอง/", "กอง/แผน/", "news/"]

const page_names: List<Text> = [
  "index.html", "default.htm", "ข่าว.html", "เขต.html", "a b.html", "ดู.php", "form.pdf", "ติดต่อ",
  "พ.ร.บ.2550-ict", "ดู.cgi",
]

const queries: List<Text> = ["", "", "", "", "", "id=1", "หน้า=2"]
const sections: List<Text> = ["สรุป", "สรุป", "budget", "top", ""]

const starts: List<Start> = [:root, :own_host, :other_host, :up(0), :up(1), :up(3), :same_page]

fn pick<T: Copy>(choices: [T], edit rng: Rng) -> T { choices[rng.below(choices.size)] }

fn any_file_address(edit rng: Rng) -> Address {
  path = "/{pick(folders, edit rng)}{pick(page_names, edit rng)}"
  Address { path, query: pick(queries, edit rng) }
}

// Most are among the `known` ones, or are the folder of one, with or without its final slash.
fn any_address(known: [Address], edit rng: Rng) -> Address {
  var address = if rng.below(5) == 0 { any_file_address(edit rng) } else { pick(known, edit rng) }
  folder = copy address.path.cut_last('/').0
  match rng.below(8) {
    0 => address.path = "{folder}/"
    1 if not folder.is_empty() => address.path = folder
    else => {}
  }

  if rng.below(4) == 0 { address.query = pick(queries, edit rng) }
  address
}

fn any_section(edit rng: Rng) -> Text? {
  if rng.below(3) == 0 { pick(sections, edit rng) } else { none }
}

fn any_link(known: [Address], edit rng: Rng) -> Link {
  (start, to) = (pick(starts, edit rng), any_address(known, edit rng))
  is_commented = rng.below(6) == 0
  if start is :same_page {
    return Link { start, query: to.query, section: pick(sections, edit rng), is_commented }
  }

  is_short = start is :up(0) and rng.below(2) == 0
  path = if is_short { to.path.cut_last('/').1 else "" } else { to.path[1..] }
  Link { start, path, query: to.query, section: any_section(edit rng), is_commented }
}

fn any_refresh(known: [Address], edit rng: Rng) -> Link {
  link = with_spelling(any_link(known, edit rng), edit rng)
  Link { ..link, delay: pick([0s, 0s, 0s, 999ms, 1s, 10s], edit rng) }
}

// Chooses what a browser will send in TIS-620: none, some or all of the path, and perhaps the
// query.
fn with_spelling(link: Link, edit rng: Rng) -> Link {
  in_two = pick([0, 0, 0, 1, 2, 2], edit rng)
  path = link.path.char_list().map(char => report_model.spelled("{char}", rng.below(2) < in_two))
  query = report_model.spelled(link.query, rng.below(4) == 0)
  Link { ..link, sent: Address { path: path.join(""), query } }
}

// It never names a page of the site.
fn any_base(edit rng: Rng) -> Link {
  start = pick(starts.filter(start => start is not :same_page), edit rng)
  path = pick(folders, edit rng) + pick(["", "base.html"], edit rng)
  with_spelling(Link { start, path }, edit rng)
}

// A copy of one of these files with a query. A folder's may be saved beside it, as news?id=1 is.
fn any_query_copy(saved: [Address], edit rng: Rng) -> Address {
  path = pick(saved, edit rng).path
  folder = path.cut_last('/').0
  Address {
    path: if rng.below(4) == 0 and not folder.is_empty() { folder } else { path[..] },
    query: pick(queries.filter(query => not query.is_empty()), edit rng),
  }
}

// Some of these folders have no files.
const old_folders: List<Text> = ["กอง/", "กอง/แผน/", "news/", "เก่า/", "เก่า/กอง/", "news/แผน/", ""]

// Adds folder lines to a site, and links into their folders. Home stays where it is.
pub fn with_folder_lines(take plain: Model, edit rng: Rng) -> Model {
  var model = plain
  known = model.files.map(file => file.address) + model.redirects.map(line => line.from)
  model.redirects.push(Redirect { from: Address { path: "/" }, to: none, is_exception: true })
  for folder in old_folders {
    if rng.below(if folder.is_empty() { 5 } else { 2 }) > 0 { continue }
    from = Address { path: "/{folder}*" }
    line = match rng.below(10) {
      0 | 1 => Redirect { from, to: none, is_exception: rng.below(4) > 0 }
      2 | 3 => Redirect { from, to: any_address(known, edit rng), section: any_section(edit rng) }
      4 | 5 => Redirect { from, to: from }
      else => Redirect { from, to: Address { path: "/{pick(old_folders, edit rng)}*" } }
    }

    model.redirects.push(Redirect {
      ..line,
      is_from_tis_620: rng.below(2) == 0,
      is_to_tis_620: rng.below(2) == 0,
    })
  }

  rng.shuffle(edit model.redirects)
  old_addresses = known.map(address => Address {
    ..address,
    path: "/{pick(old_folders, edit rng)}{address.path[1..].trim_prefix(pick(folders, edit rng))}",
  })

  for edit file in model.files {
    file.links += [any_link(old_addresses, edit rng), any_refresh(old_addresses, edit rng)]
  }

  model
}

// Redirects the own addresses of the index pages, mostly to their folders, and gives those pages
// links that have no path.
pub fn with_redirected_index_pages(take plain: Model, edit rng: Rng) -> Model {
  var model = plain
  known = model.files.map(file => file.address)
  for edit file in model.files {
    (folder, some("index.html" | "default.htm")) = file.address.path.cut_last('/') else continue
    from = Address { path: file.address.path, query: pick(queries, edit rng) }
    to = if rng.below(4) > 0 { Address { path: "{folder}/" } } else { any_address(known, edit rng) }
    if not model.redirects.any(line => line.from == from) {
      model.redirects.push(Redirect { from, to })
    }

    for query in Set.of(queries) {
      file.links.push(Link {
        start: :same_page,
        query,
        section: pick(sections, edit rng),
        delay: pick([none, some(0s)], edit rng),
      })
    }
  }

  model
}

// Gives each page refreshes to its own sections, and perhaps a line that only changes its encoding.
pub fn with_own_refreshes(take plain: Model, edit rng: Rng) -> Model {
  var model = plain
  for edit file in model.files {
    for _ in 0..4 {
      file.links.push(Link { ..any_refresh([file.address], edit rng), section: "top" })
    }

    from = pick([file.address, Address { path: "{file.address.path.cut_last('/').0}/*" }], edit rng)
    if from.path.is_ascii() or model.redirects.any(line => line.from == from) { continue }
    is_to_tis_620 = rng.below(2) == 0
    model.redirects.push(Redirect {
      from,
      to: from,
      is_from_tis_620: not is_to_tis_620,
      is_to_tis_620,
    })
  }

  model
}

// Archives some of the folders that have files, or the whole site if none is chosen.
pub fn with_archives(take plain: Model, edit rng: Rng) -> Model {
  chosen = old_folders
    .filter(folder => not folder.is_empty() and rng.below(3) > 0)
    .map(folder => "/{folder}")
    .filter(folder => plain.files.any(file => file.address.path.starts_with(folder)))
  Model { ..plain, archives: if chosen.is_empty() { ["/"] } else { chosen } }
}

// Names each archive once or twice, in any order and any spelling.
pub fn archive_options(model: Model, edit rng: Rng) -> Text {
  var options = List<Text>()
  for folder in model.archives {
    for _ in 0..rng.between(1, 2) {
      name = if rng.below(2) == 0 { folder[1..] } else { folder[1..].trim_suffix("/") }
      escaped = escape(encode(name, rng.below(2) == 0), byte => byte >= 0x80 or rng.below(2) == 0)
      options.push(" --archive /{pick([name + "", escaped.utf8_lossy()], edit rng)}")
    }
  }

  rng.shuffle(edit options)
  options.join("")
}

pub fn generate(edit rng: Rng) -> Model {
  firsts = [Address { path: "/index.html" }]
    + List.filled_by(rng.below(12), _ => any_file_address(edit rng))
  saved = firsts + List.filled_by(rng.below(4), _ => any_query_copy(firsts, edit rng))
  moved = List.filled_by(rng.below(8), _ => any_address(saved, edit rng))
  known = saved + moved
  menu = List.filled_by(rng.below(8), _ => if rng.below(8) == 0 {
    any_refresh(known, edit rng)
  } else {
    any_link(known, edit rng)
  })

  most_refreshes = rng.below(6)
  var model = Model { files: [] }
  for address in saved {
    saved_as = saved_name(address, edit rng)
    if model.files.any(file => file.saved_as == saved_as) { continue }
    model.files.push(File {
      address,
      saved_as,
      base: if rng.below(4) == 0 { any_base(edit rng) } else { none },
      sections: List.filled_by(rng.below(3), _ => pick(sections, edit rng)),
      links: menu
        + List.filled_by(rng.between(0, most_refreshes), _ => any_refresh(known, edit rng))
        + List.filled_by(rng.below(4), _ => any_link(known, edit rng)),
    })
  }

  for from in moved {
    is_home = from == Address { path: "/" }
    if is_home or model.redirects.any(earlier => earlier.from == from) { continue }
    if rng.below(6) == 0 {
      model.redirects.push(Redirect { from, to: none, is_exception: true })
      continue
    }

    model.redirects.push(Redirect {
      from,
      to: if rng.below(8) == 0 { none } else { any_address(known + moved, edit rng) },
      section: any_section(edit rng),
      is_from_tis_620: rng.below(4) == 0,
      is_to_tis_620: rng.below(4) == 0,
    })
  }

  model
}

pub fn every_base() -> List<Link?> {
  var bases: List<Link?> = [none]
  for start in starts {
    if start is :same_page { continue }
    bases += [some(Link { start }), Link { start, path: "กอง/base.html" }]
  }

  bases
}

// Each page has the same menu, with a link from every start to every kind of target. A batch has
// eight pages, so every eighth has the `first_base`.
pub fn with_menu(first_base: Link?, later_bases: [Link?]) -> Model {
  // Unless most of a page's links are settled, it's checked afresh and becomes a template itself.
  var menu = List.filled(70, Link { start: :root, path: "ข่าว.pdf" })
  for start in starts {
    for query in ["", "id=1"] {
      if start is :same_page {
        menu += [Link { start, query }, Link { start, query, section: "สรุป" }]
        continue
      }

      for path in ["", "ข่าว.pdf", "กอง/ข่าว.pdf", "gone", "away"] {
        menu.push(Link { start, path, query })
      }
    }
  }

  var pages = List<(Text, Link?)>()
  for folder in ["news/", "กอง/"] {
    for base in later_bases {
      if pages.size % 8 == 7 { pages.push((folder, first_base)) }
      pages.push((folder, base))
    }
  }

  var files: List<File> = [file_named("index.html", first_base, menu)]
  for number, (folder, base) in pages {
    files.push(file_named("{folder}{number.zero_pad(2)}.html", base, menu))
  }

  Model {
    files: files + [file_named("ข่าว.pdf", none, []), file_named("กอง/ข่าว.pdf", none, [])],
    redirects: [Redirect { from: Address { path: "/away" }, to: none }],
  }
}

fn file_named(name: Str, base: Link?, links: [Link]) -> File {
  File { address: Address { path: "/{name}" }, saved_as: name, base, links }
}

fn saved_name(address: Address, edit rng: Rng) -> Text {
  (path, is_tis_620) = (address.path[1..], rng.below(2) == 0)
  name = if rng.below(4) > 0 {
    copy path
  } else {
    escape(encode(path, is_tis_620), byte => byte >= 0x80).utf8_lossy()
  }

  if address.query.is_empty() { return name }
  query = if rng.below(4) > 0 {
    copy address.query
  } else {
    escape(encode(address.query, is_tis_620), _ => true).utf8_lossy()
  }

  // An escaped ? makes one name of both parts, which then need one encoding.
  has_extension = path.cut_last('/').1?.has('.') == true
  may_escape = has_extension and (name.is_ascii() == query.is_ascii() or address.query.is_ascii())
  name + (if may_escape and rng.below(3) == 0 { "%3F" } else { "?" }) + query
}

// Returns the files of the folder "site", and the redirect table "table". A link is spelled the
// same way wherever it comes, so that the pages share their menus byte for byte.
pub fn write(model: Model, edit rng: Rng) -> List<(Text, List<u8>)> {
  var files = List<(Text, List<u8>)>(), tags = Map<Link, List<u8>>(), lines = List<u8>()
  for file in model.files {
    var page = concat(["<html>"])
    if file.base is some(base) {
      page += concat([`<base href="`, spell_link(base, edit rng), `">`])
    }

    for link in file.links { page += tags.get_or_insert(link, any_tag(link, edit rng)) }
    for name in file.sections {
      page += concat([`</ul><p id="`, spell_any(name, edit rng), `">`])
    }

    if page.utf8() is not none and rng.below(4) == 0 { page = odd_sites.to_utf16(page) }
    files.push(("site/{file.saved_as}", page))
  }

  for redirect in model.redirects {
    lines += spell_address(redirect.from, redirect.is_from_tis_620, edit rng)
    lines += "\t"
    lines += if redirect.to is some(to) {
      spell_address(to, redirect.is_to_tis_620, edit rng)
    } else {
      concat([if redirect.is_exception { "-" } else { "https://other.example/" }])
    }

    lines += concat([spell_section(redirect.section, edit rng), "\n"])
  }

  files + [("table", lines)]
}

const link_tags: List<(Text, Text)> = [
  (`<a href="`, `">`),
  (`<A class=menu HREF='`, `'>`),
  (`<iframe src="`, `"></iframe>`),
]

fn any_tag(link: Link, edit rng: Rng) -> List<u8> {
  (opening, closing): (Text, Text) = if link.delay is some(delay) {
    (`<meta http-equiv=refresh content="` + "{spell_delay(delay, edit rng)}; url=", `">`)
  } else {
    pick(link_tags, edit rng)
  }

  tag = concat([
    `<li class="menu-item">`,
    opening,
    spell_link(link, edit rng),
    closing,
    "หน้าแรก</li>",
  ])
  line_end = pick(["\n", "\r\n", "\r"], edit rng)
  concat(if link.is_commented { ["<!-- ", tag, " -->", line_end] } else { ["", tag, "", line_end] })
}

fn spell_delay(delay: Duration, edit rng: Rng) -> Text {
  (seconds, ms) = (delay.ms() / 1000, delay.ms() % 1000)
  whole = if seconds > 0 { "{seconds}" } else { "" }
  fraction = if ms > 0 or rng.below(2) == 0 { ".{ms.zero_pad(3)}" } else { "" }
  zeros = rng.between(Int(whole.is_empty() and fraction.is_empty()), 2)
  " ".repeat(rng.below(2)) + "0".repeat(zeros) + whole + fraction
}

fn spell_link(link: Link, edit rng: Rng) -> List<u8> {
  start: Text = match link.start {
    :root => "/"
    :own_host => pick(["https://moe.example/", "//moe.example/", "HTTP://Moe.example/"], edit rng)
    :other_host => pick(["https://other.example/", "//moe.example.other/"], edit rng)
    :up(0) => if link.path.is_empty() or rng.below(4) == 0 { "./" } else { "" }
    :up(steps) => "../".repeat(steps)
    :same_page => ""
  }

  (path, query) = if link.sent is some(sent) {
    (spell_sent(sent.path, edit rng), spell(link.query, sent.query.has('^'), edit rng))
  } else {
    (spell_any(link.path, edit rng), spell_any(link.query, edit rng))
  }

  sign = if query.is_empty() { "" } else { "?" }
  concat([start, path, sign, query, spell_section(link.section, edit rng)])
}

// A browser only sends a path's character in TIS-620 if it's written as that escape.
fn spell_sent(sent: Str, edit rng: Rng) -> List<u8> {
  if not sent.has('^') and rng.below(4) > 0 { return spell(sent, false, edit rng) }
  var written = List<u8>()
  for index, part in encode(sent, true).split('^').list() {
    marked = min(index, 1)
    written += escape(part[..marked], _ => true)
    written += escape(part[marked..], byte => byte < 0x80 and byte != '/' and rng.below(2) == 0)
  }

  written
}

fn spell_address(address: Address, is_tis_620: Bool, edit rng: Rng) -> List<u8> {
  path = spell(address.path, is_tis_620, edit rng)
  if address.query.is_empty() { return path }
  concat([path, "?", spell(address.query, is_tis_620, edit rng)])
}

fn spell_section(section: Text?, edit rng: Rng) -> List<u8> {
  if section is some(name) { concat(["#", spell_any(name, edit rng)]) } else { [] }
}

fn spell_any(name: Str, edit rng: Rng) -> List<u8> { spell(name, rng.below(4) == 0, edit rng) }

// Escapes none of the bytes, or some, or all.
fn spell(name: Str, is_tis_620: Bool, edit rng: Rng) -> List<u8> {
  escaped_in_two = rng.between(0, 2)
  escape(encode(name, is_tis_620), byte => byte is not '/' | '*' and rng.below(2) < escaped_in_two)
}

// Returns a name in each encoding, with none of its bytes escaped, with its Thai, and with all.
pub fn spellings_of(name: Str) -> List<List<u8>> {
  [encode(name, false), encode(name, true)].flat_map(bytes => [
    bytes,
    escape(bytes, byte => byte >= 0x80),
    escape(bytes, _ => true),
  ])
}

fn encode(name: Str, is_tis_620: Bool) -> List<u8> {
  if not is_tis_620 { return copy name.bytes }
  name.char_list().map(char => u8(if Int(char) < 0x80 { Int(char) } else { Int(char) - 0x0d60 }))
}

fn escape(name: [u8], is_escaped: fn(u8) -> Bool) -> List<u8> {
  var written = List<u8>()
  for byte in name {
    if is_escaped(byte) { written.extend("%{byte.hex(2)}") } else { written.push(byte) }
  }

  written
}
