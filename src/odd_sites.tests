// Makes up a small site that's full of what a shortcut could get wrong: names in several spellings,
// queries, bases, and pages that share some of their text. In each list of choices, a | separates
// them, and a ^ and two hex digits stand for that byte.
import random { Rng }
import system
import ./pages
import ./plain_scan
import ./redirects
import ./tag_soup

const folders =
  "|||กอง/|กอง/|กอง/|กอง/2550/|^A1^CD^A7/|%E0%B8%81อง/|แผน/|^E1^BC^B9/|a/|a-b/|a%2F/|%2E%2E/"

const stems =
  "index|index|ก|^A1|%A1|ข่าว|ข่าว|ข้าว|^A2^E8^D2^C7|%E0%B8%82\u{0e48}าว|เขต|^E0^A2^B5|a|a b|"
    + "news|nwes|News|café|ก–ข|ก^96ข|ก^A2|50%|50%25|50%2525|a%3Fb|a%23b|a&b|^E0^B8|^E0^B9^BF|%0A|10:30|*|"
    + "รายงานผลการดำเนินงานประจำปีงบประมาณ|รายงานผลการดำเนินงานประจำปีงบปะรมาณ|ข่า\u{200b}ว|indx"

const endings =
  ".html|.html|.html|.html|.html|.htm|.pdf||.php|.php?id=1|.php?ก|.html?^A1|.html%3Fid=1|"
    + ".html?%2F%A1%2F|.hmtl"

const link_starts = "||||/|/|/|/|../|../../|./|a/../|%2e%2e/|//moe.example/|http://moe.example/|"
  + "https://moe.example/|HTTPS://MOE.example:443/|https://moe.example|https://other.example/|"
  + "https://moe.example.other/|http://u@moe.example/|http:/moe.example/|mailto:|file:///|C:\\|..\\|"
  + " /|/./|/../|///|%2F|\t"

const link_ends = "||||||||||||/|/.|/..|//|?|?id=1|?id=1&amp;x|&#3585;| |%|%4"

const sections =
  "s|s|S|สรุป|สรุป|^CA^C3^D8^BB|%CA%C3%D8%BB|สรูป|top||s:~:text=x|50%25|50%|a&amp;b|a/b|s |s\\"

pub data OddSite { saved: Map<Text, List<u8>>, redirects: List<u8> }

fn pick(choices: Str, edit rng: Rng) -> List<u8> {
  options = choices.split('|').list()
  parts = options[rng.below(options.size)].bytes.split('^').list()
  parts[0]
    + parts[1..].flat_map(part => concat(["%", part[..2]]).percent_decode_lenient() + part[2..])
}

fn any_path(edit rng: Rng) -> List<u8> {
  pick(folders, edit rng) + pick(stems, edit rng) + pick(endings, edit rng)
}

// Most links are to one of `paths`, or to its folder.
pub fn any_link(paths: [List<u8>], edit rng: Rng) -> List<u8> {
  if rng.below(10) == 0 {
    return pick("#|#|#|?id=1#|", edit rng) + pick(sections, edit rng)
  }

  path = if rng.below(4) > 0 and rng.choice(paths) is some(known) {
    known
  } else {
    any_path(edit rng)
  }

  (folder, name) = path.cut_last('/')
  part = match rng.below(6) {
    0 => folder
    1 => name else folder
    else => path[..]
  }

  section = if rng.below(4) == 0 { concat(["#", pick(sections, edit rng)]) } else { [] }
  pick(link_starts, edit rng) + respell(part, edit rng) + pick(link_ends, edit rng) + section
}

// Escapes none of the bytes, or those that aren't ASCII, or some of any kind.
fn respell(path: [u8], edit rng: Rng) -> List<u8> {
  style = rng.below(4)
  path.flat_map(byte => match style {
    0 if byte >= 0x80 => concat(["%{byte.hex(2).upper_ascii()}"])
    1 if rng.below(3) == 0 => concat(["%{byte.hex(2).lower_ascii()}"])
    else => [byte]
  })
}

fn any_tag(paths: [List<u8>], edit rng: Rng) -> List<u8> {
  link = any_link(paths, edit rng)
  tag = match rng.below(60) {
    0 => concat([`<base href="`, link, `">`])
    1 => concat([`<img srcset="`, link, ` 1x, `, any_link(paths, edit rng), `">`])
    2 | 20..=24 => concat([
      `<meta http-equiv=refresh content="`,
      pick("0|0|.5|1|", edit rng),
      ";url=",
      link,
      `">`,
    ])
    3 => concat([`<script src="`, link, `">`, pick("</script>|</script>|</scripts>", edit rng)])
    4 => pick("<!--|-->|-->|<p title='|'>|</script>", edit rng)
    5..=9 => concat([`<a name="`, pick(sections, edit rng), `" href='`, link, `'>`])
    10..=19 => concat([`<p id="`, pick(sections, edit rng), `">`])
    else => concat([`<a href="`, link, `">`])
  }

  tag + pick("\n|\r|\r\n||</a></li>\n<li>ประกาศกระทรวงเรื่องการรับสมัคร", edit rng)
}

fn any_page(paths: [List<u8>], menu: [List<u8>], edit rng: Rng) -> List<u8> {
  var page = pick("|||\n|text", edit rng)
  for _ in 0..rng.below(3) { page += any_tag(paths, edit rng) }
  for tag in menu {
    page += if rng.below(15) == 0 { any_tag(paths, edit rng) } else { tag }
  }

  for _ in 0..rng.below(6) { page += any_tag(paths, edit rng) }
  if rng.below(20) > 0 { page } else { to_utf16(page) }
}

pub fn to_utf16(page: [u8]) -> List<u8> {
  var in_utf16: List<u8> = [0xff, 0xfe]
  for char in page.utf8_lossy().chars { in_utf16.put_le16(u16(Int(char))) }
  in_utf16
}

// Changes the case of everything in a page but the values that hold its links and sections.
pub fn recase(page: [u8], edit rng: Rng) -> List<u8> {
  if pages.from_utf16(page) is some(text) { return to_utf16(recase(text, edit rng)) }
  var changed = tag_soup.mix_case(page, edit rng)
  for mark in plain_scan.scan(page) {
    for at in mark.start..mark.end { changed[at] = page[at] }
  }

  changed
}

// A line for the redirect table, which may be one that's refused.
pub fn any_line(paths: [List<u8>], edit rng: Rng) -> List<u8> {
  is_folder = rng.below(3) == 0
  from = if is_folder { any_starred(edit rng) } else { any_link(paths, edit rng) }
  to = match rng.below(6) {
    0 => pick("-| -", edit rng)
    1..=3 if is_folder => any_starred(edit rng)
    else => any_link(paths, edit rng)
  }

  concat([from, "\t", to, "\n"])
}

fn any_starred(edit rng: Rng) -> List<u8> {
  starts = if rng.below(4) == 0 {
    link_starts[..]
  } else {
    "/|/|http://moe.example/|https://moe.example/"
  }

  folder = pick(folders, edit rng)
  pick(starts, edit rng) + respell(folder, edit rng) + pick("*|*|*|*|*|*|*|%2A|*.html", edit rng)
}

pub fn generate(edit rng: Rng) -> OddSite {
  paths = [concat(["index.html"])] + List.filled_by(rng.below(25), _ => any_path(edit rng))
  menu = List.filled_by(rng.below(15), _ => any_tag(paths, edit rng))
  var saved = Map<Text, List<u8>>(), lines = List<u8>()
  for path in paths {
    is_folder = paths.any(other => other.starts_with(concat([path, "/"])))
    if not is_folder {
      saved[system.decode_file_name(path)] = any_page(paths, menu, edit rng)
    }
  }

  for _ in 0..rng.below(22) {
    longer = lines + any_line(paths, edit rng)
    _ = redirects.parse(longer, ["moe.example"]) catch _ { continue }
    lines = longer
  }

  OddSite { saved, redirects: lines }
}
