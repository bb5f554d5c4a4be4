import random
import url
import ./odd_sites
import ./plain_redirects
import ./server_model { any_spelled, can_redirect_forever, hosts }

fn parsed(text: Str) -> List<Text> {
  parse(text, ["moe.example"]).rules.filter(rule => rule.kind.is_followed()).map(rule => {
    target = if rule.target() is :inside(address) { address.display() } else { "elsewhere" }
    :inside(source) = rule.source.target() else panic("an old address is in the site")
    "{rule.line}: {source.display()} > {target}"
  })
}

test "a table may have comments, statuses, tabs and full URLs" {
  expect parsed("\u{feff}# moved\r\n\r\n/a   b#c 301\r\n") == ["3: /a > /b#c"]
  expect parsed("/a b\t\t/c d") == ["1: /a b > /c d"]
  expect parsed("http://moe.example/a?b http://other.example/") == ["1: /a?b > elsewhere"]
}

test "a comment ends at a CR, as an old Mac writes it" {
  expect parsed("# moved\r/a /a\r") == ["2: /a > /a"]
}

test "two tables can be joined, each with its byte order mark" {
  expect parsed("\u{feff}/a /b\n\u{feff}/b /a\n") == ["1: /a > /b", "2: /b > /a"]
}

test "a table has the same rules, however it was saved or joined" (seed: u64) {
  var rng = random.new(seed), plain = "", saved = ""
  for number in 0..rng.below(8) {
    line = ["# a comment", " ", "/ก{number} /b", "/a {number}\t/b\t301"][rng.below(4)]
    plain.add("{line}\n")
    saved.add(["", "\u{feff}"][rng.below(2)] + line + ["\n", "\r\n", "\r"][rng.below(3)])
  }

  contents = if rng.below(2) == 0 { copy saved.bytes } else { odd_sites.to_utf16(saved) }
  expect parse(contents, []) == parse(plain, [])
}

test "a bad line is refused by its number" {
  expect parsed("/a /b\n{each("/c", "/c /d /e", "/c /d 200", "/c /d 400")}") fails BadLine {
    line: 2,
    problem: :malformed,
  }

  expect parsed("http://other.example/ /a") fails BadLine { line: 1, problem: :outside }
  expect parsed("/a /b\t301") fails BadLine { line: 1, problem: :malformed }
  expect parsed("/a#b /c") fails BadLine { line: 1, problem: :has_section }
  expect parsed("/a* /c") fails BadLine { line: 1, problem: :stray_star }
}

test "a starred address may have a host, and any spelling of its slashes" {
  from = each("/a/*", "//moe.example/a/*", "HTTP://moe.example:80/a/*", `\a\*`, "/%61%2F*", "/a/* ")
  expect parse("{from}\t/b", hosts).rules.map(rule => (rule.source.key(), rule.kind.is_folder()))
    == [(concat(["/a/*"]), true)]
}

test "any other * is refused, in either address" {
  odd = each("*", "a/*", "./*", "/a*", "/a/*.htm", "/a/*/", "/*/*", "/a/**", "/a/*?q", "/a?q=/*")
  expect parsed(each("{odd} /b", "{odd} -", "/b/* {odd}", "/b {odd}")) fails BadLine {
    line: 1,
    problem: :stray_star,
  }
}

test "a * in a new address is never a host, a section or a local file" {
  odd = each(
    "//*",
    "https://*",
    "https:///*",
    "https://*.example/*",
    "/a#/*",
    "/a/*#",
    "mailto:/*",
    "file:///C:/*",
    `C:\*`,
  )
  expect parsed("/b/* {odd}") fails BadLine { line: 1, problem: :stray_star }
  expect parsed("{each("/b", "/b/", "/b/%2A")} /a/*") fails BadLine { line: 1, problem: :new_star }
}

test "a folder line's new address can't be relative" {
  expect parsed("{each("/*", "/a/*")} {each("b", "../b", "?q")}") fails BadLine {
    line: 1,
    problem: :ambiguous,
  }
}

test "folder lines have to agree with each other, but not with ordinary lines" {
  expect parsed("/ก/* /b\n/%A1/* /%62\n/ก/%2A /c\n/ก/ /d")
    == ["1: /ก/* > /b", "3: /ก/* > /c", "4: /ก/ > /d"]
  expect parsed("/ก/* /b\n/%A1/* {each("/c", "-")}") fails BadLine { line: 2, problem: :conflict }
  expect parsed("/a/* /b/*\n/a/* /b/{each("", "%2A")}") fails BadLine {
    line: 2,
    problem: :conflict,
  }

  expect parsed("/a/* //other.example/*\n/a/* mailto:a") == ["1: /a/* > elsewhere"]
}

test "two spellings of an old address have to agree" {
  expect parsed("/ก /b\n/%E0%B8%81 /%62") == ["1: /ก > /b"]
  expect parsed("/ก /b\n/%E0%B8%81 /c") fails BadLine { line: 2, problem: :conflict }
}

test "only a bare - makes an exception, which has to agree with the other lines" {
  expect parsed("/a -\n/%61\t - \t301\n/b {each("/-", "%2D")}") == ["3: /b > /-"]
  expect parsed("/%A1 -\n/%A1 {each("/b", "/%A1", "/ก")}") fails BadLine {
    line: 2,
    problem: :conflict,
  }
}

test "a rule that only changes a name's encoding isn't followed, unless it loops" {
  expect parsed("/%A1 /ก\n/ก /b") == ["2: /ก > /b"]
  expect parsed("/%A1 /ก\n/ก /%A1") == ["1: /ก > /ก"]
  expect parsed("/%E0%B8%81 /ก") == ["1: /ก > /ก"]
}

test "a rule that isn't followed still can't send its address to a second place" {
  expect parsed("/%A1 /ก\n/%A1 /b") fails BadLine { line: 2, problem: :conflict }
}

test "a scheme or a host that's only written differently doesn't get out of a loop" {
  target = each("HTTP://Moe.Example.:80/a", `http:\\moe.example\a`, "//u@moe.example/a", "a")
  expect parsed("http://moe.example/a {target}") == ["1: /a > /a"]
}

// The library's RFC 3986 resolver stands for a browser.
test "a line is refused exactly if a browser would read its new address in another way" {
  start = each("/", "//moe.example/", "HTTP://moe.example/", "./", "")
  from = start + each("a", "a?q", "?q", "news", "news/", "news/a", "news/2550/a", "news/../a")
  to = each("a", "news/a", ".", "../a", "../../a", "../news/a", "?p", "#s", "a?p#s", "/a")
  top = "http://moe.example/"
  as_sent = url.resolve(url.resolve(top, from.lower_ascii()) else panic("it's valid"), to)
  is_doubtful = start is not "./" | "" and as_sent != url.resolve(top, to)
  expect refusal("{from} {to}", hosts)?.line == if is_doubtful { some(1) } else { none }
}

test "any spelling of a first slash makes a relative new address doubtful" {
  from = each(`\news\a`, "%2Fnews/a", "%2fnews%2Fa", "\u{1}/news/a", "/ก/a", "/%A1/a")
  expect refusal("{from} a", hosts)?.line == 1
  expect refusal(
    "{from} {each(`\a`, "//moe.example/a", "https://other.example", "mailto:a")}",
    hosts,
  ) is none
}

// A rule from a page to itself is a loop if it's followed.
test "a page's redirects to itself are a loop exactly if a visitor could go round forever" (
  seed: u64,
) {
  var rng = random.new(seed)
  lines = List.filled_by(rng.between(1, 5), _ => (any_spelled(edit rng), any_spelled(edit rng)))
  text = lines.map(((from, to)) => "{from.text()} {to.text()}\n").join("")
  expect parse(text, hosts).rules.any(rule => rule.kind.is_followed())
    == can_redirect_forever(lines)
}

test "two lines for one old address are refused exactly if they lead to different places" (
  seed: u64,
) {
  var rng = random.new(seed)
  from = any_spelled(edit rng).text()
  endings = List.filled_by(2, _ => ["", "", "#s", "/other"][rng.below(4)])
  text = endings.map(ending => "{from} {any_spelled(edit rng).text()}{ending}\n").join("")
  expect refusal(text, hosts)
    == if endings[0] == endings[1] { none } else { some(BadLine { line: 2, problem: :conflict }) }
}

fn refusal(text: [u8], own_hosts: [Text]) -> BadLine? {
  _ = parse(text, own_hosts) catch bad { return bad }
  none
}

test "an odd table is refused at the same line as by the plain version" (seed: u64) {
  var rng = random.new(seed), lines = List<u8>()
  paths = [concat(["ก"]), [0xa1]]
  for _ in 0..30 {
    longer = lines + odd_sites.any_line(paths, edit rng)
    expected = plain_redirects.parse(longer, ["moe.example"]) catch bad {
      expect refusal(longer, ["moe.example"]) == bad
      continue
    }

    expect parse(longer, ["moe.example"]).rules.map(rule => (rule.line, rule.kind.is_followed()))
      == expected.map(rule => (rule.line, rule.is_followed)).sorted()
    lines = longer
  }
}
