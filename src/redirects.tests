import random
import ./odd_sites
import ./plain_redirects

fn parsed(text: Str) -> List<Text> {
  parse(text, ["moe.example"]).filter(rule => rule.is_followed).map(rule => {
    target = if rule.target.target() is :inside(address) { address.display() } else { "elsewhere" }
    :inside(source) = rule.source.target() else panic("an old address is in the site")
    "{rule.line}: {source.display()} > {target}"
  })
}

test "a table may have comments, statuses, tabs and full URLs" {
  expect parsed("\u{feff}# moved\r\n\r\n/a   b#c 301\r\n") == ["3: /a > /b#c"]
  expect parsed("/a b\t\t/c d") == ["1: /a b > /c d"]
  expect parsed("http://moe.example/a?b http://other.example/") == ["1: /a?b > elsewhere"]
}

test "a bad line is refused by its number" {
  expect parsed("/a /b\n{each("/c", "/c /d /e", "/c /d 200", "/c /d 400")}") fails BadLine {
    line: 2,
    problem: :malformed,
  }

  expect parsed("http://other.example/ /a") fails BadLine { line: 1, problem: :outside }
  expect parsed("/a /b\t301") fails BadLine { line: 1, problem: :malformed }
  expect parsed("/a#b /c") fails BadLine { line: 1, problem: :has_section }
  expect parsed("/a/* /c") fails BadLine { line: 1, problem: :has_wildcard }
}

test "two spellings of an old address have to agree" {
  expect parsed("/ก /b\n/%E0%B8%81 /%62") == ["1: /ก > /b"]
  expect parsed("/ก /b\n/%E0%B8%81 /c") fails BadLine { line: 2, problem: :conflict }
}

test "a rule that only changes a name's encoding isn't followed, unless it loops" {
  expect parsed("/%A1 /ก\n/ก /b") == ["2: /ก > /b"]
  expect parsed("/%A1 /ก\n/ก /%A1") == ["1: /ก > /ก"]
  expect parsed("/%E0%B8%81 /ก") == ["1: /ก > /ก"]
}

fn refusal(text: [u8]) -> BadLine? {
  _ = parse(text, ["moe.example"]) catch bad { return bad }
  none
}

test "an odd table is refused at the same line as by the plain version" (seed: u64) {
  var rng = random.new(seed), lines = List<u8>()
  paths = [concat(["ก"]), [0xa1]]
  for _ in 0..30 {
    (source, target) = (odd_sites.any_link(paths, edit rng), odd_sites.any_link(paths, edit rng))
    longer = concat([lines, source, "\t", target, "\n"])
    expected = plain_redirects.parse(longer, ["moe.example"]) catch bad {
      expect refusal(longer) == bad
      continue
    }

    expect parse(longer, ["moe.example"]).map(rule => (rule.line, rule.is_followed))
      == expected.map(rule => (rule.line, rule.is_followed))
    lines = longer
  }
}
