// These tests run the real main on a simulated machine.
import random
import system
import server/scenarios { CommandResult, main_host, run_command, start_command, write_file }
import ./random_sites
import ./odd_sites
import ./plain_report
import ./report_model { Model }
import ./test_sites { Files, refresh }

fn with_site(files: Files, scene: fn()) {
  with_raw_site(files.map(((path, text)) => (path, copy text.bytes)), scene)
}

// The same, for files that needn't be in UTF-8.
fn with_raw_site(files: [(Text, List<u8>)], scene: fn()) {
  borrowed = files.map(file => (file.0[..], file.1[..]))
  scenarios.run(main, autostart: false, files: borrowed, scene)
}

fn totals(pages: Int, links: Int, outside: Int, broken: Int, unreachable: Str) -> Text {
  "Pages: {pages}\nLinks: {links}\nLinks that leave the site (not checked): {outside}\n"
    + "Broken targets: {broken}\nUnreachable pages: {unreachable}\n"
}

fn left_out(count: Int) -> Text { "Left out (archived): {count}\n" }

// The part of a report that comes before its totals.
fn listing(entries: [Text], unreachable: [Text] = []) -> Text {
  var paragraphs = List<Text>()
  if not entries.is_empty() { paragraphs += ["Broken links"] + entries }
  if not unreachable.is_empty() {
    paragraphs.push("Pages that can't be reached from home")
    paragraphs.push(unreachable.map(page => "  {page}").join("\n"))
  }

  paragraphs.map(paragraph => "{paragraph}\n\n").join("")
}

fn passed(summary: Str) -> CommandResult { CommandResult { stdout: summary } }

fn failed(entries: [Text], summary: Str, unreachable: [Text] = []) -> CommandResult {
  CommandResult { exit_code: 1, stdout: listing(entries, unreachable) + summary }
}

fn refused(message: Str) -> CommandResult {
  CommandResult { exit_code: 2, stderr: "linkcheck: {message}\n" }
}

const home_page = """
  <title>กระทรวง</title><!-- <a href="2540.html"> -->
  <a href="ข่าว.html#budget">a</a> <a href='%E0%B8%82%E0%B9%88%E0%B8%B2%E0%B8%A7.html#budgte'>b</a>
  <a href="/a">c</a> <a href="ข่าว.htm">d</a> <a href="https://other.example/?a&amp;b">e</a>
  <img src="file:///C:/logo.gif">
  """

const problems = """
  /a: redirect loop
    redirects to /b -> /a
    from index.html:3
    from table:1

  /ข่าว.htm: not found
    try /ข่าว.html
    from 2540.html:1
    from index.html:3

  /b: redirect loop
    redirects to /a -> /b
    from table:2

  /ข่าว.html#budgte: no such section
    try /ข่าว.html#budget
    from index.html:2

  file:///C:/logo.gif: a file on the author's computer
    from index.html:4
  """

test "a site with every kind of problem" with scenarios {
  files: Files = [
    ("site/index.html", home_page),
    ("site/ข่าว.html", "<h1 id=budget>"),
    ("site/2540.html", "<a href=%A2%E8%D2%C7.htm>"),
    ("table", "/a /b\n/b /a\n"),
  ]
  with_site(files, () => {
    expect run_command("site --redirects table")
      == failed([problems], totals(3, 7, 1, 5, "1"), unreachable: ["2540.html"])
  })
}

// The result for a site of one page, whose only links are to gone.html, on these lines.
fn gone_from(lines: [Int]) -> CommandResult {
  entry = "/gone.html: not found" + lines.map(line => "\n  from index.html:{line}").join("")
  failed([entry], totals(1, lines.size, 0, 1, "0"))
}

test "a link after a title in capitals is checked" with scenarios {
  with_site([("site/index.html", "<TITLE>x</TITLE>\n<a href=\"gone.html\">x</a>\n")], () => {
    expect run_command("site") == gone_from([2])
  })
}

test "a start tag needn't have the case of its end tag" with scenarios {
  home = """
    <Title><a href=no1></title><a href=gone.html>
    <SCRIPT>w("<a href=no2>")</Script><a href=gone.html>
    <Style><a href=no3></STYLE ><a href=gone.html>
    <TextArea><a href=no4></tEXTAREA><a href=gone.html>
    <XMP><a href=no5></xmp><a href=gone.html>
    """
  with_site([("site/index.html", home)], () => {
    expect run_command("site") == gone_from([1, 2, 3, 4, 5])
  })
}

test "a textarea in capitals that's never closed runs to the end of the page" with scenarios {
  home = """
    <A HREF="gone.html">x</A>
    <TEXTAREA></TITLE><A HREF="no.html">x</A>
    """
  with_site([("site/index.html", home)], () => { expect run_command("site") == gone_from([1]) })
}

test "CR, LF and CR LF each end one line of a page" with scenarios {
  home = "<html>\r<a href=gone.html>\r\n<a href=gone.html>\n\r<a href=gone.html>\r"
  with_site([("site/index.html", home)], () => {
    expect run_command("site") == gone_from([2, 3, 5])
  })
}

test "pages in capitals reach each other" with scenarios {
  home = """
    <HTML><HEAD><TITLE>กระทรวง</TITLE></HEAD>
    <BODY><A HREF="%E0%B8%82%E0%B9%88%E0%B8%B2%E0%B8%A7.html">ข่าว</A> <A HREF="https://other.example/">x</A></BODY></HTML>
    """
  news = "<HTML\n><HEAD\n><TITLE\n>ข่าว</TITLE\n></HEAD\n><A\nHREF=\"index.html\"\n>home</A\n>\n"
  with_site([("site/index.html", home), ("site/ข่าว.html", news)], () => {
    expect run_command("site") == passed(totals(2, 3, 1, 0, "0"))
  })
}

test "the sections after a style in capitals are found" with scenarios {
  home = `<a href="plan.html#budget">a</a> <a href="plan.html#สรุป">b</a>`
  plan = """
    <STYLE TYPE="text/css">p \{ color: red }</STYLE>
    <A NAME="budget"></A><H2 ID="สรุป">x</H2>
    """
  with_site([("site/index.html", home), ("site/plan.html", plan)], () => {
    expect run_command("site") == passed(totals(2, 2, 0, 0, "0"))
  })
}

test "a script in capitals may write another, and hides no loop after it" with scenarios {
  home = """
    <SCRIPT LANGUAGE="JavaScript"><!--
    document.write("<SCRIPT SRC=no1.js></SCRIPT><A HREF=no2.html>");
    //--></SCRIPT>
    <!-- <A HREF="no3.html"> -->
    <A HREF="/contact">x</A>
    """
  with_site([("site/index.html", home), ("table", "/contact /contact\n")], () => {
    entry = "/contact: redirect loop\n  redirects to /contact\n  from index.html:5\n  from table:1"
    expect run_command("site --redirects table") == failed([entry], totals(1, 1, 0, 1, "0"))
  })
}

test "a link in TIS-620 may have a reference to a dash, which that encoding lacks" with scenarios {
  home = concat([`<a href="`, [0xa2, 0xe8, 0xd2, 0xc7], ` &#8211; 2550.html">`])
  with_raw_site([("site/index.html", home), ("site/ข่าว – 2550.html", [])], () => {
    expect run_command("site") == passed(totals(2, 1, 0, 0, "0"))
  })
}

fn expect_checked_as_a_page(name: Str, contents: [u8]) {
  home = concat(["<a href='{name}'>"])
  with_raw_site([("site/index.html", home), ("site/{name}", contents)], () => {
    entry = "/gone: not found\n  from {name}:1"
    expect run_command("site") == failed([entry], totals(2, 2, 0, 1, "0"))
  })
}

test "a page with no extension may be in UTF-16" with scenarios {
  expect_checked_as_a_page("about", odd_sites.to_utf16("<a href=gone>"))
}

test "a dot in a page's name needn't begin an extension" with scenarios {
  expect_checked_as_a_page(each("พ.ร.บ.คอมพิวเตอร์ICT", "v1.0-news"), "<a href=gone>")
}

test "a page may come from any usual kind of server script" with scenarios {
  expect_checked_as_a_page(each("view.cgi?id=1", "list.do", "a.php5", "a.shtm"), "<a href=gone>")
}

test "a missing page isn't confused with the same path under a file: base" with scenarios {
  files: Files = [
    ("site/a.html", "<base href=file:///C:/web/><a href=/gone>"),
    ("site/index.html", "<a href=a.html><a href=/gone>"),
  ]
  with_site(files, () => {
    expect read_report(run_command("site").stdout).broken == [
      ("/gone: a file on the author's computer", ["a.html:1"]),
      ("/gone: not found", ["index.html:1"]),
    ]
  })
}

test "a missing article isn't found, though its script was saved" with scenarios {
  home = """
    <a href="view.php">x</a>
    <a href="view.php?id=%31">x</a>
    <a href="view.php?id=9">x</a>
    <a href="view.php?id=9#top">x</a>
    """
  with_site([("site/index.html", home), ("site/view.php", ""), ("site/view.php?id=1", "")], () => {
    entry = "/view.php?id=9: not found\n  try /view.php?id=1\n  try /view.php\n"
      + "  from index.html:3\n  from index.html:4"
    expect run_command("site") == failed([entry], totals(3, 4, 0, 1, "0"))
  })
}

test "a query may be empty, redirected, or on a file that was saved with none" with scenarios {
  home = `<a href="view.php?"><a href="view.php?id=9"><a href="list.php?page=4">`
    + `<a href="site.css?v=2">`
  files: Files = [
    ("site/index.html", home),
    ("site/view.php", ""),
    ("site/view.php?id=1", ""),
    ("site/list.php", ""),
    ("site/site.css", ""),
    ("table", "/view.php?id=9 /view.php?id=1\n"),
  ]
  with_site(files, () => {
    expect run_command("site --redirects table") == passed(totals(4, 4, 0, 0, "0"))
  })
}

test "a page whose ? was saved as %3F is still the copy for its query" with scenarios {
  files: Files = [
    ("site/index.html", "<a href=/?page=2><a href=why%3F.html>"),
    ("site/index.html%3Fpage=2", "<a href=?page=2>\n<a href=?page=3>"),
    ("site/why%3F.html", "<a href=?print=1>"),
  ]
  with_site(files, () => {
    expect read_report(run_command("site").stdout) == report_model.Report {
      broken: [("/index.html?page=3: not found", ["index.html%3Fpage=2:2"])],
      page_count: 3,
      link_count: 5,
    }
  })
}

test "pages that refresh to each other at once are a loop, but links to them work" with scenarios {
  files: Files = [
    ("site/index.html", "<a href=a.html><a href=old.html>"),
    ("site/old.html", refresh("0; url=a.html")),
    ("site/a.html", refresh("0; url=%E0%B8%82.html#gone")),
    ("site/ข.html", "<head>\n" + `<META HTTP-EQUIV="Refresh" CONTENT="0.5;URL=/a.html">`),
  ]
  with_site(files, () => {
    entries: List<Text> = [
      "/a.html: refresh loop\n  from ข.html:2",
      "/ข.html: refresh loop\n  from a.html:1",
    ]
    expect run_command("site") == failed(entries, totals(4, 5, 0, 2, "0"))
  })
}

test "a loop may have both a refresh and a redirect" with scenarios {
  page = refresh("0; url=b.html")
  files: Files = [
    ("site/index.html", "<a href=b.html>"),
    ("site/a.html", page),
    ("table", "/b.html /a.html\n"),
  ]
  with_site(files, () => {
    entry = "/b.html: refresh loop\n  redirects to /a.html\n  from a.html:1"
    expect run_command("site --redirects table") == failed([entry], totals(2, 2, 0, 1, "0"))
  })
}

test "a refresh that's slow, in a comment or to its own section is on no loop" with scenarios {
  files: Files = [
    ("site/index.html", refresh("no-cache") + "<a href=a.html><a href=live.html><a href=c.html>"),
    ("site/a.html", refresh("0; url=b.html")),
    ("site/b.html", refresh("5; url=a.html") + "<!-- " + refresh("0; url=a.html") + " -->"),
    ("site/live.html", refresh("300; url=live.html")),
    ("site/c.html", refresh("0; url=c.html#end") + "<p id=end>"),
  ]
  with_site(files, () => {
    expect run_command("site") == passed(totals(5, 7, 0, 0, "0"))
  })
}

// Reads a report back, in the form that the model gives it.
fn read_report(text: Str) -> report_model.Report {
  var read = report_model.Report {}
  for paragraph in text.split_text("\n\n") {
    lines = paragraph.lines()
    if paragraph.starts_with("/") {
      places = lines.filter_map(line => line.strip_prefix("  from ")).map(place => "{place}")
      read.broken.push((lines[0], places.sorted()))
    } else if paragraph.starts_with("  ") {
      read.unreachable = lines.map(line => "{line.trim()}").sorted()
    } else if paragraph.starts_with("Pages: ") {
      counts = lines.filter_map(line => (try line.cut_last(' ').1).to_int())
      (read.page_count, read.link_count, read.outside_count) = (counts[0], counts[1], counts[2])
      read.left_out = lines.last()?.strip_prefix("Left out (archived): ")?.to_int()
    }
  }

  read.broken.sort()
  read
}

const model_command = "site --redirects table --host moe.example"

fn expect_model_report(model: Model, edit rng: random.Rng) {
  (files, expected) = (random_sites.write(model, edit rng), model.report())
  with_raw_site(files, () => {
    ran = run_command(model_command + random_sites.archive_options(model, edit rng))
    expect read_report(ran.stdout) == expected
    expect ran.exit_code
      == if expected.broken.is_empty() and expected.unreachable.is_empty() { 0 } else { 1 }
  })
}

test "the report on a random site matches the model's" (seed: u64) with scenarios {
  var rng = random.new(seed)
  expect_model_report(random_sites.generate(edit rng), edit rng)
}

test "the report on a random site with folder lines matches the model's" (seed: u64)
    with scenarios {
  var rng = random.new(seed)
  plain = random_sites.generate(edit rng)
  expect_model_report(random_sites.with_folder_lines(plain, edit rng), edit rng)
}

test "the report on a random site with redirected index pages matches the model's" (seed: u64)
    with scenarios {
  var rng = random.new(seed), plain = random_sites.generate(edit rng)
  if rng.below(4) == 0 { plain = random_sites.with_folder_lines(plain, edit rng) }
  expect_model_report(random_sites.with_redirected_index_pages(plain, edit rng), edit rng)
}

test "the report on a random site whose pages refresh to themselves matches the model's" (seed: u64)
    with scenarios {
  var rng = random.new(seed), plain = random_sites.generate(edit rng)
  if rng.below(4) == 0 { plain = random_sites.with_folder_lines(plain, edit rng) }
  expect_model_report(random_sites.with_own_refreshes(plain, edit rng), edit rng)
}

fn any_archived_site(edit rng: random.Rng) -> Model {
  var model = random_sites.generate(edit rng)
  if rng.below(2) == 0 { model = random_sites.with_folder_lines(model, edit rng) }
  random_sites.with_archives(model, edit rng)
}

test "the report on a random site with archives matches the model's" (seed: u64) with scenarios {
  var rng = random.new(seed)
  expect_model_report(any_archived_site(edit rng), edit rng)
}

test "the report is the same however the archives are spelled, ordered or repeated" (seed: u64)
    with scenarios {
  var rng = random.new(seed)
  model = any_archived_site(edit rng)
  files = random_sites.write(model, edit rng)
  with_raw_site(files, () => {
    first = run_command(model_command + random_sites.archive_options(model, edit rng))
    expect run_command(model_command + random_sites.archive_options(model, edit rng)) == first
  })
}

// Returns each "from" line and unreachable page that isn't archived, with all that heads it.
fn listed_outside_archives(model: Model, printed: Str) -> List<Text> {
  archived = model.files.filter(file => model.is_archived(file.address)).map(file => file.saved_as)
  var listed = read_report(printed).unreachable.filter(page => not archived.has(page))
  for paragraph in printed.split_text("\n\n") {
    parts = paragraph.split_text("\n  from ").list()
    for place in parts[1..] {
      is_archived = if place.strip_prefix("table:")?.to_int() is some(line) {
        model.is_archived(model.redirects[line - 1].from)
      } else {
        archived.has(place.cut_last(':').0)
      }

      if not is_archived { listed.push("{place} {parts[0]}") }
    }
  }

  listed.sorted()
}

test "what's outside the archives is still listed, with its reason and suggestions" (seed: u64)
    with scenarios {
  var rng = random.new(seed)
  model = any_archived_site(edit rng)
  files = random_sites.write(model, edit rng)
  with_raw_site(files, () => {
    whole = run_command(model_command).stdout
    shorter = run_command(model_command + random_sites.archive_options(model, edit rng)).stdout
    expect listed_outside_archives(model, shorter) == listed_outside_archives(model, whole)
  })
}

// The first page becomes a template, and the others can reuse what became of its menu's links.
// Random sites seldom have the two bases that would show a mistake in that.
test "every kind of link in a menu matches the model, under every pair of bases" with scenarios {
  bases = random_sites.every_base()
  var rng = random.new(0)
  model = random_sites.with_menu(first_base: each(bases), later_bases: bases)
  expect_model_report(model, edit rng)
}

test "the report on an odd site is the plain version's" (seed: u64) with scenarios {
  var rng = random.new(seed)
  expect_plain_report(odd_sites.generate(edit rng))
}

test "the report on an odd site with archives is the plain version's" (seed: u64) with scenarios {
  var rng = random.new(seed), odd = odd_sites.generate(edit rng), chosen = List<Text>()
  for folder in ["กอง/", "กอง/2550/", "แผน/", "a/"] {
    if rng.below(2) == 0 { continue }
    odd.saved["{folder}record.pdf"] = []
    chosen.push("/{folder}")
  }

  expect_plain_report(odd, chosen)
}

test "the case of tag and attribute names changes neither the report nor the exit code" (seed: u64)
    with scenarios {
  var rng = random.new(seed)
  odd = odd_sites.generate(edit rng)
  with_odd_site(odd, () => {
    before = run_command(odd_command)
    for name, page in odd.saved { write_file("site/{name}", odd_sites.recase(page, edit rng)) }
    expect run_command(odd_command) == before
  })
}

test "reordering a table changes neither the pages' broken links nor the unreachable pages" (
  seed: u64,
) with scenarios {
  var rng = random.new(seed)
  odd = odd_sites.generate(edit rng)
  var lines = odd.redirects.split('\n').map(line => concat([line, "\n"]))
  rng.shuffle(edit lines)
  with_odd_site(odd, () => {
    before = faults_of_pages(run_command(odd_command).stdout)
    write_file("table", lines.flatten())
    expect faults_of_pages(run_command(odd_command).stdout) == before
  })
}

test "writing a table's lines a second time changes nothing" (seed: u64) with scenarios {
  var rng = random.new(seed), odd = odd_sites.generate(edit rng)
  for _ in 0..3 {
    link = odd_sites.any_link([], edit rng)
    longer =
      odd.redirects + concat(["http://moe.example/", link, "\thttps://moe.example/", link, "\n"])
    _ = redirects.parse(longer, ["moe.example"]) catch _ { continue }
    odd.redirects = longer
  }

  with_odd_site(odd, () => {
    before = run_command(odd_command)
    write_file("table", odd.redirects + odd.redirects)
    expect run_command(odd_command) == before
  })
}

fn faults_of_pages(printed: Str) -> (List<Text>, List<Text>) {
  read = read_report(printed)
  links = read.broken.flat_map(((heading, places)) => places.map(place => "{place} {heading}"))
  (links.filter(link => not link.starts_with("table:")).sorted(), read.unreachable)
}

test "a report of several parts, with many sections and a long chain, is the plain version's"
    with scenarios {
  var home = "", chain = "", saved = Map<Text, List<u8>>()
  for n in 0..50 {
    home.add("<a id=part{n} href=#prat{n}><a href=ข้าว{n}.html>\n{"<a href=gone{n}>".repeat(20)}")
    chain.add("/old{n} /old{n + 1}\n")
    saved["ข่าว{n}.html"] = []
  }

  saved["index.html"] = home.into_bytes()
  expect_plain_report(odd_sites.OddSite { saved, redirects: chain.into_bytes() })
}

const odd_command = "site --redirects table --host moe.example --index index.html --index ก.html"

fn with_odd_site(odd: odd_sites.OddSite, scene: fn()) {
  files = odd.saved.map((name, contents) => ("site/{name}", contents)) + [("table", odd.redirects)]
  with_raw_site(files, scene)
}

fn expect_plain_report(odd: odd_sites.OddSite, archived: [Text] = []) {
  options = archived.map(folder => " --archive {folder}").join("")
  with_odd_site(odd, () => {
    expect run_command(odd_command + options).stdout == plain_report.check(
      odd.saved,
      odd.redirects,
      ["moe.example"],
      ["index.html", "ก.html"],
      archived,
    )
  })
}

test "the host, the home page and the index pages can be named" with scenarios {
  files: Files = [
    ("site/main.htm", "<a href=//moe.example/about>"),
    ("site/about", "<p>"),
    ("site/LICENSE", "text"),
  ]
  with_site(files, () => {
    expect run_command("site --host moe.example {each("--home", "--index")} main.htm")
      == passed(totals(2, 1, 0, 0, "0"))
  })
}

test "a loop is reported even if home is in it" with scenarios {
  with_site([("site/index.html", ""), ("table", "/ /")], () => {
    entry = "/: redirect loop\n  redirects to /\n  from table:1"
    expect run_command("site --redirects table") == CommandResult {
      exit_code: 2,
      stdout: listing([entry]) + totals(1, 0, 0, 1, "not checked"),
      stderr: "linkcheck: no page is at /, so name the home page with --home\n",
    }
  })
}

test "a redirect to another scheme, host or encoding isn't a loop" with scenarios {
  redirect_table = each(
    "http://moe.example/ https://moe.example/ 301",
    "https://old.example/ก/ข.html https://moe.example/ก/ข.html",
    "/%A1/%A2.html /ก/%A2.html\n/ก/%A2.html /ก/ข.html",
  )

  files: Files = [
    ("site/index.html", "<a href=ก/ข.html>"),
    ("site/ก/ข.html", ""),
    ("table", redirect_table),
  ]
  with_site(files, () => {
    expect run_command("site --redirects table --host moe.example --host old.example")
      == passed(totals(2, 1, 0, 0, "0"))
  })
}

test "a redirect whose new address could mean two places is refused" with scenarios {
  files: Files = [
    ("site/index.html", "<a href=news/a.html>"),
    ("site/a.html", ""),
    ("table", "# moved\n/news/a.html a.html\n"),
  ]
  with_site(files, () => {
    expect run_command("site --redirects table")
      == refused("table:2: the new address should begin with /, or it could mean two places")
  })
}

test "a new address is read from the root if that's plain, or the old one is relative"
    with scenarios {
  files: Files = [
    ("site/index.html", "<a href=old.html><a href=news/a.html>"),
    ("site/new.html", ""),
    ("site/news/b.html", ""),
    ("table", "/old.html new.html\nnews/a.html news/b.html\n"),
  ]
  with_site(files, () => {
    expect run_command("site --redirects table") == passed(totals(3, 2, 0, 0, "0"))
  })
}

test "a check that couldn't read everything doesn't pass" with scenarios {
  with_site([("site/index.html", ""), ("site/old/a.html", "")], () => {
    denied = each("site/old", "site/old/a.html")
    main_host().edit_disk(disk => { disk.denied = [denied] })
    ran = run_command("site")
    expect ran.exit_code == 2 and ran.stdout == totals(1, 0, 0, 0, "0")
    expect ran.stderr == "linkcheck: skipped \"{denied}\": access is denied\n"
  })
}

test "a page that can't be read is reported, whichever batch it's in" with scenarios {
  names = List.filled_by(20, number => "{number.zero_pad(2)}.html")
  home = names.map(name => "<a href={name}>").join("")
  paths = names.map(name => "site/{name}")
  with_site(paths.map(path => (path, "")) + [("site/index.html", home)], () => {
    denied = each(paths)
    main_host().edit_disk(disk => { disk.denied = [denied] })
    expect run_command("site") == CommandResult {
      exit_code: 2,
      stdout: totals(20, 20, 0, 0, "0"),
      stderr: "linkcheck: skipped \"{denied}\": access is denied\n",
    }
  })
}

// The batches are surveyed side by side, in any order, while the disk may fail. A run that's killed
// has no result to look at.
test "a check either gives the whole report or says that it's incomplete" with scenarios {
  var rng = random.new(0)
  model = random_sites.with_menu(first_base: none, later_bases: List.filled(6, none))
  files = random_sites.write(model, edit rng)
  with_raw_site(files, () => {
    simulate(except: [:crash, :power_loss], () => {
      ran = run_command(model_command)
      if ran.stderr.is_empty() {
        expect ran.exit_code == 1 and read_report(ran.stdout) == model.report()
      } else {
        expect ran.exit_code == 2
      }
    })
  })
}

test "a file that isn't a page can't be home" with scenarios {
  with_site([("site/index.html", ""), ("site/form.pdf", "")], () => {
    expect run_command("site --home form.pdf") == CommandResult {
      exit_code: 2,
      stdout: totals(1, 0, 0, 0, "not checked"),
      stderr: "linkcheck: no page is at form.pdf, so name the home page with --home\n",
    }
  })
}

test "bad input is refused" with scenarios {
  with_site([("site/index.html", ""), ("table", "/a /b\n/a /c")], () => {
    expect run_command("x") == refused("\"x\": no such file or folder")
    expect run_command("site --redirects table")
      == refused("table:2: an earlier line sends this address somewhere else")

    expect run_command("site --host http://moe.example/").exit_code == 2
    expect run_command("--help").stdout.contains("usage")
  })
}

test "a reader that goes away ends the tool with 141" with scenarios {
  with_site([("site/index.html", "")], () => {
    process = start_command("site")
    process.close_output()
    expect process.wait_for_exit(1m) == 141
  })
}

test "a moved folder is followed in any spelling, and hides what's left in it" with scenarios {
  home = """
    <a href="เก่า/2550/แผน.html#สรุป">x</a>
    <a href="%E0%B9%80%E0%B8%81%E0%B9%88%E0%B8%B2">x</a>
    <a href="%E0%A1%E8%D2/2550/%E0%B9%81%E0%B8%9C%E0%B8%99.html#zzzzzz">x</a>
    <a href="เก่า/budgte.pdf">x</a>
    <a href="เก่ากว่า.html">x</a>
    """
  files: Files = [
    ("site/index.html", home),
    ("site/ใหม่/index.html", "<p>x</p>"),
    ("site/ใหม่/2550/แผน.html", `<p id="สรุป">x</p>`),
    ("site/ใหม่/budget.pdf", "x"),
    ("site/เก่า/budget.pdf", "x"),
    ("site/เก่า/2550/แผน.html", "<p>x</p>"),
    ("site/เก่ากว่า.html", "<p>x</p>"),
    ("table", "/เก่า/* /%E0%B9%83%E0%B8%AB%E0%B8%A1%E0%B9%88/* 301"),
  ]
  listed = """
    /เก่า/2550/แผน.html#zzzzzz: no such section
      redirects to /ใหม่/2550/แผน.html
      from index.html:3

    /เก่า/budgte.pdf: not found
      redirects to /ใหม่/budgte.pdf
      try /ใหม่/budget.pdf
      from index.html:4
    """
  with_site(files, () => {
    expect run_command("site --redirects table")
      == failed([listed], totals(5, 5, 0, 2, "1"), unreachable: ["เก่า/2550/แผน.html"])
  })
}

test "each hop chooses its own line, and a folder may move to another site" with scenarios {
  home = """
    <a href="old/a.html">x</a>
    <a href="old/jobs/2550/b.html#gone">x</a>
    <a href="old/jobs/form.html">x</a>
    <a href="old/tv/c.html">x</a>
    <a href="older/a.html">x</a>
    """
  lines = """
    /old/* /new/*
    /old/jobs/form.html /apply.html
    /old/jobs/* /closed.html#jobs
    /old/tv/* https://tv.example/*
    /older/* /old/*
    """
  files: Files = [
    ("site/index.html", home),
    ("site/new/a.html", "<p>x</p>"),
    ("site/closed.html", `<p id="jobs">x</p>`),
    ("site/apply.html", "<p>x</p>"),
    ("table", lines),
  ]
  with_site(files, () => {
    expect run_command("site --redirects table") == passed(totals(4, 5, 1, 0, "0"))
  })
}

test "a folder that moves keeps the query, and one that's sent to one address drops it"
    with scenarios {
  home = """
    <a href="old/view.php?id=1">x</a>
    <a href="old/view.php?id=9">x</a>
    <a href="board/topic.php?id=9">x</a>
    """
  lines = """
    /old/* /new/*
    /board/* /new/view.php
    """
  files: Files = [
    ("site/index.html", home),
    ("site/new/view.php", "<p>x</p>"),
    ("site/new/view.php?id=1", "<p>x</p>"),
    ("table", lines),
  ]
  listed = """
    /old/view.php?id=9: not found
      redirects to /new/view.php?id=9
      try /new/view.php?id=1
      try /new/view.php
      from index.html:2
    """
  with_site(files, () => {
    expect run_command("site --redirects table") == failed([listed], totals(3, 3, 0, 1, "0"))
  })
}

test "a folder line works if the folder that it ends in holds anything" with scenarios {
  lines = """
    /old/* /nwe/*
    /plans/* /new/*
    /board/* /zzzzzzzz.html
    /b/* /c/*
    /c/x.html /index.html
    """
  files: Files = [
    ("site/index.html", "<p>x</p>"),
    ("site/new/2550/plan.html", "<p>x</p>"),
    ("table", lines),
  ]
  listed = """
    /board/*: not found
      redirects to /zzzzzzzz.html
      from table:3

    /old/*: not found
      redirects to /nwe/*
      from table:1
    """
  with_site(files, () => {
    expect run_command("site --redirects table")
      == failed([listed], totals(2, 0, 0, 2, "1"), unreachable: ["new/2550/plan.html"])
  })
}

test "a stray * is refused by its line" with scenarios {
  lines = """
    /old/* /new/*
    /%6Fld/* /new/*
    /a%2A.html /index.html
    /news/*.htm /new/*
    """
  files: Files = [("site/index.html", "<p>x</p>"), ("table", lines)]
  with_site(files, () => {
    expect run_command("site --redirects table") == refused(
      "table:4: a * has to end a folder's address, as in /old/* (write %2A for a * in a name)"
    )
  })
}

test "a loop of folder lines, ordinary lines or refreshes is reported, even if it never repeats"
    with scenarios {
  page = refresh("0; url=/moved/p.html")
  files: Files = [
    ("site/index.html", "<a href=th/a.html>\n<a href=new/p.html>"),
    ("site/new/p.html", page),
    ("table", "/th/* /th/old/*\n/moved/* /new/*\n/new/q.html /moved/q.html\n"),
  ]
  entries = [
    "/moved/p.html: refresh loop\n  redirects to /new/p.html\n  from new/p.html:1",
    "/new/q.html: redirect loop\n  redirects to /moved/q.html -> /new/q.html\n  from table:3",
    long_loop_entry(hops => "/th/{"old/".repeat(hops)}*", "table:1"),
    long_loop_entry(hops => "/th/{"old/".repeat(hops)}a.html", "index.html:1"),
  ]
  with_site(files, () => {
    expect run_command("site --redirects table") == failed(entries, totals(2, 3, 0, 4, "0"))
  })
}

fn long_loop_entry(address_after: fn(Int) -> Text, place: Str) -> Text {
  shown = List.filled_by(8, hop => address_after(hop + 1)).join(" -> ")
  "{address_after(0)}: redirect loop\n  redirects to {shown} -> ...\n  from {place}"
}

test "a link may be moved 20 times, but not 21" with scenarios {
  home = "<a href={"/a".repeat(20)}/p.html>\n<a href={"/a".repeat(21)}/p.html>"
  with_site([("site/index.html", home), ("site/p.html", ""), ("table", "/a/* /*")], () => {
    entry = long_loop_entry(hops => "{"/a".repeat(21 - hops)}/p.html", "index.html:2")
    expect run_command("site --redirects table") == failed([entry], totals(2, 2, 0, 1, "0"))
  })
}

test "a whole site may move to HTTPS and into a folder, with exceptions" with scenarios {
  home = """
    <a href="http://www.moe.example/news.html">x</a>
    <a href="/logo.gif">x</a>
    <a href="/en/">x</a>
    """
  lines = """
    http://www.moe.example/* https://www.moe.example/*
    /* /th/*
    /th/* -
    /en/* -
    /logo.gif -
    /unused/* -
    """
  files: Files = [
    ("site/th/index.html", home),
    ("site/th/news.html", "<p>x</p>"),
    ("site/logo.gif", "x"),
    ("site/en/index.html", "<p>x</p>"),
    ("table", lines),
  ]
  with_site(files, () => {
    expect run_command("site --redirects table --host www.moe.example")
      == passed(totals(3, 3, 0, 0, "0"))
  })
}

test "an exception with no file isn't caught by its folder's line" with scenarios {
  home = """
    <a href="old/form.html">x</a>
    <a href="old/staff.html">x</a>
    <a href="old/keep">x</a>
    """
  files: Files = [
    ("site/index.html", home),
    ("site/closed.html", "<p>x</p>"),
    ("site/old/keep/index.html", "<p>x</p>"),
    ("table", "/old/* /closed.html\n/old/form.html -\n/old/keep -\n/old/keep/* -\n"),
  ]
  with_site(files, () => {
    entry = "/old/form.html: not found\n  from index.html:1"
    expect run_command("site --redirects table") == failed([entry], totals(3, 3, 0, 1, "0"))
  })
}

test "a check passes if all of its problems are archived" with scenarios {
  record = """
    <a href="missing.pdf">x</a>
    <a href="/index.html#nowhere">x</a>
    <a href="C:\\scan.gif">x</a>
    <a href="https://other.example/">x</a>
    """
  files: Files = [
    ("site/index.html", `<a href="2540/">x</a>`),
    ("site/2540/index.html", record),
    ("site/2540/deep/lost.html", "<p>x</p>"),
  ]
  with_site(files, () => {
    expect run_command("site --archive /2540/") == passed(totals(3, 5, 1, 0, "0") + left_out(4))
  })
}

test "targets are ordered by the lines that an archive leaves" with scenarios {
  home = """
    <a href="2540/orders.html">x</a>
    <a href="aaaa.pdf">x</a>
    <a href="zzzz.pdf">x</a>
    """
  record = """
    <a href="/aaaa.pdf">x</a>
    <a href="../aaaa.pdf">x</a>
    <a href="mmmm.pdf">x</a>
    """
  listed = """
    /zzzz.pdf: not found
      from 2540-plan.html:1
      from index.html:3

    /aaaa.pdf: not found
      from index.html:2
    """
  files: Files = [
    ("site/index.html", home),
    ("site/2540/orders.html", record),
    ("site/2540-plan.html", `<a href="zzzz.pdf">x</a>`),
  ]
  with_site(files, () => {
    expect run_command("site --archive /2540")
      == failed([listed], totals(3, 7, 0, 2, "1") + left_out(3), unreachable: ["2540-plan.html"])
  })
}

test "an archived page is still checked against, suggested and followed" with scenarios {
  home = """
    <a href="2540/report.html#budgte">x</a>
    <a href="2540/reprot.html">x</a>
    """
  record = """
    <h1 id="budget">x</h1>
    <a href="/history.html">x</a>
    """
  listed = """
    /2540/report.html#budgte: no such section
      try /2540/report.html#budget
      from index.html:1

    /2540/reprot.html: not found
      try /2540/report.html
      from index.html:2
    """
  files: Files = [
    ("site/index.html", home),
    ("site/2540/report.html", record),
    ("site/history.html", "<p>x</p>"),
  ]
  with_site(files, () => {
    expect run_command("site --archive /2540/")
      == failed([listed], totals(3, 3, 0, 2, "0") + left_out(0))
  })
}

test "archives may overlap, and have any spelling" with scenarios {
  command = "site --archive /%E0%B9%80%E0%B8%81%E0%B9%88%E0%B8%B2"
    + " --archive /เก่า/2540/ --archive /%A1%CD%A7/"
  files: Files = [
    ("site/index.html", "<p>x</p>"),
    ("site/เก่า/ข่าว.html", `<a href="missing.pdf">x</a>`),
    ("site/เก่า/2540/แผน.html", `<a href="missing.pdf">x</a>`),
    ("site/กอง/ประกาศ.html", "<p>x</p>"),
    ("site/th/เก่า/ระเบียบ.html", "<p>x</p>"),
  ]
  with_site(files, () => {
    expect run_command(command)
      == failed([], totals(5, 2, 0, 0, "1") + left_out(5), unreachable: ["th/เก่า/ระเบียบ.html"])
  })
}

test "a table line is left out if its old address is archived" with scenarios {
  home = """
    <a href="2540/">x</a>
    <a href="2540/staff.html">x</a>
    """
  lines = """
    /2540/staff.html /people.html
    /2540/img/* /pictures/*
    /minister.html /2540/biography.html
    """
  listed = """
    /2540/staff.html: not found
      redirects to /people.html
      from index.html:2

    /minister.html: not found
      redirects to /2540/biography.html
      from table:3
    """
  files: Files = [
    ("site/index.html", home),
    ("site/2540/index.html", `<a href="/minister.html">x</a>`),
    ("table", lines),
  ]
  with_site(files, () => {
    expect run_command("site --redirects table --archive /2540/")
      == failed([listed], totals(2, 3, 0, 2, "0") + left_out(3))
  })
}

test "an archive that's relative or holds nothing is refused by name" with scenarios {
  (folder, problem) = each(
    ("/2450/", "the folder holds no file and no redirected address"),
    ("/เก่า/", "the folder holds no file and no redirected address"),
    ("2540/", "the folder has to begin with /"),
  )

  with_site(
    [("site/index.html", `<a href="2540/">x</a>`), ("site/2540/index.html", "<p>x</p>")],
    () => {
      expect run_command("site {each("", "--archive /2540/")} --archive {folder}")
        == refused("--archive {folder}: {problem}")
    },
  )
}

test "targets that tie come in the order of the first links that an archive leaves" with scenarios {
  files: Files = [
    ("site/2540/a.html", "<a href=/index.html#y>"),
    ("site/index.html", "<a href=#x><a href=#y>"),
  ]
  entries = ["x", "y"].map(name => "/index.html#{name}: no such section\n  from index.html:1")
  with_site(files, () => {
    expect run_command("site --archive /2540")
      == failed(entries, totals(2, 3, 0, 2, "0") + left_out(2))
  })
}

test "an archive doesn't hide that there's no home, or that a page can't be read" with scenarios {
  with_site([("site/index.html", ""), ("site/2540/a.html", "<a href=gone>")], () => {
    homeless = run_command("site --archive /2540 --home /gone")
    expect homeless.exit_code == 2
    expect homeless.stdout == totals(2, 1, 0, 0, "not checked") + left_out(1)

    main_host().edit_disk(disk => { disk.denied = ["site/2540/a.html"] })
    expect run_command("site --archive /2540") == CommandResult {
      exit_code: 2,
      stdout: totals(1, 0, 0, 0, "0") + left_out(0),
      stderr: "linkcheck: skipped \"site/2540/a.html\": access is denied\n",
    }
  })
}

test "an archive that can't be listed is refused with the reason" with scenarios {
  with_site([("site/index.html", ""), ("site/2540/a.html", "")], () => {
    main_host().edit_disk(disk => { disk.denied = ["site/2540"] })
    expect run_command("site --archive /2540") == CommandResult {
      exit_code: 2,
      stderr: "linkcheck: skipped \"site/2540\": access is denied\n"
        + "linkcheck: --archive /2540: the folder holds no file and no redirected address\n",
    }
  })
}

test "an archive's table lines are listed if they loop, but not its links to them" with scenarios {
  files: Files = [
    ("site/index.html", ""),
    ("site/2540/p.html", "<a href=a><a href=th/p.html>"),
    ("table", "/2540/a /2540/b\n/2540/b /2540/a\n/2540/th/* /2540/th/x/*\n/2540/c /gone"),
  ]
  entries = [
    "/2540/a: redirect loop\n  redirects to /2540/b -> /2540/a\n  from table:1",
    "/2540/b: redirect loop\n  redirects to /2540/a -> /2540/b\n  from table:2",
    long_loop_entry(hops => "/2540/th/{"x/".repeat(hops)}*", "table:3"),
  ]
  with_site(files, () => {
    expect run_command("site --redirects table --archive {each("/2540", "/")}")
      == failed(entries, totals(2, 2, 0, 3, "0") + left_out(4))
  })
}

test "a refresh loop in an archive is listed, until a redirect breaks it" with scenarios {
  page = refresh("0; url=a.html") + refresh("0; url=gone")
  with_site([("site/index.html", "<a href=2540/a.html>"), ("site/2540/a.html", page)], () => {
    entry = "/2540/a.html: refresh loop\n  from 2540/a.html:1"
    expect run_command("site --archive /2540")
      == failed([entry], totals(2, 3, 0, 1, "0") + left_out(1))

    write_file("table", "/2540/a.html /")
    expect run_command("site --archive /2540 --redirects table")
      == passed(totals(2, 3, 0, 0, "0") + left_out(2))
  })
}

test "a redirected index page's links are read from its folder's address" with scenarios {
  news = refresh("0;url=?lang=th")
  files: Files = [
    ("site/index.php", "<a href=?id=1>\n<a href=?id=9>\n<a href=news/>\n"),
    ("site/index.php?id=1", "<a href=?id=2>"),
    ("site/index.php?id=2", ""),
    ("site/news/index.php", news),
    ("site/news/index.php?lang=th", ""),
    ("table", "/index.php /\n/news/index.php /news/\n"),
  ]
  with_site(files, () => {
    entry = "/?id=9: not found\n  from index.php:2"
    expect run_command("site --redirects table") == failed([entry], totals(5, 5, 0, 1, "0"))
  })
}

test "a second table or home page is refused, even if it's the same" with scenarios {
  (option, second) = (each("--redirects", "--home"), each(" t1", " t2", "=t2"))
  with_site([("site/index.html", ""), ("t1", "/a /a\n"), ("t2", "/b /\n")], () => {
    ran = run_command("{option} t1 site {option}{second}")
    expect ran.exit_code == 2 and ran.stdout.is_empty()
    expect ran.stderr.contains("{option} was given twice")
  })
}

test "a Thai host is the site's in TIS-620 too, but not as xn--" with scenarios {
  home = """
    <a href="http://%C8%B8.%E4%B7%C2/gone.html">x</a>
    <a href="http://%C8%B8.%E4%B7%C2/plan.html">x</a>
    <a href="http://xn--p3c5a.xn--o3cw4h/gone.html">x</a>
    """
  files: Files = [
    ("site/index.html", home),
    ("site/plan.html", ""),
    ("table", "/a http://%C8%B8.%E4%B7%C2/a\n"),
  ]
  entries: List<Text> = [
    "/a: redirect loop\n  redirects to /a\n  from table:1",
    "/gone.html: not found\n  from index.html:1",
  ]
  with_site(files, () => {
    expect run_command("site --redirects table --host ศธ.ไทย")
      == failed(entries, totals(2, 3, 1, 2, "0"))
  })
}

fn as_arguments(name: Str) -> List<Text> {
  random_sites.spellings_of(name).map(bytes => system.decode_file_name(bytes))
}

// In TIS-620, the second host is also valid UTF-8.
test "a host is the same however the option, a page and the table spell it" with scenarios {
  host = each("www.ศธ.ไทย", "เขต.th")
  spellings =
    [host + "", host.upper_ascii() + "."].flat_map(name => random_sites.spellings_of(name))
  var home = List<u8>(), lines = List<u8>(), broken = List<(Text, List<Text>)>()
  for index, spelled in spellings {
    next = spellings[(index + 1) % spellings.size]
    home += concat(["<a href=http://", spelled, "/gone{index}>\n"])
    lines += concat(["http://", spelled, "/a{index} http://", next, ":80/a{index}\n"])
    broken.push(("/gone{index}: not found", ["index.html:{index + 1}"]))
    broken.push(("/a{index}: redirect loop", ["table:{index + 1}"]))
  }

  with_raw_site([("site/index.html", home), ("table", lines)], () => {
    ran = run_command("site --redirects table --host {each(as_arguments(host))}")
    expect read_report(ran.stdout)
      == report_model.Report { broken: broken.sorted(), page_count: 1, link_count: spellings.size }
  })
}

test "a home page or an index page may be named in any spelling" with scenarios {
  with_site([("site/แรก.html", "")], () => {
    expect run_command("site {each("--home", "--index")} {each(as_arguments("แรก.html"))}")
      == passed(totals(1, 0, 0, 0, "0"))
  })
}

test "a page that wget saved is found if its query holds an escaped Thai address" with scenarios {
  files: Files = [
    ("site/index.html", `<a href="print.php?u=%2F%25E0%25B8%2581.html">x</a>`),
    ("site/print.php?u=%2F%E0%B8%81.html", `<a href="ก.html">x</a>`),
    ("site/ก.html", ""),
  ]
  with_site(files, () => {
    expect run_command("site") == passed(totals(3, 2, 0, 0, "0"))
  })
}

test "a dotted name, a zero-width space or a typo in an ending gets the obvious file"
    with scenarios {
  (link, shown, meant) = each(
    ("พ.ร.บ.การศึกษา", "พ.ร.บ.การศึกษา", "พ.ร.บ.การศึกษา.html"),
    ("v1.0-news", "v1.0-news", "v1.0-news.html"),
    ("ข่าว&#8203;ใหม่.html", "ข่าว%E2%80%8Bใหม่.html", "ข่าวใหม่.html"),
    ("contact.hmtl", "contact.hmtl", "contact.html"),
    ("news/indx.html", "news/indx.html", "news/index.html"),
  )

  home = "<a href='{link}'>"
  others = [meant, "พ.ร.บ.งบประมาณ", "plan/index.html"].map(name => "site/{name}")
  with_site([("site/index.html", home)] + others.map(path => (path, "<p>")), () => {
    expect run_command("site").stdout.split_text("\n\n").get(1)
      == "/{shown}: not found\n  try /{meant}\n  from index.html:1"
  })
}

test "a refresh to its own section is a loop if the server has to add a slash" with scenarios {
  files: Files = [
    ("site/index.html", "<a href=news/><a href=plan/>"),
    ("site/news/index.html", refresh("0; url=/news#top")),
    ("site/plan/index.html", refresh("0; url=/plan/#top")),
  ]
  with_site(files, () => {
    entry = "/news: refresh loop\n  from news/index.html:1"
    expect run_command("site") == failed([entry], totals(3, 4, 0, 1, "0"))
  })
}

test "a refresh to its own section is a loop if it's sent back to HTTPS or UTF-8" with scenarios {
  (address, is_loop): (List<u8>, Bool) = each(
    (concat([each("http://moe.example/ก.html", "%A1.html", "%A1.html?q")]), true),
    (concat([each("https://moe.example/ก.html", "//moe.example/ก.html", "ก.html", "")]), false),
    (concat([[0xa1], ".html"]), false),  // A browser sends that in UTF-8.
  )

  page = concat([`<meta http-equiv=refresh content="0;url=`, address, `#top">`])
  files: Files = [
    ("site/index.html", "<a href=ก.html>"),
    ("table", "http://moe.example/* https://moe.example/*\n/%A1.html /ก.html"),
  ]
  with_site(files, () => {
    write_file("site/ก.html", page)
    expect read_report(run_command(model_command).stdout).broken
      == if is_loop {
        [("/ก.html{if address.has('?') { "?q" } else { "" }}: refresh loop", ["ก.html:1"])]
      } else {
        []
      }
  })
}

test "a refresh that a browser ignores isn't counted, and reaches nothing" with scenarios {
  home = ["5sec; url=a.html", "30s", "0url=a.html", "5 url=b.html"].map(text => refresh(text))
  files: Files = [
    ("site/index.html", home.join("\n")),
    ("site/a.html", ""),
    ("site/b.html", refresh("2.5,c.html")),
    ("site/c.html", ""),
  ]
  with_site(files, () => {
    expect run_command("site") == failed([], totals(4, 2, 0, 0, "1"), unreachable: ["a.html"])
  })
}

test "a repeated line that only changes the scheme is listed once" with scenarios {
  lines = "http://moe.example/a.html https://moe.example/a.html\n".repeat(2)
  with_site([("site/index.html", ""), ("table", lines)], () => {
    expect run_command(model_command)
      == failed(["/a.html: not found\n  from table:1"], totals(1, 0, 0, 1, "0"))
  })
}
