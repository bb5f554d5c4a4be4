import random
import system
import ./test_sites { site_of }

const saved: List<Text> = [
  "a.html", "news/index.htm", "news/index.html", "%E0%B8%81.html", "ก.html", "view.php",
  "view.php?id=1", "50%25.pdf", "ก.php?ข",
]

fn Site.paths_of(self, file: Size) -> Text { @unusual.get(file)?.join(" ") else @usual_path(file) }

fn visit(link: Str, redirect_table: Str = "", also_saved: [Text] = []) -> Text {
  site = site_of(saved + also_saved, redirect_table, ["h"], ["index.html", "index.htm"])
  :inside(asked) = addresses.resolve(link, :inside(addresses.root()), []) else return "outside"
  match site.landing(site.route(:inside(asked))) {
    :file(file, giver) => {
      section = (giver.map(rule => copy site.sent_to(rule)) else asked).section
      site.paths_of(file) + (section.map(name => "#{name.utf8_lossy()}") else "")
    }
    :missing(last) => "no {(last.map(rule => copy site.sent_to(rule)) else asked).display()}"
    :redirect_loop => "loop"
    :outside => "outside"
    :local_file => "local"
  }
}

test "a file is found by any spelling, and by its query" {
  expect visit(each("ก.html", "%e0%b8%81.html", "%A1.html")) == "%E0%B8%81.html ก.html"
  expect visit(each("50%25.pdf", "50%2525.pdf")) == "50%25.pdf"
  expect visit(each("view.php?id=1", "view.php%3Fid=1")) == "view.php?id=1"
  expect visit("view.php?id=2") == "no /view.php?id=2"
  expect visit("a.html?id=2") == "a.html"
  expect visit("A.html") == "no /A.html"
  expect visit("a.html/") == "no /a.html/"
}

test "a query needn't have the encoding of its path" {
  expect visit("{each("ก", "%A1")}.php?{each("ข", "%A2")}") == "ก.php?ข"
  expect visit("ก?%A4", "/ก?ค /ก?ค") == "loop"
}

test "a file that was saved with a query only stands in for an empty one" {
  copy_name = each("ก.pdf?v=1", "%A1.pdf?v=%31", "ก.pdf%3Fv=1")
  also_saved: List<Text> = ["ก.pdf", copy_name]
  expect visit("ก.pdf?v=1", also_saved: also_saved) == copy_name
  expect visit("ก.pdf?", also_saved: also_saved) == "ก.pdf"
  expect visit("%A1.pdf?v=2", also_saved: also_saved) == "no /ก.pdf?v=2"
  expect visit("a.html?v=2", also_saved: ["a.html?"]) == "a.html a.html?"
}

test "a file's literal name doesn't get round its queries" {
  expect visit("50%2525.pdf?v=2", also_saved: ["50%.pdf?v=1"]) == "no /50%2525.pdf?v=2"
}

// wget decodes an address once, and then escapes what a file's name can't have.
fn saved_by_wget(path: Str, query: Str) -> Text {
  name = if path.ends_with("/") { "{path}index.html" } else { path + "" }
  escaped = query.percent_decode_lenient().flat_map(byte => if byte is '/' | 0..=0x1f | 0x7f {
    concat([[byte].percent_encode()])
  } else {
    [byte]
  })

  system.decode_file_name(concat([name[1..].percent_decode_lenient(), "?", escaped]))
}

// An address in a query has been escaped once more, and may have another in its own query.
const query_parts: List<Text> = [
  "a", "/", "%2F", "%2f", "%252F", "%3F", "%0A", "%25", "ก", "%A1", "%25E0%25B8%2581", "%25A1",
  "%2525E0%2525B8%252581", "%2520",
]

test "whatever query wget saved, its link finds it, and a link with another doesn't" (seed: u64) {
  var rng = random.new(seed), query = "u="
  for _ in 0..rng.below(6) { query.add(query_parts[rng.below(query_parts.size)]) }
  for path in ["/view.php", "/ก.php", "/%A1/a.php", "/", "/news/", "/a%2520b/"] {
    name = saved_by_wget(path, query)
    expect visit("{path}?{query}", also_saved: [name]) == name
    expect visit("{path}?{query}%2F", also_saved: [name]).starts_with("no ")
  }
}

test "a saved query is found if its encoding changes at a %2F of its own" {
  name = saved_by_wget("/ก.php", "u=ก%252F%A1")
  expect visit("ก.php?u=ก%252F%A1", also_saved: [name]) == name
}

test "a query that's escaped twice doesn't find the copy for one that's escaped once" {
  expect visit("view.php?u=%2F%25E0%25B8%2581", also_saved: ["view.php?u=%2Fก"])
    == "no /view.php?u=/%25E0%25B8%2581"
}

test "a folder's queries count, whichever file has them" {
  copy_name = each("news/index.html?page=2", "news/index.htm?page=2", "news?page=2")
  expect visit("news?page=2", also_saved: [copy_name]) == copy_name
  expect visit("news?page=3", also_saved: [copy_name]) == "no /news?page=3"
  expect visit("news/?page=3", also_saved: ["news/index.html?page=2"]) == "no /news/?page=3"
  expect visit("news/index.html?page=3", also_saved: ["news/index.htm?page=2"]) == "news/index.html"
}

test "a missing query may be redirected, or be where a redirect ends" {
  expect visit("view.php?id=2", "/view.php{each("", "?id=2")} /a.html") == "a.html"
  expect visit("x", "/x /view.php?id=2") == "no /view.php?id=2"
  expect visit("view.php?id=2", "/view.php?id=1 /a.html") == "no /view.php?id=2"
  expect visit("view.php?id=2", "/view.php/ /view.php") == "no /view.php?id=2"
}

test "a folder is served by its first index page" {
  expect visit(each("news", "news/", "news?a")) == "news/index.html"
  expect visit("news/index.html", "/news/index.html /news\n/news /news/") == "news/index.html"
  expect visit("/") == "no /"
}

test "redirects are followed to their end" {
  expect visit("x?q", "/x /ข\n/%E0%B8%82 /a.html") == "a.html"
  expect visit("x?q", "/x /gone\n/x?q /a.html") == "a.html"
  expect visit("a.html", "/a.html /gone") == "no /gone"
  expect visit("x", "/x https://other.example/") == "outside"
}

test "the last section on the way counts" {
  expect visit("x#s", "/x /y\n/y /a.html") == "a.html#s"
  expect visit("x#s", "/x /y#t\n/y /z#u\n/z /a.html") == "a.html#u"
}

test "a loop is a loop even if a file is in it" {
  expect visit("a.html", "/a.html /{each("a.html", "%61.html#s", "a.html?q")}") == "loop"
  expect visit("x", "/x /a.html\n/a.html /ก.html\n/%E0%B8%81.html /a.html") == "loop"
  expect visit("news", "/news/ /news") == "loop"
}

test "the order of repeated lines doesn't change where a link ends" {
  (first, second, end) =
    each(("/x /a.html", "/x /a.html#", "a.html#s"), ("/x /a.html?q", "/x /a.html%3Fq", "a.html#s"))
  expect visit("x#s", "{first}\n{second}") == end and visit("x#s", "{second}\n{first}") == end
}

test "an exception for a query beats the line for its path, and finds the file behind that" {
  expect visit("news/?q", "/news/ /a.html\n/news/?q -") == "news/index.html"
  expect visit("news/?p", "/news/ /a.html\n/news/?q -") == "a.html"
  expect visit("x?q", "/x /a.html\n/x?q -") == "no /x?q"
  expect visit("view.php?id=2", "/view.php /a.html\n/view.php?id=2 -") == "no /view.php?id=2"
  expect visit("view.php?id=1", "/view.php -\n/view.php?id=1 /a.html") == "a.html"
}

test "a folder line catches all that's under its folder, and nothing else" {
  expect visit(each("news", "news/", "news/index.html", "news/a/b?q"), "/news/* /a.html")
    == "a.html"
  expect visit("newsy", "/news/* /a.html") == "no /newsy"
  expect visit("view.php", "/view.php/* /a.html") == "view.php"
  expect visit("%A2/x?id=2#s", "/ข/* /view.php") == "view.php#s"
}

test "an ordinary line beats a folder line, and a deeper folder a shallower one, in any order" {
  var lines = [
    "/* /a.html#1",
    "/a.html -",
    "/news/* -",
    "/news/x/* /a.html#2",
    "/news/x/y /a.html#3",
  ]
  for last in 1..lines.size { lines.swap(last, each(0..=last)) }
  ends = ["ก.html", "a.html", "news/", "news/x/", "news/x/z", "news/x/y?q"].map(
    link => visit(link, lines.join("\n"))
  )
  expect ends == ["a.html#1", "a.html", "news/index.html", "a.html#2", "a.html#2", "a.html#3"]
  expect visit("news/x", lines.join("\n")) == "no /news/x"
}

test "a chain may follow 20 folder lines, with any number of ordinary ones among them" {
  lines = List.filled_by(21, n => "/{n}/* /x{n}\n/x{n} /y{n}\n/y{n} /{n + 1}/\n").join("")
  expect visit(each("1/a", "x0"), lines) == "no /21/"
  expect visit("0/a", lines) == "loop"
}

test "moves count toward the 20, before, between and after other lines" {
  (before, between) = (each(0, 1, 9), each(0, 1, 10))
  (total, end) = each((20, "a.html"), (21, "loop"))
  after = total - before - between - 1
  lines = "/m/* /*\n/x {"/m".repeat(between)}/y/z\n/y/* {"/m".repeat(after)}/a.html"
  expect visit("{"/m".repeat(before)}/x", lines) == end
  expect visit("x", "/m/* /*\n/x {"/m".repeat(total)}/a.html") == end
}

test "an exception's second try, with a final slash, may find an index page" {
  expect visit("news", each("/news -", "/* -", "/* /a.html\n/news -\n/news/* -"))
    == "news/index.html"
}

test "an exception's address isn't found if its second try meets a redirect" {
  expect visit("x", "/* -\n/x/* /news/*") == "no /x"
  expect visit("x/news", "/x/* /*\n/x/news -") == "no /x/news"

  lines = "/{each("news", "%6Eews", "*")} -\n/news/{each("", "*")} /a.html\n"
  expect visit("news", lines) == "no /news" and visit("news?q", lines) == "no /news?q"
  expect visit("news/", lines) == "a.html"
  expect visit("x", "{lines}/x /news") == "no /news"
  expect visit("x/news", "{lines}/x/* /*") == "no /x/news"
}

test "only an exception that wins an address stops its second try" {
  lines = "/news?q -\n/news/ /a.html"
  expect visit("news?q", lines) == "no /news?q" and visit(each("news", "news?p"), lines) == "a.html"

  passed_by = each("http://h/news https://h/news", "http://h/* https://h/{each("*", "news")}")
  expect visit("news", "{passed_by}\n/news/ https://other.example/") == "outside"
}

test "a folder line that only respells is passed by, for the next line that matches" {
  expect visit("news/", "http://h/* https://h/*") == "news/index.html"
  expect visit("x/ก/y", "/x/%A1/* /x/ก/*\n/x/* /a.html") == "a.html"
  expect visit("news/", "/news/* {each("/%6Eews/*", "https://h/news/*")}") == "loop"
}

test "lines that respell back are only a loop where both apply, and neither is beaten" {
  (link, back) = each(("news/", "news/*"), ("news/", "news/"), ("news/?q", "news/?q"))
  lines = "http://h/* https://h/*\nhttps://h/{back} http://h/{back}\n"
  expect visit(link, lines) == "loop" and visit("a.html", lines) == "a.html"
  expect visit(link, "{lines}http://h/{each(back, "news/*")} -") == "news/index.html"
}

test "a loop may respell each of its folders in turn" {
  lines = "/%A1/* /ก/*\n/ก/%A2/* /ก/ข/*\n"
  expect visit("ก/ข/x", "{lines}/ก/ข/x /%A1/%A2/x") == "loop"
  expect visit("ก/ข/x", "{lines}/%A1/ข/x /%A1/%A2/x") == "no /ก/ข/x"
}

test "a folder may be sent to another spelling of one of its own addresses" {
  line = "http://h/* https://h/a.html\n"
  expect visit(each("news/", "a.html", "a.html?q"), line) == "a.html"
  back = each("https://h/a.html http://h/a.html\n", "https://h/* http://h/*\n", "/* /a.html\n")
  expect visit("news/", each(line + back, back + line)) == "loop"
}

test "a loop may come back to a folder line in another spelling than its target's" {
  back = each("https://h/ก/c http://h/%A1/c", "https://h/ก/* http://h/%A1/*")
  expect visit("ก/c", "http://h/* https://h/ก/c\n{back}") == "loop"
}
