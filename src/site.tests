const saved: List<Text> = [
  "a.html", "news/index.htm", "news/index.html", "%E0%B8%81.html", "ก.html", "view.php",
  "view.php?id=1", "50%25.pdf", "ก.php?ข",
]

fn Site.paths_of(self, file: Size) -> Text { @unusual.get(file)?.join(" ") else @usual_path(file) }

fn visit(link: Str, redirect_table: Str = "") -> Text {
  var site = Site([Run([], saved.map(name => name.bytes))], [], ["index.html", "index.htm"])
  site.add_rules(redirects.parse(redirect_table, []))
  :inside(asked) = addresses.resolve(link, :inside(addresses.root()), []) else return "outside"
  match site.landing(site.route(:inside(asked))) {
    :file(file, giver) => {
      section = (giver.map(rule => copy site.sent_to(rule)) else asked).section
      site.paths_of(file) + (section.map(name => "#{name.utf8_lossy()}") else "")
    }
    :missing(last) => "no {(last.map(rule => copy site.sent_to(rule)) else asked).display()}"
    :redirect_loop => "loop"
    :outside => "outside"
    :local_file => "local"
  }
}

test "a file is found by any spelling, and by its query" {
  expect visit(each("ก.html", "%e0%b8%81.html", "%A1.html")) == "%E0%B8%81.html ก.html"
  expect visit(each("50%25.pdf", "50%2525.pdf")) == "50%25.pdf"
  expect visit(each("view.php?id=1", "view.php%3Fid=1")) == "view.php?id=1"
  expect visit("view.php?id=2") == "no /view.php?id=2"
  expect visit("a.html?id=2") == "a.html"
  expect visit("A.html") == "no /A.html"
  expect visit("a.html/") == "no /a.html/"
}

test "a query needn't have the encoding of its path" {
  expect visit("{each("ก", "%A1")}.php?{each("ข", "%A2")}") == "ก.php?ข"
  expect visit("ก?%A4", "/ก?ค /ก?ค") == "loop"
}

test "a folder is served by its first index page" {
  expect visit(each("news", "news/", "news?a")) == "news/index.html"
  expect visit("news/index.html", "/news/index.html /news\n/news /news/") == "news/index.html"
  expect visit("/") == "no /"
}

test "redirects are followed to their end" {
  expect visit("x?q", "/x /ข\n/%E0%B8%82 /a.html") == "a.html"
  expect visit("x?q", "/x /gone\n/x?q /a.html") == "a.html"
  expect visit("a.html", "/a.html /gone") == "no /gone"
  expect visit("x", "/x https://other.example/") == "outside"
}

test "the last section on the way counts" {
  expect visit("x#s", "/x /y\n/y /a.html") == "a.html#s"
  expect visit("x#s", "/x /y#t\n/y /z#u\n/z /a.html") == "a.html#u"
}

test "a loop is a loop even if a file is in it" {
  expect visit("a.html", "/a.html /{each("a.html", "%61.html#s", "a.html?q")}") == "loop"
  expect visit("x", "/x /a.html\n/a.html /ก.html\n/%E0%B8%81.html /a.html") == "loop"
  expect visit("news", "/news/ /news") == "loop"
}
