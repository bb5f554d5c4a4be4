import random
import ./addresses { Address }
import ./test_sites { site_of }

const saved = "index.html ข่าว.html news/index.html news.gif C#.html looped.html "
  + "2548/plan.pdf 2549/plan.pdf 2550/plan.pdf 2551/plan.pdf"

fn suggested(link: Str) -> Text { suggested_among(saved, link) }

// Every page has the sections "budget" and "สรุป", and the link.
fn suggested_among(paths: Str, link: Str) -> Text {
  lines = "/looped.html /looped.html\n/moved /old/ข่าว.html"
  served = site_of(paths.words().map(path => "{path}"), lines, index_names: ["index.html"])
  found = test_sites.survey(served, served.pages.map(_ => "<p id=budget><a name=สรุป href={link}>"))
  linked = found.places.first_where(place => place.page is not none) else panic("it's broken")
  best = Suggester(served, found).suggest(served, found, [linked.target])[0]
  best
    .map(suggestion => {
      section = suggestion.section.map(name => copy found.sections.spelling(name))
      Address { ..served.address(suggestion.file), section }.display()
    })
    .join(" ")
}

test suggested {
  "/ข้าว.html"             => "/ข่าว.html"
  "/%A2%D2%C7.htm"        => "/ข่าว.html"
  "/moved"                => "/ข่าว.html"
  "/NEWS.asp"             => "/news/index.html"
  "/nwes/"                => "/news/index.html"
  "/images/news.png"      => "/news.gif"
  "/2550/plan.doc"        => "/2550/plan.pdf /2551/plan.pdf /2548/plan.pdf"
  "/c%23.html"            => "/C%23.html"
  "/news#Bugdte"          => "/news/index.html#budget"
  "/#สรูป"                 => "/index.html#สรุป"
  "/looped.htm"           => ""
  "/nothing-like-it.html" => ""
}

const name_parts: List<Text> = ["พ.ร.บ.ก", "v1.0", "-news", "ข่าว", ".2550", "-v2.x-plan"]

test "a page is suggested first, whatever dots it has, if its extension is dropped or added" (
  seed: u64,
) {
  var rng = random.new(seed), name = "ก"
  for _ in 0..rng.below(4) { name.add(name_parts[rng.below(name_parts.size)]) }
  rival = "{name.cut_last('.').0}.งบประมาณ"
  expect suggested_among("{name}.html {rival}", "/{name}") == "/{name}.html"
  expect suggested_among("{name} {rival}", "/{name}.html") == "/{name}"
}

test "a zero-width space anywhere in a link costs it no suggestion" {
  (link, meant) = each(
    ("news/index.html", "/news/index.html"),
    ("news.gif", "/news.gif"),
    ("ข้าว.html", "/ข่าว.html"),
    ("#สรุป", "/index.html#สรุป"),
  )

  chars = link.char_list().map(char => "{char}")
  in_tis_620 =
    chars.map(char => if char.is_ascii() { char } else { names.key(char).percent_encode() })
  var spelled = each(copy chars, in_tis_620)
  spelled.insert(each(1..=chars.size), "&#8203;")
  expect suggested("/{spelled.join("")}") == meant
}

// Returns the word with each typo that drops, adds or changes a letter, or swaps two.
fn with_typos(word: Str) -> List<Text> {
  var typed = List<Text>()
  for at in 0..word.size {
    (before, after) = (word[..at], word[at + 1..])
    typed += [before + after, "{before}z{after}", "{word[..at + 1]}z{after}"]
    if at > 0 {
      typed.push(word[..at - 1] + word[at..at + 1] + word[at - 1..at] + after)
    }
  }

  typed
}

test "a page is suggested first after any typo in its extension, or with anything after that" {
  ending = each(with_typos("html") + with_typos("htm") + ["HMTL", "html%20", "php-old", "htmlก"])
  expect suggested_among("contact.html contact.pdf", "/old/contact.{ending}")
    .starts_with("/contact.html")
}

test "any typo in an index page's name gets that folder's index page, and no other's" {
  (typed, folder) = (each(with_typos("index") + ["INDX"]), each("/", "/news/"))
  paths = "index.html news/index.html old/news/index.html old/{typed}/index.html"
  expect suggested_among(paths, "{folder}{typed}{each(".html", ".hmtl", "", ".php?q")}")
    == "{folder}index.html"
}

test "a file of another kind is never taken for a mistyped page" {
  link = each("/app.js", "/app.xml", "/app.asf", "/indx.pdf")
  expect suggested_among("index.html app.html app.jsp app.asp", link) == ""
}

test "a name that's near an index page's still gets the pages that are as near, or nearer" {
  expect suggested_among("index.html index1.html", "/index2.html") == "/index.html /index1.html"
  expect suggested_among("index.html old/index2.html", "/index2.html") == "/old/index2.html"
}

test "a query that was saved after %3F isn't part of the name" {
  expect suggested_among("view.php%3Fq=ก", "/view.php?q=ข") == "/view.php%3Fq=ก"
}
