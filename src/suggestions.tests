import ./file_names { Run }
import ./redirects
import ./surveys

const saved = "index.html ข่าว.html news/index.html news.gif C#.html looped.html "
  + "2548/plan.pdf 2549/plan.pdf 2550/plan.pdf 2551/plan.pdf"

// Every page has the sections "budget" and "สรุป", and the link.
fn suggested(link: Str) -> Text {
  rules = redirects.parse("/looped.html /looped.html\n/moved /old/ข่าว.html", [])
  served = Site([Run([], saved.bytes.words().list())], rules, [], ["index.html"])
  var surveyed = List<surveys.Survey>()
  for number, name in saved.words().list() {
    if not name.ends_with(".html") { continue }
    surveyed.push(surveys.survey(served, number, name, "<p id=budget><a name=สรุป href={link}>"))
  }

  sections = findings.sections_by_page(surveyed)
  broken = findings.broken_links(served, surveyed, sections)
  suggest(served, sections, broken)[0].map(address => address.display()).join(" ")
}

test suggested {
  "/ข้าว.html"             => "/ข่าว.html"
  "/%A2%D2%C7.htm"        => "/ข่าว.html"
  "/moved"                => "/ข่าว.html"
  "/NEWS.asp"             => "/news/index.html"
  "/nwes/"                => "/news/index.html"
  "/images/news.png"      => "/news.gif"
  "/2550/plan.doc"        => "/2550/plan.pdf /2551/plan.pdf /2548/plan.pdf"
  "/c%23.html"            => "/C%23.html"
  "/news#Bugdte"          => "/news/index.html#budget"
  "/#สรูป"                 => "/index.html#สรุป"
  "/looped.htm"           => ""
  "/nothing-like-it.html" => ""
}
