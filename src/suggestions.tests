import ./addresses { Address }
import ./file_names { Run }
import ./redirects
import ./surveys

const saved = "index.html ข่าว.html news/index.html news.gif C#.html looped.html "
  + "2548/plan.pdf 2549/plan.pdf 2550/plan.pdf 2551/plan.pdf"

// Every page has the sections "budget" and "สรุป", and the link.
fn suggested(link: Str) -> Text {
  rules = redirects.parse("/looped.html /looped.html\n/moved /old/ข่าว.html", [])
  var served = Site([Run([], saved.bytes.words().list())], [], ["index.html"])
  served.add_rules(rules)
  var surveyor = surveys.Surveyor(served), found = Findings(served, none)
  for page in 0..served.pages.size {
    surveyor.add_page(served, u32(page), "<p id=budget><a name=สรุป href={link}>".into_bytes())
  }

  found.add(served, surveyor.finish())
  found.finish(served)
  listed = List.filled_by(found.places.size, number => u32(number))
  best = Suggester(served, found)
    .suggest(served, found, found.ranked_targets(listed, found.places_by_target(listed)))[0]
  best
    .map(suggestion => {
      section = suggestion.section.map(name => copy found.sections.spelling(name))
      Address { ..served.address(suggestion.file), section }.display()
    })
    .join(" ")
}

test suggested {
  "/ข้าว.html"             => "/ข่าว.html"
  "/%A2%D2%C7.htm"        => "/ข่าว.html"
  "/moved"                => "/ข่าว.html"
  "/NEWS.asp"             => "/news/index.html"
  "/nwes/"                => "/news/index.html"
  "/images/news.png"      => "/news.gif"
  "/2550/plan.doc"        => "/2550/plan.pdf /2551/plan.pdf /2548/plan.pdf"
  "/c%23.html"            => "/C%23.html"
  "/news#Bugdte"          => "/news/index.html#budget"
  "/#สรูป"                 => "/index.html#สรุป"
  "/looped.htm"           => ""
  "/nothing-like-it.html" => ""
}

test "the nearest of very many that share a title are each suggested once" {
  key_of_number = List.filled_by(1000, number => concat(["/{number + 1000}/plan.pdf"]))
  index = Index(
    List.filled_by(1000, number => u32(number)),
    (_, edit titles) => titles.push("plan"),
    number => key_of_number[number],
  )

  (wanted, nearest) = each(
    ("/1000/plan.pdf?", 0),
    ("/1999/plan.doc", 999),
    ("/old/1500/plan.pdf", 500),
    ("/1500x/plan.pdf", 500),
  )
  best = index.best([0], wanted, number => difference(key_of_number[number], wanted))
  expect best[0] == nearest and Set.of(best).size == 3
}
