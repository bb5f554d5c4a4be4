// The report as a whole, with its suggestions.
import random
import server/scenarios { run_command }
import ../odd_sites
import ../random_sites
import ./helpers { expect_model_report, expect_plain_report, with_site }

test "a dotted name, a zero-width space or a typo in an ending gets the obvious file"
    with scenarios {
  (link, shown, meant) = each(
    ("พ.ร.บ.การศึกษา", "พ.ร.บ.การศึกษา", "พ.ร.บ.การศึกษา.html"),
    ("v1.0-news", "v1.0-news", "v1.0-news.html"),
    ("ข่าว&#8203;ใหม่.html", "ข่าว%E2%80%8Bใหม่.html", "ข่าวใหม่.html"),
    ("contact.hmtl", "contact.hmtl", "contact.html"),
    ("news/indx.html", "news/indx.html", "news/index.html"),
  )

  home = "<a href='{link}'>"
  others = [meant, "พ.ร.บ.งบประมาณ", "plan/index.html"].map(name => "site/{name}")
  with_site([("site/index.html", home)] + others.map(path => (path, "<p>")), () => {
    expect run_command("site").stdout.split_text("\n\n").get(1)
      == "/{shown}: not found\n  try /{meant}\n  from index.html:1"
  })
}

test "the report on a random site matches the model's" (seed: u64) with scenarios {
  var rng = random.new(seed)
  expect_model_report(random_sites.generate(edit rng), edit rng)
}

// The first page becomes a template, and the others can reuse what became of its menu's links.
// Random sites seldom have the two bases that would show a mistake in that.
test "every kind of link in a menu matches the model, under every pair of bases" with scenarios {
  bases = random_sites.every_base()
  var rng = random.new(0)
  model = random_sites.with_menu(first_base: each(bases), later_bases: bases)
  expect_model_report(model, edit rng)
}

test "the report on an odd site is the plain version's" (seed: u64) with scenarios {
  var rng = random.new(seed)
  expect_plain_report(odd_sites.generate(edit rng))
}

test "a report of several parts, with many sections and a long chain, is the plain version's"
    with scenarios {
  var home = "", chain = "", saved = Map<Text, List<u8>>()
  for n in 0..50 {
    home.add("<a id=part{n} href=#prat{n}><a href=ข้าว{n}.html>\n{"<a href=gone{n}>".repeat(20)}")
    chain.add("/old{n} /old{n + 1}\n")
    saved["ข่าว{n}.html"] = []
  }

  saved["index.html"] = home.into_bytes()
  expect_plain_report(odd_sites.OddSite { saved, redirects: chain.into_bytes() })
}
