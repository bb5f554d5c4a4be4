// Meta refreshes and their loops.
import random
import server/scenarios { run_command, write_file }
import ../random_sites
import ../test_sites { Files, refresh }
import ./helpers {
  expect_model_report, failed, model_command, passed, read_report, totals, with_site,
}

test "pages that refresh to each other at once are a loop, but links to them work" with scenarios {
  files: Files = [
    ("site/index.html", "<a href=a.html><a href=old.html>"),
    ("site/old.html", refresh("0; url=a.html")),
    ("site/a.html", refresh("0; url=%E0%B8%82.html#gone")),
    ("site/ข.html", "<head>\n" + `<META HTTP-EQUIV="Refresh" CONTENT="0.5;URL=/a.html">`),
  ]
  with_site(files, () => {
    entries: List<Text> = [
      "/a.html: refresh loop\n  from ข.html:2",
      "/ข.html: refresh loop\n  from a.html:1",
    ]
    expect run_command("site") == failed(entries, totals(4, 5, 0, 2, "0"))
  })
}

test "a loop may have both a refresh and a redirect" with scenarios {
  page = refresh("0; url=b.html")
  files: Files = [
    ("site/index.html", "<a href=b.html>"),
    ("site/a.html", page),
    ("table", "/b.html /a.html\n"),
  ]
  with_site(files, () => {
    entry = "/b.html: refresh loop\n  redirects to /a.html\n  from a.html:1"
    expect run_command("site --redirects table") == failed([entry], totals(2, 2, 0, 1, "0"))
  })
}

test "a refresh that's slow, in a comment or to its own section is on no loop" with scenarios {
  files: Files = [
    ("site/index.html", refresh("no-cache") + "<a href=a.html><a href=live.html><a href=c.html>"),
    ("site/a.html", refresh("0; url=b.html")),
    ("site/b.html", refresh("5; url=a.html") + "<!-- " + refresh("0; url=a.html") + " -->"),
    ("site/live.html", refresh("300; url=live.html")),
    ("site/c.html", refresh("0; url=c.html#end") + "<p id=end>"),
  ]
  with_site(files, () => {
    expect run_command("site") == passed(totals(5, 7, 0, 0, "0"))
  })
}

test "a refresh that a browser ignores isn't counted, and reaches nothing" with scenarios {
  home = ["5sec; url=a.html", "30s", "0url=a.html", "5 url=b.html"].map(text => refresh(text))
  files: Files = [
    ("site/index.html", home.join("\n")),
    ("site/a.html", ""),
    ("site/b.html", refresh("2.5,c.html")),
    ("site/c.html", ""),
  ]
  with_site(files, () => {
    expect run_command("site") == failed([], totals(4, 2, 0, 0, "1"), unreachable: ["a.html"])
  })
}

test "a refresh to its own section is a loop if the server has to add a slash" with scenarios {
  files: Files = [
    ("site/index.html", "<a href=news/><a href=plan/>"),
    ("site/news/index.html", refresh("0; url=/news#top")),
    ("site/plan/index.html", refresh("0; url=/plan/#top")),
  ]
  with_site(files, () => {
    entry = "/news: refresh loop\n  from news/index.html:1"
    expect run_command("site") == failed([entry], totals(3, 4, 0, 1, "0"))
  })
}

test "a refresh to its own section is a loop if it's sent back to HTTPS or UTF-8" with scenarios {
  (address, is_loop): (List<u8>, Bool) = each(
    (concat([each("http://moe.example/ก.html", "%A1.html", "%A1.html?q")]), true),
    (concat([each("https://moe.example/ก.html", "//moe.example/ก.html", "ก.html", "")]), false),
    (concat([[0xa1], ".html"]), false),  // A browser sends that in UTF-8.
  )

  page = concat([`<meta http-equiv=refresh content="0;url=`, address, `#top">`])
  files: Files = [
    ("site/index.html", "<a href=ก.html>"),
    ("table", "http://moe.example/* https://moe.example/*\n/%A1.html /ก.html"),
  ]
  with_site(files, () => {
    write_file("site/ก.html", page)
    expect read_report(run_command(model_command).stdout).broken
      == if is_loop {
        [("/ก.html{if address.has('?') { "?q" } else { "" }}: refresh loop", ["ก.html:1"])]
      } else {
        []
      }
  })
}

test "on a site that moved to HTTPS, a relative refresh to its section scrolls" with scenarios {
  files: Files = [
    ("site/index.html", "<a href=a.html>\n<a href=b.html>\n<a href=#gone>"),
    ("site/a.html", refresh("0; url=http://moe.example/a.html#top")),
    ("site/b.html", refresh("0; url=b.html#top")),
    ("table", "http://moe.example/* https://moe.example/*\n/index.html /\n"),
  ]
  entries: List<Text> = [
    "/#gone: no such section\n  from index.html:3",
    "/a.html: refresh loop\n  from a.html:1",
  ]
  with_site(files, () => {
    expect run_command(model_command) == failed(entries, totals(3, 5, 0, 2, "0"))
  })
}

test "the report on a random site whose pages refresh to themselves matches the model's" (seed: u64)
    with scenarios {
  var rng = random.new(seed), plain = random_sites.generate(edit rng)
  if rng.below(4) == 0 { plain = random_sites.with_folder_lines(plain, edit rng) }
  expect_model_report(random_sites.with_own_refreshes(plain, edit rng), edit rng)
}
