// The table's ordinary lines, and what holds of a table as a whole.
import random
import server/scenarios { CommandResult, run_command, write_file }
import ../odd_sites
import ../random_sites
import ../redirects
import ../test_sites { Files, refresh }
import ./helpers {
  expect_model_report, failed, listing, model_command, odd_command, passed, read_report, refused,
  totals, with_odd_site, with_site,
}

fn faults_of_pages(printed: Str) -> (List<Text>, List<Text>) {
  read = read_report(printed)
  links = read.broken.flat_map(((heading, places)) => places.map(place => "{place} {heading}"))
  (links.filter(link => not link.starts_with("table:")).sorted(), read.unreachable)
}

test "a link keeps its section through redirects, unless they give one" with scenarios {
  home = """
    <a href="old#zzzz">x</a>
    <a href="plain#budgte">x</a>
    <a href="form.pdf#page=2">x</a>
    <a href="new.html#:~:text=x">x</a>
    """
  files: Files = [
    ("site/index.html", home),
    ("site/new.html", `<p id="budget">x</p>`),
    ("site/form.pdf", "x"),
    ("table", "/old /mid#aaaa\n/mid /new.html#budget\n/plain /new.html\n"),
  ]
  entry = """
    /plain#budgte: no such section
      redirects to /new.html
      try /new.html#budget
      from index.html:2
    """
  with_site(files, () => {
    expect run_command("site --redirects table") == failed([entry], totals(2, 4, 0, 1, "0"))
  })
}

test "a loop is reported even if home is in it" with scenarios {
  with_site([("site/index.html", ""), ("table", "/ /")], () => {
    entry = "/: redirect loop\n  redirects to /\n  from table:1"
    expect run_command("site --redirects table") == CommandResult {
      exit_code: 2,
      stdout: listing([entry]) + totals(1, 0, 0, 1, "not checked"),
      stderr: "linkcheck: no page is at /, so name the home page with --home\n",
    }
  })
}

test "a redirect to another scheme, host or encoding isn't a loop" with scenarios {
  redirect_table = each(
    "http://moe.example/ https://moe.example/ 301",
    "https://old.example/ก/ข.html https://moe.example/ก/ข.html",
    "/%A1/%A2.html /ก/%A2.html\n/ก/%A2.html /ก/ข.html",
  )

  files: Files = [
    ("site/index.html", "<a href=ก/ข.html>"),
    ("site/ก/ข.html", ""),
    ("table", redirect_table),
  ]
  with_site(files, () => {
    expect run_command("site --redirects table --host moe.example --host old.example")
      == passed(totals(2, 1, 0, 0, "0"))
  })
}

test "a redirect whose new address could mean two places is refused" with scenarios {
  files: Files = [
    ("site/index.html", "<a href=news/a.html>"),
    ("site/a.html", ""),
    ("table", "# moved\n/news/a.html a.html\n"),
  ]
  with_site(files, () => {
    expect run_command("site --redirects table")
      == refused("table:2: the new address should begin with /, or it could mean two places")
  })
}

test "a new address is read from the root if that's plain, or the old one is relative"
    with scenarios {
  files: Files = [
    ("site/index.html", "<a href=old.html><a href=news/a.html>"),
    ("site/new.html", ""),
    ("site/news/b.html", ""),
    ("table", "/old.html new.html\nnews/a.html news/b.html\n"),
  ]
  with_site(files, () => {
    expect run_command("site --redirects table") == passed(totals(3, 2, 0, 0, "0"))
  })
}

test "a redirected index page's links are read from its folder's address" with scenarios {
  news = refresh("0;url=?lang=th")
  files: Files = [
    ("site/index.php", "<a href=?id=1>\n<a href=?id=9>\n<a href=news/>\n"),
    ("site/index.php?id=1", "<a href=?id=2>"),
    ("site/index.php?id=2", ""),
    ("site/news/index.php", news),
    ("site/news/index.php?lang=th", ""),
    ("table", "/index.php /\n/news/index.php /news/\n"),
  ]
  with_site(files, () => {
    entry = "/?id=9: not found\n  from index.php:2"
    expect run_command("site --redirects table") == failed([entry], totals(5, 5, 0, 1, "0"))
  })
}

test "the report on a random site with redirected index pages matches the model's" (seed: u64)
    with scenarios {
  var rng = random.new(seed), plain = random_sites.generate(edit rng)
  if rng.below(4) == 0 { plain = random_sites.with_folder_lines(plain, edit rng) }
  expect_model_report(random_sites.with_redirected_index_pages(plain, edit rng), edit rng)
}

test "a repeated line that only changes the scheme is listed once" with scenarios {
  lines = "http://moe.example/a.html https://moe.example/a.html\n".repeat(2)
  with_site([("site/index.html", ""), ("table", lines)], () => {
    expect run_command(model_command)
      == failed(["/a.html: not found\n  from table:1"], totals(1, 0, 0, 1, "0"))
  })
}

test "writing a table's lines a second time changes nothing" (seed: u64) with scenarios {
  var rng = random.new(seed), odd = odd_sites.generate(edit rng)
  for _ in 0..3 {
    link = odd_sites.any_link([], edit rng)
    longer =
      odd.redirects + concat(["http://moe.example/", link, "\thttps://moe.example/", link, "\n"])
    _ = redirects.parse(longer, ["moe.example"]) catch _ { continue }
    odd.redirects = longer
  }

  with_odd_site(odd, () => {
    before = run_command(odd_command)
    write_file("table", odd.redirects + odd.redirects)
    expect run_command(odd_command) == before
  })
}

test "reordering a table changes neither the pages' broken links nor the unreachable pages" (
  seed: u64,
) with scenarios {
  var rng = random.new(seed)
  odd = odd_sites.generate(edit rng)
  var lines = odd.redirects.split('\n').map(line => concat([line, "\n"]))
  rng.shuffle(edit lines)
  with_odd_site(odd, () => {
    before = faults_of_pages(run_command(odd_command).stdout)
    write_file("table", lines.flatten())
    expect faults_of_pages(run_command(odd_command).stdout) == before
  })
}
