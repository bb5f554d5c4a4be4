// Naming the hosts, the home page, the index pages and the table.
import system
import server/scenarios { CommandResult, run_command }
import ../random_sites
import ../report_model
import ../test_sites { Files }
import ./helpers { failed, listing, passed, read_report, totals, with_raw_site, with_site }

fn as_arguments(name: Str) -> List<Text> {
  random_sites.spellings_of(name).map(bytes => system.decode_file_name(bytes))
}

test "the host, the home page and the index pages can be named" with scenarios {
  files: Files = [
    ("site/main.htm", "<a href=//moe.example/about>"),
    ("site/about", "<p>"),
    ("site/LICENSE", "text"),
  ]
  with_site(files, () => {
    expect run_command("site --host moe.example {each("--home", "--index")} main.htm")
      == passed(totals(2, 1, 0, 0, "0"))
  })
}

test "a home page or an index page may be named in any spelling" with scenarios {
  with_site([("site/แรก.html", "")], () => {
    expect run_command("site {each("--home", "--index")} {each(as_arguments("แรก.html"))}")
      == passed(totals(1, 0, 0, 0, "0"))
  })
}

test "a named index page replaces the usual ones, and home may be a folder" with scenarios {
  files: Files = [
    ("site/th/main.htm", "<a href=news>\n<a href=/zzzz/>"),
    ("site/th/news/main.htm", "<p>x</p>"),
    ("site/zzzz/index.html", "<p>x</p>"),
  ]
  with_site(files, () => {
    entry = "/zzzz/: not found\n  from th/main.htm:2"
    expect run_command("site --home /th/ --index main.htm")
      == failed([entry], totals(3, 2, 0, 1, "1"), unreachable: ["zzzz/index.html"])
  })
}

test "a site with no home page still has its broken links listed" with scenarios {
  with_site([("site/a.html", "<a href=zzzz.html>")], () => {
    entry = "/zzzz.html: not found\n  from a.html:1"
    expect run_command("site") == CommandResult {
      exit_code: 2,
      stdout: listing([entry]) + totals(1, 1, 0, 1, "not checked"),
      stderr: "linkcheck: no page is at /, so name the home page with --home\n",
    }
  })
}

test "a file that isn't a page can't be home" with scenarios {
  with_site([("site/index.html", ""), ("site/form.pdf", "")], () => {
    expect run_command("site --home form.pdf") == CommandResult {
      exit_code: 2,
      stdout: totals(1, 0, 0, 0, "not checked"),
      stderr: "linkcheck: no page is at form.pdf, so name the home page with --home\n",
    }
  })
}

test "a Thai host is the site's in TIS-620 too, but not as xn--" with scenarios {
  home = """
    <a href="http://%C8%B8.%E4%B7%C2/gone.html">x</a>
    <a href="http://%C8%B8.%E4%B7%C2/plan.html">x</a>
    <a href="http://xn--p3c5a.xn--o3cw4h/gone.html">x</a>
    """
  files: Files = [
    ("site/index.html", home),
    ("site/plan.html", ""),
    ("table", "/a http://%C8%B8.%E4%B7%C2/a\n"),
  ]
  entries: List<Text> = [
    "/a: redirect loop\n  redirects to /a\n  from table:1",
    "/gone.html: not found\n  from index.html:1",
  ]
  with_site(files, () => {
    expect run_command("site --redirects table --host ศธ.ไทย")
      == failed(entries, totals(2, 3, 1, 2, "0"))
  })
}

// In TIS-620, the second host is also valid UTF-8.
test "a host is the same however the option, a page and the table spell it" with scenarios {
  host = each("www.ศธ.ไทย", "เขต.th")
  spellings =
    [host + "", host.upper_ascii() + "."].flat_map(name => random_sites.spellings_of(name))
  var home = List<u8>(), lines = List<u8>(), broken = List<(Text, List<Text>)>()
  for index, spelled in spellings {
    next = spellings[(index + 1) % spellings.size]
    home += concat(["<a href=http://", spelled, "/gone{index}>\n"])
    lines += concat(["http://", spelled, "/a{index} http://", next, ":80/a{index}\n"])
    broken.push(("/gone{index}: not found", ["index.html:{index + 1}"]))
    broken.push(("/a{index}: redirect loop", ["table:{index + 1}"]))
  }

  with_raw_site([("site/index.html", home), ("table", lines)], () => {
    ran = run_command("site --redirects table --host {each(as_arguments(host))}")
    expect read_report(ran.stdout)
      == report_model.Report { broken: broken.sorted(), page_count: 1, link_count: spellings.size }
  })
}

test "a second table or home page is refused, even if it's the same" with scenarios {
  (option, second) = (each("--redirects", "--home"), each(" t1", " t2", "=t2"))
  with_site([("site/index.html", ""), ("t1", "/a /a\n"), ("t2", "/b /\n")], () => {
    ran = run_command("{option} t1 site {option}{second}")
    expect ran.exit_code == 2 and ran.stdout.is_empty()
    expect ran.stderr.contains("{option} was given twice")
  })
}
