// Links with queries, and the copies that were saved for them.
import server/scenarios { run_command }
import ../report_model
import ../test_sites { Files }
import ./helpers { failed, passed, read_report, totals, with_site }

test "a missing article isn't found, though its script was saved" with scenarios {
  home = """
    <a href="view.php">x</a>
    <a href="view.php?id=%31">x</a>
    <a href="view.php?id=9">x</a>
    <a href="view.php?id=9#top">x</a>
    """
  with_site([("site/index.html", home), ("site/view.php", ""), ("site/view.php?id=1", "")], () => {
    entry = "/view.php?id=9: not found\n  try /view.php?id=1\n  try /view.php\n"
      + "  from index.html:3\n  from index.html:4"
    expect run_command("site") == failed([entry], totals(3, 4, 0, 1, "0"))
  })
}

test "a query may be empty, redirected, or on a file that was saved with none" with scenarios {
  home = `<a href="view.php?"><a href="view.php?id=9"><a href="list.php?page=4">`
    + `<a href="site.css?v=2">`
  files: Files = [
    ("site/index.html", home),
    ("site/view.php", ""),
    ("site/view.php?id=1", ""),
    ("site/list.php", ""),
    ("site/site.css", ""),
    ("table", "/view.php?id=9 /view.php?id=1\n"),
  ]
  with_site(files, () => {
    expect run_command("site --redirects table") == passed(totals(4, 4, 0, 0, "0"))
  })
}

test "a page whose ? was saved as %3F is still the copy for its query" with scenarios {
  files: Files = [
    ("site/index.html", "<a href=/?page=2><a href=why%3F.html>"),
    ("site/index.html%3Fpage=2", "<a href=?page=2>\n<a href=?page=3>"),
    ("site/why%3F.html", "<a href=?print=1>"),
  ]
  with_site(files, () => {
    expect read_report(run_command("site").stdout) == report_model.Report {
      broken: [("/index.html?page=3: not found", ["index.html%3Fpage=2:2"])],
      page_count: 3,
      link_count: 5,
    }
  })
}

test "a page that wget saved is found if its query holds an escaped Thai address" with scenarios {
  files: Files = [
    ("site/index.html", `<a href="print.php?u=%2F%25E0%25B8%2581.html">x</a>`),
    ("site/print.php?u=%2F%E0%B8%81.html", `<a href="ก.html">x</a>`),
    ("site/ก.html", ""),
  ]
  with_site(files, () => {
    expect run_command("site") == passed(totals(3, 2, 0, 0, "0"))
  })
}
