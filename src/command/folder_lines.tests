// The table's folder lines and exceptions.
import random
import server/scenarios { run_command }
import ../random_sites
import ../test_sites { Files, refresh }
import ./helpers {
  expect_model_report, failed, long_loop_entry, passed, refused, totals, with_site,
}

test "a moved folder is followed in any spelling, and hides what's left in it" with scenarios {
  home = """
    <a href="เก่า/2550/แผน.html#สรุป">x</a>
    <a href="%E0%B9%80%E0%B8%81%E0%B9%88%E0%B8%B2">x</a>
    <a href="%E0%A1%E8%D2/2550/%E0%B9%81%E0%B8%9C%E0%B8%99.html#zzzzzz">x</a>
    <a href="เก่า/budgte.pdf">x</a>
    <a href="เก่ากว่า.html">x</a>
    """
  files: Files = [
    ("site/index.html", home),
    ("site/ใหม่/index.html", "<p>x</p>"),
    ("site/ใหม่/2550/แผน.html", `<p id="สรุป">x</p>`),
    ("site/ใหม่/budget.pdf", "x"),
    ("site/เก่า/budget.pdf", "x"),
    ("site/เก่า/2550/แผน.html", "<p>x</p>"),
    ("site/เก่ากว่า.html", "<p>x</p>"),
    ("table", "/เก่า/* /%E0%B9%83%E0%B8%AB%E0%B8%A1%E0%B9%88/* 301"),
  ]
  listed = """
    /เก่า/2550/แผน.html#zzzzzz: no such section
      redirects to /ใหม่/2550/แผน.html
      from index.html:3

    /เก่า/budgte.pdf: not found
      redirects to /ใหม่/budgte.pdf
      try /ใหม่/budget.pdf
      from index.html:4
    """
  with_site(files, () => {
    expect run_command("site --redirects table")
      == failed([listed], totals(5, 5, 0, 2, "1"), unreachable: ["เก่า/2550/แผน.html"])
  })
}

test "each hop chooses its own line, and a folder may move to another site" with scenarios {
  home = """
    <a href="old/a.html">x</a>
    <a href="old/jobs/2550/b.html#gone">x</a>
    <a href="old/jobs/form.html">x</a>
    <a href="old/tv/c.html">x</a>
    <a href="older/a.html">x</a>
    """
  lines = """
    /old/* /new/*
    /old/jobs/form.html /apply.html
    /old/jobs/* /closed.html#jobs
    /old/tv/* https://tv.example/*
    /older/* /old/*
    """
  files: Files = [
    ("site/index.html", home),
    ("site/new/a.html", "<p>x</p>"),
    ("site/closed.html", `<p id="jobs">x</p>`),
    ("site/apply.html", "<p>x</p>"),
    ("table", lines),
  ]
  with_site(files, () => {
    expect run_command("site --redirects table") == passed(totals(4, 5, 1, 0, "0"))
  })
}

test "a folder that moves keeps the query, and one that's sent to one address drops it"
    with scenarios {
  home = """
    <a href="old/view.php?id=1">x</a>
    <a href="old/view.php?id=9">x</a>
    <a href="board/topic.php?id=9">x</a>
    """
  lines = """
    /old/* /new/*
    /board/* /new/view.php
    """
  files: Files = [
    ("site/index.html", home),
    ("site/new/view.php", "<p>x</p>"),
    ("site/new/view.php?id=1", "<p>x</p>"),
    ("table", lines),
  ]
  listed = """
    /old/view.php?id=9: not found
      redirects to /new/view.php?id=9
      try /new/view.php?id=1
      try /new/view.php
      from index.html:2
    """
  with_site(files, () => {
    expect run_command("site --redirects table") == failed([listed], totals(3, 3, 0, 1, "0"))
  })
}

test "a folder line works if the folder that it ends in holds anything" with scenarios {
  lines = """
    /old/* /nwe/*
    /plans/* /new/*
    /board/* /zzzzzzzz.html
    /b/* /c/*
    /c/x.html /index.html
    """
  files: Files = [
    ("site/index.html", "<p>x</p>"),
    ("site/new/2550/plan.html", "<p>x</p>"),
    ("table", lines),
  ]
  listed = """
    /board/*: not found
      redirects to /zzzzzzzz.html
      from table:3

    /old/*: not found
      redirects to /nwe/*
      from table:1
    """
  with_site(files, () => {
    expect run_command("site --redirects table")
      == failed([listed], totals(2, 0, 0, 2, "1"), unreachable: ["new/2550/plan.html"])
  })
}

test "a stray * is refused by its line" with scenarios {
  lines = """
    /old/* /new/*
    /%6Fld/* /new/*
    /a%2A.html /index.html
    /news/*.htm /new/*
    """
  files: Files = [("site/index.html", "<p>x</p>"), ("table", lines)]
  with_site(files, () => {
    expect run_command("site --redirects table") == refused(
      "table:4: a * has to end a folder's address, as in /old/* (write %2A for a * in a name)"
    )
  })
}

test "a loop of folder lines, ordinary lines or refreshes is reported, even if it never repeats"
    with scenarios {
  page = refresh("0; url=/moved/p.html")
  files: Files = [
    ("site/index.html", "<a href=th/a.html>\n<a href=new/p.html>"),
    ("site/new/p.html", page),
    ("table", "/th/* /th/old/*\n/moved/* /new/*\n/new/q.html /moved/q.html\n"),
  ]
  entries = [
    "/moved/p.html: refresh loop\n  redirects to /new/p.html\n  from new/p.html:1",
    "/new/q.html: redirect loop\n  redirects to /moved/q.html -> /new/q.html\n  from table:3",
    long_loop_entry(hops => "/th/{"old/".repeat(hops)}*", "table:1"),
    long_loop_entry(hops => "/th/{"old/".repeat(hops)}a.html", "index.html:1"),
  ]
  with_site(files, () => {
    expect run_command("site --redirects table") == failed(entries, totals(2, 3, 0, 4, "0"))
  })
}

test "a link may be moved 20 times, but not 21" with scenarios {
  home = "<a href={"/a".repeat(20)}/p.html>\n<a href={"/a".repeat(21)}/p.html>"
  with_site([("site/index.html", home), ("site/p.html", ""), ("table", "/a/* /*")], () => {
    entry = long_loop_entry(hops => "{"/a".repeat(21 - hops)}/p.html", "index.html:2")
    expect run_command("site --redirects table") == failed([entry], totals(2, 2, 0, 1, "0"))
  })
}

test "a whole site may move to HTTPS and into a folder, with exceptions" with scenarios {
  home = """
    <a href="http://www.moe.example/news.html">x</a>
    <a href="/logo.gif">x</a>
    <a href="/en/">x</a>
    """
  lines = """
    http://www.moe.example/* https://www.moe.example/*
    /* /th/*
    /th/* -
    /en/* -
    /logo.gif -
    /unused/* -
    """
  files: Files = [
    ("site/th/index.html", home),
    ("site/th/news.html", "<p>x</p>"),
    ("site/logo.gif", "x"),
    ("site/en/index.html", "<p>x</p>"),
    ("table", lines),
  ]
  with_site(files, () => {
    expect run_command("site --redirects table --host www.moe.example")
      == passed(totals(3, 3, 0, 0, "0"))
  })
}

test "an exception with no file isn't caught by its folder's line" with scenarios {
  home = """
    <a href="old/form.html">x</a>
    <a href="old/staff.html">x</a>
    <a href="old/keep">x</a>
    """
  files: Files = [
    ("site/index.html", home),
    ("site/closed.html", "<p>x</p>"),
    ("site/old/keep/index.html", "<p>x</p>"),
    ("table", "/old/* /closed.html\n/old/form.html -\n/old/keep -\n/old/keep/* -\n"),
  ]
  with_site(files, () => {
    entry = "/old/form.html: not found\n  from index.html:1"
    expect run_command("site --redirects table") == failed([entry], totals(3, 3, 0, 1, "0"))
  })
}

test "an exception wins just its query, or a subfolder's address with no slash" with scenarios {
  home = """
    <a href="view.php?id=1">x</a>
    <a href="view.php?id=2">x</a>
    <a href="a/b">x</a>
    <a href="a/b/">x</a>
    """
  files: Files = [
    ("site/index.html", home),
    ("site/view.php?id=1", "<p>x</p>"),
    ("site/view.php?id=2", "<p>x</p>"),
    ("site/closed.html", "<p>x</p>"),
    ("site/c/index.html", "<p>x</p>"),
    ("table", "/view.php /closed.html\n/view.php?id=1 -\n/a/* -\n/a/b/* /c/*\n"),
  ]
  with_site(files, () => {
    entry = "/a/b: not found\n  from index.html:3"
    expect run_command("site --redirects table")
      == failed([entry], totals(5, 4, 0, 1, "1"), unreachable: ["view.php?id=2"])
  })
}

test "the report on a random site with folder lines matches the model's" (seed: u64)
    with scenarios {
  var rng = random.new(seed)
  plain = random_sites.generate(edit rng)
  expect_model_report(random_sites.with_folder_lines(plain, edit rng), edit rng)
}
