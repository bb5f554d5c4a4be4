// The whole command, as a user first meets it. The tests in command/ take each topic in turn.
import server/scenarios { run_command, start_command }
import ./test_sites { Files }
import ./command/helpers { failed, refused, totals, with_site }

const home_page = """
  <title>กระทรวง</title><!-- <a href="2540.html"> -->
  <a href="ข่าว.html#budget">a</a> <a href='%E0%B8%82%E0%B9%88%E0%B8%B2%E0%B8%A7.html#budgte'>b</a>
  <a href="/a">c</a> <a href="ข่าว.htm">d</a> <a href="https://other.example/?a&amp;b">e</a>
  <img src="file:///C:/logo.gif">
  """

const problems = """
  /a: redirect loop
    redirects to /b -> /a
    from index.html:3
    from table:1

  /ข่าว.htm: not found
    try /ข่าว.html
    from 2540.html:1
    from index.html:3

  /b: redirect loop
    redirects to /a -> /b
    from table:2

  /ข่าว.html#budgte: no such section
    try /ข่าว.html#budget
    from index.html:2

  file:///C:/logo.gif: a file on the author's computer
    from index.html:4
  """

test "a site with every kind of problem" with scenarios {
  files: Files = [
    ("site/index.html", home_page),
    ("site/ข่าว.html", "<h1 id=budget>"),
    ("site/2540.html", "<a href=%A2%E8%D2%C7.htm>"),
    ("table", "/a /b\n/b /a\n"),
  ]
  with_site(files, () => {
    expect run_command("site --redirects table")
      == failed([problems], totals(3, 7, 1, 5, "1"), unreachable: ["2540.html"])
  })
}

test "bad input is refused" with scenarios {
  with_site([("site/index.html", ""), ("table", "/a /b\n/a /c")], () => {
    expect run_command("x") == refused("\"x\": no such file or folder")
    expect run_command("site --redirects table")
      == refused("table:2: an earlier line sends this address somewhere else")

    expect run_command("site --host http://moe.example/").exit_code == 2
    expect run_command("--help").stdout.contains("usage")
  })
}

test "a reader that goes away ends the tool with 141" with scenarios {
  with_site([("site/index.html", "")], () => {
    process = start_command("site")
    process.close_output()
    expect process.wait_for_exit(1m) == 141
  })
}
