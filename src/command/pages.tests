// Which files the command reads as pages, and which links it finds in them.
import random
import server/scenarios { CommandResult, run_command, write_file }
import ../odd_sites
import ../test_sites { Files }
import ./helpers {
  failed, odd_command, passed, read_report, totals, with_odd_site, with_raw_site, with_site,
}

// The result for a site of one page, whose only links are to gone.html, on these lines.
fn gone_from(lines: [Int]) -> CommandResult {
  entry = "/gone.html: not found" + lines.map(line => "\n  from index.html:{line}").join("")
  failed([entry], totals(1, lines.size, 0, 1, "0"))
}

fn expect_checked_as_a_page(name: Str, contents: [u8]) {
  home = concat(["<a href='{name}'>"])
  with_raw_site([("site/index.html", home), ("site/{name}", contents)], () => {
    entry = "/gone: not found\n  from {name}:1"
    expect run_command("site") == failed([entry], totals(2, 2, 0, 1, "0"))
  })
}

test "pictures, media and noframes have links, but a form has none" with scenarios {
  home = """
    <body background="aaaa.gif">
    <img srcset="logo.gif 1x, bbbb.gif 2x">
    <video poster="cccc.gif"></video><object data="dddd.swf"></object>
    <noframes><a href="r&amp;d.html">x</a></noframes>
    <form action="no.cgi"><a href="file:///C:/scan.gif">x</a></form>
    """
  entries: List<Text> = [
    "/aaaa.gif: not found\n  from index.html:1",
    "/bbbb.gif: not found\n  from index.html:2",
    "/cccc.gif: not found\n  from index.html:3",
    "/dddd.swf: not found\n  from index.html:3",
    "file:///C:/scan.gif: a file on the author's computer\n  from index.html:5",
  ]
  files: Files = [("site/index.html", home), ("site/logo.gif", "x"), ("site/r&d.html", "<p>x</p>")]
  with_site(files, () => {
    expect run_command("site") == failed(entries, totals(2, 7, 0, 5, "0"))
  })
}

test "a link after a title in capitals is checked" with scenarios {
  with_site([("site/index.html", "<TITLE>x</TITLE>\n<a href=\"gone.html\">x</a>\n")], () => {
    expect run_command("site") == gone_from([2])
  })
}

test "a start tag needn't have the case of its end tag" with scenarios {
  home = """
    <Title><a href=no1></title><a href=gone.html>
    <SCRIPT>w("<a href=no2>")</Script><a href=gone.html>
    <Style><a href=no3></STYLE ><a href=gone.html>
    <TextArea><a href=no4></tEXTAREA><a href=gone.html>
    <XMP><a href=no5></xmp><a href=gone.html>
    """
  with_site([("site/index.html", home)], () => {
    expect run_command("site") == gone_from([1, 2, 3, 4, 5])
  })
}

test "a textarea in capitals that's never closed runs to the end of the page" with scenarios {
  home = """
    <A HREF="gone.html">x</A>
    <TEXTAREA></TITLE><A HREF="no.html">x</A>
    """
  with_site([("site/index.html", home)], () => { expect run_command("site") == gone_from([1]) })
}

test "pages in capitals reach each other" with scenarios {
  home = """
    <HTML><HEAD><TITLE>กระทรวง</TITLE></HEAD>
    <BODY><A HREF="%E0%B8%82%E0%B9%88%E0%B8%B2%E0%B8%A7.html">ข่าว</A> <A HREF="https://other.example/">x</A></BODY></HTML>
    """
  news = "<HTML\n><HEAD\n><TITLE\n>ข่าว</TITLE\n></HEAD\n><A\nHREF=\"index.html\"\n>home</A\n>\n"
  with_site([("site/index.html", home), ("site/ข่าว.html", news)], () => {
    expect run_command("site") == passed(totals(2, 3, 1, 0, "0"))
  })
}

test "the sections after a style in capitals are found" with scenarios {
  home = `<a href="plan.html#budget">a</a> <a href="plan.html#สรุป">b</a>`
  plan = """
    <STYLE TYPE="text/css">p \{ color: red }</STYLE>
    <A NAME="budget"></A><H2 ID="สรุป">x</H2>
    """
  with_site([("site/index.html", home), ("site/plan.html", plan)], () => {
    expect run_command("site") == passed(totals(2, 2, 0, 0, "0"))
  })
}

test "a script in capitals may write another, and hides no loop after it" with scenarios {
  home = """
    <SCRIPT LANGUAGE="JavaScript"><!--
    document.write("<SCRIPT SRC=no1.js></SCRIPT><A HREF=no2.html>");
    //--></SCRIPT>
    <!-- <A HREF="no3.html"> -->
    <A HREF="/contact">x</A>
    """
  with_site([("site/index.html", home), ("table", "/contact /contact\n")], () => {
    entry = "/contact: redirect loop\n  redirects to /contact\n  from index.html:5\n  from table:1"
    expect run_command("site --redirects table") == failed([entry], totals(1, 1, 0, 1, "0"))
  })
}

test "the case of tag and attribute names changes neither the report nor the exit code" (seed: u64)
    with scenarios {
  var rng = random.new(seed)
  odd = odd_sites.generate(edit rng)
  with_odd_site(odd, () => {
    before = run_command(odd_command)
    for name, page in odd.saved { write_file("site/{name}", odd_sites.recase(page, edit rng)) }
    expect run_command(odd_command) == before
  })
}

test "CR, LF and CR LF each end one line of a page" with scenarios {
  home = "<html>\r<a href=gone.html>\r\n<a href=gone.html>\n\r<a href=gone.html>\r"
  with_site([("site/index.html", home)], () => {
    expect run_command("site") == gone_from([2, 3, 5])
  })
}

test "a link in TIS-620 may have a reference to a dash, which that encoding lacks" with scenarios {
  home = concat([`<a href="`, [0xa2, 0xe8, 0xd2, 0xc7], ` &#8211; 2550.html">`])
  with_raw_site([("site/index.html", home), ("site/ข่าว – 2550.html", [])], () => {
    expect run_command("site") == passed(totals(2, 1, 0, 0, "0"))
  })
}

test "a page with no extension may be in UTF-16" with scenarios {
  expect_checked_as_a_page("about", odd_sites.to_utf16("<a href=gone>"))
}

test "a dot in a page's name needn't begin an extension" with scenarios {
  expect_checked_as_a_page(each("พ.ร.บ.คอมพิวเตอร์ICT", "v1.0-news"), "<a href=gone>")
}

test "a page may come from any usual kind of server script" with scenarios {
  expect_checked_as_a_page(each("view.cgi?id=1", "list.do", "a.php5", "a.shtm"), "<a href=gone>")
}

test "a base applies to the links before it too, and may take all out of the site" with scenarios {
  files: Files = [
    ("site/index.html", "<a href=a.html>\n<base href=/news/>\n<a href=../b.html>"),
    ("site/news/a.html", "<p>x</p>"),
    ("site/a.html", "<p>x</p>"),
    ("site/b.html", "<base href=https://other.example/>\n<a href=gone.html>\n<a href=/a.html>"),
  ]
  with_site(files, () => {
    expect run_command("site") == failed([], totals(4, 4, 2, 0, "1"), unreachable: ["a.html"])
  })
}

test "a missing page isn't confused with the same path under a file: base" with scenarios {
  files: Files = [
    ("site/a.html", "<base href=file:///C:/web/><a href=/gone>"),
    ("site/index.html", "<a href=a.html><a href=/gone>"),
  ]
  with_site(files, () => {
    expect read_report(run_command("site").stdout).broken == [
      ("/gone: a file on the author's computer", ["a.html:1"]),
      ("/gone: not found", ["index.html:1"]),
    ]
  })
}
