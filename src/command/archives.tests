// What --archive leaves out, and what it doesn't.
import random
import server/scenarios { CommandResult, main_host, run_command, write_file }
import ../odd_sites
import ../random_sites
import ../report_model { Model }
import ../test_sites { Files, refresh }
import ./helpers {
  expect_model_report, expect_plain_report, failed, left_out, long_loop_entry, model_command,
  passed, read_report, refused, totals, with_raw_site, with_site,
}

fn any_archived_site(edit rng: random.Rng) -> Model {
  var model = random_sites.generate(edit rng)
  if rng.below(2) == 0 { model = random_sites.with_folder_lines(model, edit rng) }
  random_sites.with_archives(model, edit rng)
}

// Returns each "from" line and unreachable page that isn't archived, with all that heads it.
fn listed_outside_archives(model: Model, printed: Str) -> List<Text> {
  archived = model.files.filter(file => model.is_archived(file.address)).map(file => file.saved_as)
  var listed = read_report(printed).unreachable.filter(page => not archived.has(page))
  for paragraph in printed.split_text("\n\n") {
    parts = paragraph.split_text("\n  from ").list()
    for place in parts[1..] {
      is_archived = if place.strip_prefix("table:")?.to_int() is some(line) {
        model.is_archived(model.redirects[line - 1].from)
      } else {
        archived.has(place.cut_last(':').0)
      }

      if not is_archived { listed.push("{place} {parts[0]}") }
    }
  }

  listed.sorted()
}

test "a check passes if all of its problems are archived" with scenarios {
  record = """
    <a href="missing.pdf">x</a>
    <a href="/index.html#nowhere">x</a>
    <a href="C:\\scan.gif">x</a>
    <a href="https://other.example/">x</a>
    """
  files: Files = [
    ("site/index.html", `<a href="2540/">x</a>`),
    ("site/2540/index.html", record),
    ("site/2540/deep/lost.html", "<p>x</p>"),
  ]
  with_site(files, () => {
    expect run_command("site --archive /2540/") == passed(totals(3, 5, 1, 0, "0") + left_out(4))
  })
}

test "an archived page is still checked against, suggested and followed" with scenarios {
  home = """
    <a href="2540/report.html#budgte">x</a>
    <a href="2540/reprot.html">x</a>
    """
  record = """
    <h1 id="budget">x</h1>
    <a href="/history.html">x</a>
    """
  listed = """
    /2540/report.html#budgte: no such section
      try /2540/report.html#budget
      from index.html:1

    /2540/reprot.html: not found
      try /2540/report.html
      from index.html:2
    """
  files: Files = [
    ("site/index.html", home),
    ("site/2540/report.html", record),
    ("site/history.html", "<p>x</p>"),
  ]
  with_site(files, () => {
    expect run_command("site --archive /2540/")
      == failed([listed], totals(3, 3, 0, 2, "0") + left_out(0))
  })
}

test "a table line is left out if its old address is archived" with scenarios {
  home = """
    <a href="2540/">x</a>
    <a href="2540/staff.html">x</a>
    """
  lines = """
    /2540/staff.html /people.html
    /2540/img/* /pictures/*
    /minister.html /2540/biography.html
    """
  listed = """
    /2540/staff.html: not found
      redirects to /people.html
      from index.html:2

    /minister.html: not found
      redirects to /2540/biography.html
      from table:3
    """
  files: Files = [
    ("site/index.html", home),
    ("site/2540/index.html", `<a href="/minister.html">x</a>`),
    ("table", lines),
  ]
  with_site(files, () => {
    expect run_command("site --redirects table --archive /2540/")
      == failed([listed], totals(2, 3, 0, 2, "0") + left_out(3))
  })
}

test "targets are ordered by the lines that an archive leaves" with scenarios {
  home = """
    <a href="2540/orders.html">x</a>
    <a href="aaaa.pdf">x</a>
    <a href="zzzz.pdf">x</a>
    """
  record = """
    <a href="/aaaa.pdf">x</a>
    <a href="../aaaa.pdf">x</a>
    <a href="mmmm.pdf">x</a>
    """
  listed = """
    /zzzz.pdf: not found
      from 2540-plan.html:1
      from index.html:3

    /aaaa.pdf: not found
      from index.html:2
    """
  files: Files = [
    ("site/index.html", home),
    ("site/2540/orders.html", record),
    ("site/2540-plan.html", `<a href="zzzz.pdf">x</a>`),
  ]
  with_site(files, () => {
    expect run_command("site --archive /2540")
      == failed([listed], totals(3, 7, 0, 2, "1") + left_out(3), unreachable: ["2540-plan.html"])
  })
}

test "targets that tie come in the order of the first links that an archive leaves" with scenarios {
  files: Files = [
    ("site/2540/a.html", "<a href=/index.html#y>"),
    ("site/index.html", "<a href=#x><a href=#y>"),
  ]
  entries = ["x", "y"].map(name => "/index.html#{name}: no such section\n  from index.html:1")
  with_site(files, () => {
    expect run_command("site --archive /2540")
      == failed(entries, totals(2, 3, 0, 2, "0") + left_out(2))
  })
}

test "an archive's table lines are listed if they loop, but not its links to them" with scenarios {
  files: Files = [
    ("site/index.html", ""),
    ("site/2540/p.html", "<a href=a><a href=th/p.html>"),
    ("table", "/2540/a /2540/b\n/2540/b /2540/a\n/2540/th/* /2540/th/x/*\n/2540/c /gone"),
  ]
  entries = [
    "/2540/a: redirect loop\n  redirects to /2540/b -> /2540/a\n  from table:1",
    "/2540/b: redirect loop\n  redirects to /2540/a -> /2540/b\n  from table:2",
    long_loop_entry(hops => "/2540/th/{"x/".repeat(hops)}*", "table:3"),
  ]
  with_site(files, () => {
    expect run_command("site --redirects table --archive {each("/2540", "/")}")
      == failed(entries, totals(2, 2, 0, 3, "0") + left_out(4))
  })
}

test "a refresh loop in an archive is listed, until a redirect breaks it" with scenarios {
  page = refresh("0; url=a.html") + refresh("0; url=gone")
  with_site([("site/index.html", "<a href=2540/a.html>"), ("site/2540/a.html", page)], () => {
    entry = "/2540/a.html: refresh loop\n  from 2540/a.html:1"
    expect run_command("site --archive /2540")
      == failed([entry], totals(2, 3, 0, 1, "0") + left_out(1))

    write_file("table", "/2540/a.html /")
    expect run_command("site --archive /2540 --redirects table")
      == passed(totals(2, 3, 0, 0, "0") + left_out(2))
  })
}

test "both kinds of loop are listed from one archive" with scenarios {
  files: Files = [
    ("site/index.html", "<a href=2540/p.html>"),
    ("site/2540/p.html", "<a href=a>\n" + refresh("0; url=p.html")),
    ("table", "/2540/a /2540/b\n/2540/b /2540/a\n"),
  ]
  entries: List<Text> = [
    "/2540/a: redirect loop\n  redirects to /2540/b -> /2540/a\n  from table:1",
    "/2540/b: redirect loop\n  redirects to /2540/a -> /2540/b\n  from table:2",
    "/2540/p.html: refresh loop\n  from 2540/p.html:2",
  ]
  with_site(files, () => {
    expect run_command("site --redirects table --archive /2540/")
      == failed(entries, totals(2, 3, 0, 3, "0") + left_out(1))
  })
}

test "an archive doesn't hide that there's no home, or that a page can't be read" with scenarios {
  with_site([("site/index.html", ""), ("site/2540/a.html", "<a href=gone>")], () => {
    homeless = run_command("site --archive /2540 --home /gone")
    expect homeless.exit_code == 2
    expect homeless.stdout == totals(2, 1, 0, 0, "not checked") + left_out(1)

    main_host().edit_disk(disk => { disk.denied = ["site/2540/a.html"] })
    expect run_command("site --archive /2540") == CommandResult {
      exit_code: 2,
      stdout: totals(1, 0, 0, 0, "0") + left_out(0),
      stderr: "linkcheck: skipped \"site/2540/a.html\": access is denied\n",
    }
  })
}

test "archives may overlap, and have any spelling" with scenarios {
  command = "site --archive /%E0%B9%80%E0%B8%81%E0%B9%88%E0%B8%B2"
    + " --archive /เก่า/2540/ --archive /%A1%CD%A7/"
  files: Files = [
    ("site/index.html", "<p>x</p>"),
    ("site/เก่า/ข่าว.html", `<a href="missing.pdf">x</a>`),
    ("site/เก่า/2540/แผน.html", `<a href="missing.pdf">x</a>`),
    ("site/กอง/ประกาศ.html", "<p>x</p>"),
    ("site/th/เก่า/ระเบียบ.html", "<p>x</p>"),
  ]
  with_site(files, () => {
    expect run_command(command)
      == failed([], totals(5, 2, 0, 0, "1") + left_out(5), unreachable: ["th/เก่า/ระเบียบ.html"])
  })
}

test "an archive that's relative or holds nothing is refused by name" with scenarios {
  (folder, problem) = each(
    ("/2450/", "the folder holds no file and no redirected address"),
    ("/เก่า/", "the folder holds no file and no redirected address"),
    ("2540/", "the folder has to begin with /"),
  )

  with_site(
    [("site/index.html", `<a href="2540/">x</a>`), ("site/2540/index.html", "<p>x</p>")],
    () => {
      expect run_command("site {each("", "--archive /2540/")} --archive {folder}")
        == refused("--archive {folder}: {problem}")
    },
  )
}

test "an archive that can't be listed is refused with the reason" with scenarios {
  with_site([("site/index.html", ""), ("site/2540/a.html", "")], () => {
    main_host().edit_disk(disk => { disk.denied = ["site/2540"] })
    expect run_command("site --archive /2540") == CommandResult {
      exit_code: 2,
      stderr: "linkcheck: skipped \"site/2540\": access is denied\n"
        + "linkcheck: --archive /2540: the folder holds no file and no redirected address\n",
    }
  })
}

test "the report on a random site with archives matches the model's" (seed: u64) with scenarios {
  var rng = random.new(seed)
  expect_model_report(any_archived_site(edit rng), edit rng)
}

test "the report on an odd site with archives is the plain version's" (seed: u64) with scenarios {
  var rng = random.new(seed), odd = odd_sites.generate(edit rng), chosen = List<Text>()
  for folder in ["กอง/", "กอง/2550/", "แผน/", "a/"] {
    if rng.below(2) == 0 { continue }
    odd.saved["{folder}record.pdf"] = []
    chosen.push("/{folder}")
  }

  expect_plain_report(odd, chosen)
}

test "the report is the same however the archives are spelled, ordered or repeated" (seed: u64)
    with scenarios {
  var rng = random.new(seed)
  model = any_archived_site(edit rng)
  files = random_sites.write(model, edit rng)
  with_raw_site(files, () => {
    first = run_command(model_command + random_sites.archive_options(model, edit rng))
    expect run_command(model_command + random_sites.archive_options(model, edit rng)) == first
  })
}

test "what's outside the archives is still listed, with its reason and suggestions" (seed: u64)
    with scenarios {
  var rng = random.new(seed)
  model = any_archived_site(edit rng)
  files = random_sites.write(model, edit rng)
  with_raw_site(files, () => {
    whole = run_command(model_command).stdout
    shorter = run_command(model_command + random_sites.archive_options(model, edit rng)).stdout
    expect listed_outside_archives(model, shorter) == listed_outside_archives(model, whole)
  })
}
