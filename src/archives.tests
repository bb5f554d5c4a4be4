import ./test_sites { site_of }

const saved: List<Text> = [
  "2540-plan.html", "2540/a.html", "2540/deep/b.pdf", "2540?page=2", "th/2540/c.html", "กอง/d.html",
  "%A1%CD%A7/e.html", "a%20b/f.html", "C#/g.html",
]

// Returns the archived files, and then the archived lines of the table.
fn archived(folders: [Text], redirect_table: Str = "") -> Text {
  found = Archives(site_of(saved, redirect_table, ["h"]), folders)
  var listed = List<Text>()
  for file, path in saved {
    if found.has_file(u32(file)) { listed.push(path) }
  }

  for line in 1..=redirect_table.lines().size {
    if found.has_line(line) { listed.push("table:{line}") }
  }

  listed.join(" ")
}

test "an archive covers all that's under its folder, and nothing beside it" {
  folder = each("/2540", "/%32540", "/th/../2540", "//h/2540") + each("", "/", "//", "%2F", "\\")
  expect archived([folder]) == "2540/a.html 2540/deep/b.pdf"
  expect archived(["/2540/deep", folder, folder]) == "2540/a.html 2540/deep/b.pdf"
  expect archived(["/"]) == saved.join(" ")
}

test "an archive and its files may each have any spelling" {
  expect archived([each("/กอง", "/%A1%cd%A7/", "/%E0%B8%81อง")]) == "กอง/d.html %A1%CD%A7/e.html"
  expect archived([each("/a b", "/a%20b", "/a%2520b")]) == "a%20b/f.html"
  expect archived(["/C%23"]) == "C#/g.html"
}

test "a table line is archived by its old address, and a file even if a redirect hides it" {
  lines = "/th/2540/c.html /x\n/%74h/* /y/*\nhttp://h/th/z https://h/th/z\n/th/?q /x\n"
    + "/th /x\n/x /th/a\n/* /th/*\n/w?/th/a /x"
  expect archived(["/th"], lines) == "th/2540/c.html table:1 table:2 table:3 table:4"
}

test "an archive may hold nothing but redirected addresses" {
  expect archived(["/old"], "/old/{each("", "a/b", "*", "a/*")} /x") == "table:1"
  expect archived(["/old/2540"], "/old/* {each("/x", "/x/*")}") == ""
}

test "a folder that holds nothing is refused" {
  written: Text = each("/2450/", "/254", "/2540/a.html", "/2540/*", "//2540/", "/TH")
  expect archived(["/2540", written]) fails BadFolder { problem: :empty, .. }

  lines =
    each("/old/a -", "/old/* -", "/old /x", "/* /x\n/old/* -", "http://h/old/a https://h/old/a")
  expect archived(["/old"], lines) fails BadFolder { problem: :empty, .. }
}

test "a folder has to begin with a slash, and have no query or section" {
  expect archived([each("", "2540/", "%2F2540", " /2540", "http://h/2540")]) fails BadFolder {
    problem: :relative,
    ..,
  }

  expect archived([each("/?2540", "/#2540", "/2540?page=2", "/C#")]) fails BadFolder {
    problem: :not_a_folder,
    ..,
  }
}
