// Runs the real main on a simulated machine, and says what it should print.
import random
import server/scenarios { CommandResult, run_command }
import ../main
import ../odd_sites
import ../plain_report
import ../random_sites
import ../report_model { Model }
import ../test_sites { Files }

pub fn with_site(files: Files, scene: fn()) {
  with_raw_site(files.map(((path, text)) => (path, copy text.bytes)), scene)
}

// The same, for files that needn't be in UTF-8.
pub fn with_raw_site(files: [(Text, List<u8>)], scene: fn()) {
  borrowed = files.map(file => (file.0[..], file.1[..]))
  scenarios.run(main.main, autostart: false, files: borrowed, scene)
}

pub fn totals(pages: Int, links: Int, outside: Int, broken: Int, unreachable: Str) -> Text {
  "Pages: {pages}\nLinks: {links}\nLinks that leave the site (not checked): {outside}\n"
    + "Broken targets: {broken}\nUnreachable pages: {unreachable}\n"
}

pub fn left_out(count: Int) -> Text { "Left out (archived): {count}\n" }

pub fn long_loop_entry(address_after: fn(Int) -> Text, place: Str) -> Text {
  shown = List.filled_by(8, hop => address_after(hop + 1)).join(" -> ")
  "{address_after(0)}: redirect loop\n  redirects to {shown} -> ...\n  from {place}"
}

// The part of a report that comes before its totals.
pub fn listing(entries: [Text], unreachable: [Text] = []) -> Text {
  var paragraphs = List<Text>()
  if not entries.is_empty() { paragraphs += ["Broken links"] + entries }
  if not unreachable.is_empty() {
    paragraphs.push("Pages that can't be reached from home")
    paragraphs.push(unreachable.map(page => "  {page}").join("\n"))
  }

  paragraphs.map(paragraph => "{paragraph}\n\n").join("")
}

pub fn passed(summary: Str) -> CommandResult { CommandResult { stdout: summary } }

pub fn failed(entries: [Text], summary: Str, unreachable: [Text] = []) -> CommandResult {
  CommandResult { exit_code: 1, stdout: listing(entries, unreachable) + summary }
}

pub fn refused(message: Str) -> CommandResult {
  CommandResult { exit_code: 2, stderr: "linkcheck: {message}\n" }
}

// Reads a report back, in the form that the model gives it.
pub fn read_report(text: Str) -> report_model.Report {
  var read = report_model.Report {}
  for paragraph in text.split_text("\n\n") {
    lines = paragraph.lines()
    if paragraph.starts_with("/") {
      places = lines.filter_map(line => line.strip_prefix("  from ")).map(place => "{place}")
      read.broken.push((lines[0], places.sorted()))
    } else if paragraph.starts_with("  ") {
      read.unreachable = lines.map(line => "{line.trim()}").sorted()
    } else if paragraph.starts_with("Pages: ") {
      counts = lines.filter_map(line => (try line.cut_last(' ').1).to_int())
      (read.page_count, read.link_count, read.outside_count) = (counts[0], counts[1], counts[2])
      read.left_out = lines.last()?.strip_prefix("Left out (archived): ")?.to_int()
    }
  }

  read.broken.sort()
  read
}

pub const model_command = "site --redirects table --host moe.example"

pub fn expect_model_report(model: Model, edit rng: random.Rng) {
  (files, expected) = (random_sites.write(model, edit rng), model.report())
  with_raw_site(files, () => {
    ran = run_command(model_command + random_sites.archive_options(model, edit rng))
    expect read_report(ran.stdout) == expected
    expect ran.exit_code
      == if expected.broken.is_empty() and expected.unreachable.is_empty() { 0 } else { 1 }
  })
}

pub const odd_command =
  "site --redirects table --host moe.example --index index.html --index ก.html"

pub fn with_odd_site(odd: odd_sites.OddSite, scene: fn()) {
  files = odd.saved.map((name, contents) => ("site/{name}", contents)) + [("table", odd.redirects)]
  with_raw_site(files, scene)
}

pub fn expect_plain_report(odd: odd_sites.OddSite, archived: [Text] = []) {
  options = archived.map(folder => " --archive {folder}").join("")
  with_odd_site(odd, () => {
    expect run_command(odd_command + options).stdout == plain_report.check(
      odd.saved,
      odd.redirects,
      ["moe.example"],
      ["index.html", "ก.html"],
      archived,
    )
  })
}
