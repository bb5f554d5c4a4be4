// linkcheck SITE [--redirects FILE] [--host NAME]... [--home ADDRESS] [--index NAME]...
//   [--archive FOLDER]...
import cli
import cores
import io
import parallel
import system
import ./addresses
import ./archives { Archives }
import ./names
import ./redirects { Redirects }
import ./report { Report }
import ./saved_copy
import ./site { Site }

// The saved copy is never changed.
claim never uses files except [files.read]

// Finds the broken links and the unreachable pages in a saved copy of a website.
data Options {
  folder: cli.File,         // the folder that has the saved copy
  redirects: cli.File?,     // the redirect table: an old and a new address on each line
  hosts: List<Host>,        // a host name of the site, so that full URLs to it are checked
  home: Text = "/",         // the home page
  index_names: List<Text>,  // a page that serves its folder, in place of index.html and the like
  archives: List<Text>,     // a folder, such as /2540/, whose problems aren't listed, except loops
}

type Host = Text
  where not it.is_empty() and not it.has('/'), "has to be a host's name, such as www.moe.example"

Options is cli.Cli {
  folder as "SITE",
  redirects as "--redirects FILE",
  hosts as "--host NAME",
  home as "--home ADDRESS",
  index_names as "--index NAME",
  archives as "--archive FOLDER"
}

const usual_index_names = "index.html index.htm index.shtml index.php index.asp index.aspx "
  + "index.jsp default.html default.htm default.asp default.aspx Default.htm Default.asp Default.aspx"

// With this many files, huge pages save a few percent of the time, and cost about 10 MB.
const many_files = 20_000

table Verdict  | exit_code: u8 {
  clean        | 0
  has_problems | 1
  incomplete   | 2
}

type CannotCheck { message: Text }

pub fn main() -> u8 {
  options = cli.read<Options>("linkcheck", reject_repeats: true) catch e { return cli.report(e) }
  verdict = check_site(options) catch e {
    match e {
      CannotCheck(failure) => warn(failure.message)
      io.Error(failure) => warn("{failure}")
    }

    Verdict.incomplete
  }

  verdict.exit_code
}

fn check_site(options: Options) -> Verdict {
  // A check never passes if a chain of redirects never ends, or follows folder lines too often.
  claim if succeeds and result is :clean {
    any load_site(_, _) returned site {
      every number, rule in site.rules {
        not (rule.kind.is_followed() and site.is_loop_from(number, 0))
      }
    }
  }

  var skipped = List<Text>()
  served = load_site(options, edit skipped)
  archived = find_archives(served, options.archives, skipped)
  if served.file_count >= many_files { cores.use_huge_pages() }
  home = find_home(served, options.home)
  found = saved_copy.check_pages(options.folder.path(), served, home, edit skipped)
  warn_of_skipped(skipped)

  has_home = home is some(file) and found.is_page[file]
  written = Report(served, found, archived, has_home, options.redirects?.text() else "")
  print(written)
  if not has_home {
    fail CannotCheck { message: "no page is at {options.home}, so name the home page with --home" }
  }

  verdict_for(is_complete: skipped.is_empty(), is_clean: written.is_clean())
}

table verdict_for(is_complete: Bool, is_clean: Bool) -> Verdict {
  false | _     => :incomplete
  true  | false => :has_problems
  true  | true  => :clean
}

fn load_site(options: Options, edit skipped: List<Text>) -> Site {
  claim if succeeds {
    result.follows_its_table() and result.has_slashless_folders() and result.knows_its_queries()
  }

  redirect_table = if options.redirects is some(file) { io.read(file.path()) } else { [] }
  var runs = saved_copy.list_files(options.folder.path(), edit skipped) catch e {
    _ = parse_rules(redirect_table, options)  // If the table is wrong too, that's what is reported.
    fail e
  }

  index_names = if options.index_names.is_empty() {
    usual_index_names.words().map(name => "{name}")
  } else {
    as_spellings(options.index_names)
  }

  var (served, rules) = parallel.both_complete(
    () => Site(runs.take(), as_spellings(options.hosts), index_names),
    () => parse_rules(redirect_table, options),
  )

  served.add_rules(rules)
  served
}

fn parse_rules(contents: [u8], options: Options) -> Redirects {
  redirects.parse(contents, as_spellings(options.hosts)) catch bad {
    name = options.redirects?.text() else ""
    fail CannotCheck { message: "{name}:{bad.line}: {bad.problem.message}" }
  }
}

const ascii = ascii_set_where(_ => true)

// An argument that isn't UTF-8, such as a name in TIS-620, gets percent escapes for its bytes.
fn as_spellings(arguments: [Text]) -> List<Text> {
  arguments.map(argument => {
    typed = system.raw_name_bytes(argument)
    if typed.utf8() is none { typed.percent_encode(ascii) } else { argument }
  })
}

fn find_archives(served: Site, folders: [Text], skipped: [Text]) -> Archives? {
  if folders.is_empty() { return none }
  Archives(served, folders) catch bad {
    warn_of_skipped(skipped)  // That may be why the folder seems empty.
    shown = names.display(system.raw_name_bytes(bad.written))
    fail CannotCheck { message: "--archive {shown}: {bad.problem.message}" }
  }
}

fn find_home(served: Site, address: Str) -> u32? {
  target =
    addresses.resolve(system.raw_name_bytes(address), :inside(addresses.root()), served.hosts)
  if served.landing(served.route(target)) is :file(home, _) { home } else { none }
}

// A part of this size is still in the processor's cache when it's printed.
const lines_per_part = 1000

fn print(written: Report) {
  // A fold can't call the function that with_stdout passes, but lost output still fails.
  io.with_stdout(_ => {
    _ = cores.fold(
      written.parts(lines_per_part),
      :in_order,
      0,
      part => written.write(part),
      (edit _, take text) => Stdout.write(text),
    )
  })
}

fn warn_of_skipped(messages: [Text]) {
  for message in messages { warn("skipped {message}") }
}

fn warn(message: Str) { Log.line("linkcheck: {system.unquoted_line(message)}") }
