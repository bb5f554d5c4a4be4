// Lists and reads the saved copy of the site.
import cores
import file_details
import io
import system
import unix { FileInfo }
import ./file_names { Run }
import ./findings { Findings }
import ./pages
import ./site { Site }
import ./surveys { Survey, Surveyor }

// Returns the copy's files, sorted by path. Adds a message to `skipped` for each part that it can't
// look at.
pub fn list_files(top: Path, edit skipped: List<Text>) -> List<Run> {
  listing = list_folder(top, "")
  var runs = listing.runs, level = listing.others
  while not level.is_empty() {
    entries = cores.map(level, name => look_up(top, name) catch e { Entry.failed("{e}") })
    level.clear()
    for entry in take entries {
      match take entry {
        :listed(below) => {
          runs.append(below.runs)
          level.append(below.others)
        }
        :failed(message) => skipped.push(message)
      }
    }
  }

  runs.sort_by(((first_path, _)) => first_path[..])
  var sorted = List<Run>()
  for (_, run) in take runs { sorted.push(run) }
  sorted
}

// Each run of files comes with its first path, and no other path sorts between two of its own.
// `others` are the paths that still have to be looked up, such as folders and symbolic links.
data Listing { runs: List<(Text, Run)> = [], others: List<Text> = [] }
type Entry = listed(Listing) | failed(Text)

// io.walk isn't used, since it gives up on a whole folder if it can't look up one of its entries.
fn look_up(top: Path, name: Str) -> Entry {
  path = path_of(top, name)
  kind = io.stat(path)?.kind
  if kind == :file {
    return :listed(Listing { runs: [(name, Run([], [system.raw_name_bytes(name)]))] })
  }

  if kind != :folder { return :listed(Listing {}) }
  if file_details.metadata(path, follow: false)?.kind == :link {
    return :failed("\"{name}\": a symbolic link to a folder isn't followed")
  }

  :listed(list_folder(path, "{name}/"))
}

// Most systems say which of a folder's entries are files, so that those needn't be looked up.
fn list_folder(path: Path, prefix: Str) -> Listing {
  var entries = entries_with_kinds(path)
    else return Listing { others: io.list_names(path).map(name => "{prefix}{name}") }

  others = entries.filter(entry => entry.kind is not :file).map(entry => "{prefix}{entry.text()}")
  for edit entry in entries {
    if entry.kind is :folder { entry.name.push('/') }
  }

  if entries.all(entry => sorts_as_its_text(entry.name)) {
    entries.sort_by(entry => entry.name[..])
  } else {
    entries.sort_by(entry => entry.text())
  }

  var runs = List<(Text, Run)>()
  for files in entries.split_where(entry => entry.kind is not :file) {
    first = files.first() else continue
    run = Run(system.raw_name_bytes(prefix), files.map(file => file.name[..]))
    runs.push(("{prefix}{first.text()}", run))
  }

  Listing { runs, others: others.sorted() }
}

// If this fails, listing the folder in the usual way will say why.
fn entries_with_kinds(path: Path) -> List<unix.Entry>? {
  folder = io.Folder.open_to_read(path) catch _ { return none }
  :ok(entries) = FileInfo.read_folder(folder.handle) else return none
  if entries.any(entry => entry.kind is :unknown) { none } else { entries }
}

// A name's text has a code point that begins with 0xf4 in place of each byte that isn't UTF-8.
fn sorts_as_its_text(name: [u8]) -> Bool { name.utf8() is not none and not name.has(0xf4) }

fn path_of(folder: Path, name: Str) -> Path {
  folder.inside(name) else panic("a listed name is inside its folder")
}

// Surveys the pages on all cores. Adds a message to `skipped` for each one that can't be read.
pub fn check_pages(top: Path, site: Site, home: u32?, edit skipped: List<Text>) -> Findings {
  claim if succeeds { result.lists_loops(site) }
  claim (old skipped).is_prefix_of(skipped)

  // A small site still has enough batches to keep every core busy.
  batch_size = (site.pages.size / 64).clamp(min_batch_size, max_batch_size)
  starts = List.filled_by(site.pages.size.ceil_div(batch_size), batch => batch * batch_size)
  var (found, unread) = cores.fold(
    starts,
    :in_order,
    (Findings(site, home), List<Text>()),
    start => survey_pages(top, site, start, min(start + batch_size, site.pages.size)),
    (edit all, take batch) => {
      all.0.add(site, take batch.0)
      all.1.append(take batch.1)
    },
  )

  skipped.append(unread)
  found.finish(site)
  found
}

const min_batch_size = 8
const max_batch_size = 256

fn survey_pages(top: Path, site: Site, start: Size, end: Size) -> (Survey, List<Text>) {
  var surveyor = Surveyor(site), unread = List<Text>()
  for number in start..end {
    page = site.pages[number]
    contents = io.read(path_of(top, site.saved_as(page))) catch e {
      unread.push("{e}")
      continue
    }

    if page.kind is :page or pages.begins_with_tag(contents) {
      surveyor.add_page(site, u32(number), contents)
    }
  }

  (surveyor.finish(), unread)
}
