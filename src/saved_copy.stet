// Lists and reads the saved copy of the site.
import cores
import file_details
import io
import ./names
import ./pages
import ./site { Site }
import ./surveys { Survey }

// Returns the paths of the copy's files, sorted. Adds a message to `skipped` for each part that it
// can't look at.
pub fn list_files(folder: Path, edit skipped: List<Text>) -> List<Text> {
  var files = List<Text>(), level = io.list_names(folder)
  while not level.is_empty() {
    entries = cores.map(level, name => look_up(folder, name) catch e { Entry.failed("{e}") })
    var below = List<Text>()
    for index, entry in entries {
      match entry {
        :file => files.push(level[index])
        :folder(contents) => for name in contents { below.push("{level[index]}/{name}") }
        :not_served => {}
        :failed(message) => skipped.push(message)
      }
    }

    level = below
  }

  files.sort()
  files
}

type Entry = file | folder(List<Text>) | not_served | failed(Text)

// io.walk isn't used, since it gives up on a whole folder if it can't look up one of its entries.
fn look_up(folder: Path, name: Str) -> Entry {
  path = path_of(folder, name)
  kind = io.stat(path)?.kind
  if kind == :file { return :file }
  if kind != :folder { return :not_served }
  if file_details.metadata(path, follow: false)?.kind == :link {
    return :failed("\"{name}\": a symbolic link to a folder isn't followed")
  }

  :folder(io.list_names(path))
}

fn path_of(folder: Path, name: Str) -> Path {
  folder.inside(name) else panic("a listed name is inside its folder")
}

type Reading = page(Survey) | not_a_page | failed(Text)

// Surveys the pages on all cores. Adds a message to `skipped` for each one that can't be read.
pub fn survey_pages(folder: Path, site: Site, edit skipped: List<Text>) -> List<Survey> {
  var saved = List<(Size, Text)>()
  for number, file in site.files {
    for name in file.saved_as {
      if kind_of(name) is not :other { saved.push((number, name)) }
    }
  }

  readings = cores.map(saved, ((file, name)) => read_page(folder, site, file, name))
  var found = List<Survey>()
  for reading in take readings {
    match take reading {
      :page(survey) => found.push(survey)
      :not_a_page => {}
      :failed(message) => skipped.push(message)
    }
  }

  found
}

fn read_page(folder: Path, site: Site, file: Size, name: Str) -> Reading {
  contents = io.read(path_of(folder, name)) catch e { return :failed("{e}") }
  if kind_of(name) is :unknown and not pages.begins_with_tag(contents) { return :not_a_page }
  :page(surveys.survey(site, file, name, contents))
}

fn kind_of(saved_name: Str) -> pages.Kind {
  pages.kind_of(names.unescape(saved_name.cut_last('/').1 else saved_name))
}
