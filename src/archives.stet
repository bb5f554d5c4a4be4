// Works out which pages and table lines are in the folders that --archive names.
import system
import ./addresses
import ./names
import ./site { Site }

// It keeps nothing of how the folders were spelled, ordered or repeated.
pub type Archives { files: Set<u32>, lines: Set<Int> }

pub data BadFolder { written: Text, problem: Problem }

pub table Problem | message: LogLine {
  relative        | "the folder has to begin with /"
  not_a_folder    | "a folder has no query or #section (write %3F or %23 for one in a name)"
  empty           | "the folder holds no file and no redirected address"
}

pub fn Archives.new(site: Site, written_folders: [Text]) -> Archives {
  occupied = site.occupied_folders()
  var folders = Set<names.Key>()
  for written in written_folders {
    folder = folder_key(written, site.hosts) catch problem { fail BadFolder { written, problem } }
    if not occupied.has(folder) and not site.redirects_folder(folder) {
      fail BadFolder { written, problem: :empty }
    }

    folders.add(folder)
  }

  var lines = Set<Int>()
  for rule in site.rules {
    if is_under(rule.source.key(), folders) { lines.add(rule.line) }
  }

  Archives { files: site.files_where(key => is_under(key, folders)), lines }
}

// Returns it with its final slash.
fn folder_key(written: Str, hosts: [Text]) -> names.Key {
  if not written.starts_with("/") { fail Problem.relative }
  target = addresses.resolve(system.raw_name_bytes(written), :inside(addresses.root()), hosts)
  :inside(address) = target else fail Problem.empty
  if not address.query.is_empty() or address.section is not none { fail Problem.not_a_folder }
  key = names.key(address.path)
  if key.ends_with("/") { key } else { concat([key, "/"]) }
}

// This takes a lookup for each folder in the key, however many archives there are.
fn is_under(key: [u8], folders: Set<names.Key>) -> Bool {
  claim result == any folder in folders { folder.last() == '/' and key.starts_with(folder) }

  for at, byte in key {
    if byte == '/' and folders.has(key[..at + 1]) { return true }
  }

  false
}

pub fn Archives.has_file(self, file: u32) -> Bool { @files.has(file) }

// Whether the old address on this line of the table is archived.
pub fn Archives.has_line(self, line: Int) -> Bool { @lines.has(line) }
