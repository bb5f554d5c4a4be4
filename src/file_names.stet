// Turns the paths of the copy's files into keys, a run of them at a time.
import system
import ./addresses { Address }
import ./names
import ./ordinary { Decoder }
import ./pages
import ./strings { Strings }

// A path is only kept if it's `unusual`, since the others are the ordinary spellings of their keys.
pub type Run {
  pub readonly keys: Strings = Strings(),
  pub readonly kinds: List<pages.Kind> = [],
  pub readonly unusual: Map<Size, Text> = Map(),
}

// The decoder reads these as it would in a link, so a path's key wouldn't show them.
const link_signs = ascii_set("%#")

// `folder` is empty or ends in a slash.
pub fn Run.new(folder: [u8], saved_names: [[u8]]) -> Run {
  var run = Run {}, decoder = Decoder(), paths = List<u8>()
  for name in saved_names {
    paths.extend(folder)
    paths.extend(name)
  }

  var at = 0
  for name in saved_names {
    _ = decoder.add(paths[at..], folder.size + name.size)
    at += folder.size + name.size
  }

  decoder.finish()
  has_signs = paths.find_in(link_signs) is not none
  for number, name in saved_names {
    if decoder.encoding(number) == :utf8
        and not (has_signs and concat([folder, name]).find_in(link_signs) is not none) {
      run.keys.push(decoder.key(number))
      run.kinds.push(pages.kind_of(name))
    } else {
      saved_as = system.decode_file_name(concat([folder, name]))
      run.unusual[number] = saved_as
      run.keys.push(address_of(saved_as).key())
      run.kinds.push(kind_of(saved_as))
    }
  }

  run
}

// A tool that saves a site may escape its files' names, and puts a page's query after a ? in them.
pub fn address_of(saved_as: Str) -> Address {
  written = as_written(saved_as)
  Address { path: names.unescape(written.path), query: names.unescape(written.query) }
}

// Returns the addresses that the file has if the % signs in its query are the server's own, and
// perhaps those in its path too.
pub fn literal_addresses(saved_as: Str) -> List<Address> {
  written = as_written(saved_as)
  query = names.unescape_unsavable(written.query)
  [written.path, names.unescape(written.path)].map(path => Address { path, query })
}

fn as_written(saved_as: Str) -> Address {
  raw = system.raw_name_bytes("/{saved_as}")
  name_start = raw.cut_last('/').0.size
  (name, query) = raw[name_start..].cut('?')
  Address { path: raw[..name_start + name.size], query: query else [] }
}

// Returns the address at which the server has the file that was saved under this one. A tool may
// escape the ? before a query too, but one that comes before any dot is part of the name.
pub fn served_at(take saved: Address) -> Address {
  (name, some(query)) = saved.name().cut('?') else return saved
  served = Address { path: concat([saved.folder(), name]), query }
  if name.has('.') and served.key() == saved.key() { served } else { saved }
}

pub fn kind_of(saved_as: Str) -> pages.Kind {
  pages.kind_of(names.unescape(saved_as.cut_last('/').1 else saved_as))
}
