// Keeps the names of every page's sections. Most pages use the same few, so each name is kept once,
// and is known by its number.
import ./names
import ./strings { Table }

// `needs` is the key that a page must have for a link with this name after its # to work.
data Name { key: u32, needs: u32? }

// A longer list of one page's sections is also kept in a set, so that it needn't be searched.
const max_searched = 32

pub type Sections {
  spellings: Table = Table(),  // of the names, and of their keys
  known: List<Name?> = [],
  defined: List<u32> = [],  // the names on each file, which start at its place in `starts`
  starts: List<Size> = [],
  on_long_pages: Set<(u32, u32)> = Set(),
}

pub fn Sections.new() -> Sections { Sections {} }

// Returns the number of a name that has no escapes left.
pub fn Sections.number(edit self, name: [u8]) -> u32 {
  number = @spellings.add(name)
  @known.grow_to(number + 1, none)
  if @known[number] is not none { return number }

  // Every page has "#" and "#top". What follows ":~:" is text for the browser to highlight.
  wanted = name.cut_bytes(":~:").0
  is_everywhere = wanted.is_empty() or wanted.equals_no_case_ascii("top")
  needs = if is_everywhere { none } else { some(@spellings.add(names.key(wanted))) }
  @known[number] = Name { key: @spellings.add(names.key(name)), needs }
  number
}

pub fn Sections.spelling(self, number: u32) -> [u8] { @spellings.at(number) }

pub fn Sections.key(self, name: u32) -> u32 { @name(name).key }

fn Sections.name(self, number: u32) -> Name { @known[number] else panic("it came from `number`") }

// The files have to come in order, but one may come several times.
pub fn Sections.define(edit self, file: u32, on_page: [u32]) {
  require file + 1 >= @starts.size

  @starts.grow_to(file + 1, @defined.size)
  @defined.extend(on_page)
  if @on(file).size <= max_searched { return }
  @on_long_pages.extend(@on(file).map(name => (file, @key(name))))
}

// Returns the names of a file's sections, in the order that they appear.
pub fn Sections.on(self, file: u32) -> [u32] {
  @defined[(@starts.get(file) else @defined.size)..(@starts.get(file + 1) else @defined.size)]
}

// Whether a link to this page works, if it has this name after its #.
pub fn Sections.has(self, file: u32, name: u32) -> Bool {
  needed = @name(name).needs else return true
  on_page = @on(file)
  if on_page.size > max_searched { return @on_long_pages.has((file, needed)) }
  on_page.any(other => @key(other) == needed)
}
