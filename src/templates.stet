// A site's pages repeat each other's menus, byte for byte. So a few pages are kept as *templates*,
// with what became of their links, and the same text in a later page isn't scanned or resolved
// again.
//
// That's sound wherever both pages are between tags, since the same text then has the same marks. A
// fingerprint only suggests where to compare them.
import ./search
import ./strings
import ./tags { Mark }

// What became of a mark. A `settled` link leads to a file, or else out of the site, and would from
// any other page too, though if it's relative, only from one in the same folder.
pub type Outcome = settled(file: u32?, is_relative: Bool) | unsettled

// A page's marks, apart from those that a template has settled, whose outcomes are added up.
pub data Scan { marks: List<Mark> = [], leads_to: List<u32> = [], outside_count: Int = 0 }

// `folder` is where its relative links start from, and `tag_ends` has a position for each mark.
type Template {
  text: List<u8>,
  folder: List<u8>?,
  marks: List<Mark>,
  tag_ends: List<Size>,
  outcomes: List<Outcome>,
}

// The last mark of a template's tag.
data Place { template: u8, mark: Size }

const max_templates = 8
const slot_count = 1024

pub type Templates {
  kept: List<Template> = [],
  fingerprints: List<u32> = List.filled(slot_count, 0),
  places: List<Place?> = List.filled(slot_count, none),  // where each fingerprint was taken
}

pub fn Templates.new() -> Templates { Templates {} }

// Whether a page is so unlike the templates that it should be one.
pub fn Templates.would_keep(self, scan: Scan) -> Bool {
  @kept.size < max_templates and scan.leads_to.size + scan.outside_count < scan.marks.size
}

// `settle` is given all of the page's marks, and returns the outcome of each.
pub fn Templates.keep(edit self, text: [u8], folder: [u8]?, settle: fn([Mark]) -> List<Outcome>) {
  var marks = List<Mark>(), tag_ends = List<Size>(), at: Size = 0
  while at < text.size {
    at = tags.scan_next(text, at, edit marks)
    tag_ends.grow_to(marks.size, at)
    fingerprint = fingerprint_at(text, at) else continue
    @fingerprints[fingerprint % slot_count] = fingerprint
    @places[fingerprint % slot_count] = Place { template: u8(@kept.size), mark: marks.size - 1 }
  }

  outcomes = settle(marks)
  @kept.push(Template { text, folder, marks, tag_ends, outcomes })
}

// A relative link is only settled if the page and the template have the same known `folder`.
pub fn Templates.scan(self, text: [u8], folder: [u8]?, edit scan: Scan) {
  scan.marks.clear()
  scan.leads_to.clear()
  scan.outside_count = 0
  var at: Size = 0
  while at < text.size {
    at = tags.scan_next(text, at, edit scan.marks)
    fingerprint = fingerprint_at(text, at) else continue
    slot = fingerprint % slot_count
    if @fingerprints[slot] == fingerprint and @places[slot] is some(place) {
      at = @kept[place.template].replay(place.mark, text, at, folder, edit scan)
    }
  }
}

// Mixes a few bytes from each side of a tag's end.
inline fn fingerprint_at(text: [u8], at: Size) -> u32? {
  around = try text.slice(at - 24, at + 8)
  u32.wrap(
    strings.mix(
      around.load_le64(0) +% around.load_le64(8),
      around.load_le64(16) +% around.load_le64(24),
    )
  )
}

// Adds the marks after `last_shared` for as long as the text from `at` repeats the template's, and
// returns where to scan on from.
fn Template.replay(
  self,
  last_shared: Size,
  text: [u8],
  at: Size,
  folder: [u8]?,
  edit scan: Scan,
) -> Size {
  from = @tag_ends[last_shared]
  shift = at - from
  limit = from + search.shared_size(@text[from..], text[at..]) - tags.lookahead
  is_same_folder = folder is some(key) and @folder is some(own) and own == key
  var number = last_shared + 1
  while number < @marks.size and @tag_ends[number] <= limit {
    if @outcomes[number] is :settled(end, is_relative) and (is_same_folder or not is_relative) {
      if end is some(file) { scan.leads_to.push(file) } else { scan.outside_count += 1 }
    } else {
      mark = @marks[number]
      scan.marks.push(Mark { kind: mark.kind, start: mark.start + shift, end: mark.end + shift })
    }

    number += 1
  }

  @tag_ends[number - 1] + shift
}
