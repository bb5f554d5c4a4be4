// A site's pages repeat each other's menus, byte for byte. So a few pages are kept as *templates*,
// with what became of their links, and the same text in a later page isn't scanned or resolved
// again.
//
// That's sound wherever both pages are between tags, since the same text then has the same marks. A
// fingerprint only suggests where to compare them.
import ./markup { as_found }
import ./search
import ./strings
import ./tags { Mark }

part proofs/templates

// What became of a mark. A `settled` link leads to a file, or else out of the site, and would from
// any other page too, though if it's relative, only from one in the same folder.
pub type Outcome = settled(file: u32?, is_relative: Bool) | unsettled

// A page's marks, apart from those that a template has settled, whose outcomes are added up.
pub data Scan {
  marks: List<Mark> = [],
  leads_to: List<u32> = [],
  outside_count: Int = 0,
  all: ProofOnly<List<(Mark, Outcome)>> = proof_only([]),  // including the settled ones
}

// Whether it has each mark that a plain scan of the text finds, once, and no other.
pub spec fn Scan.is_of(self, text: [u8]) -> Bool {
  @adds_up() and marks_in(@all) == markup.scan(text)
}

pub spec fn Scan.adds_up(self) -> Bool {
  @marks == @all.flat_map(((mark, outcome)) => if outcome is :unsettled { [mark] } else { [] })
    and @leads_to == @all.flat_map(((_, outcome)) => if outcome is :settled(some(file), _) {
      [file]
    } else {
      []
    })
    and @outside_count == @all.count(((_, outcome)) => outcome is :settled(none, _))
}

pub spec fn marks_in(all: [(Mark, Outcome)]) -> [markup.Found] { as_found(all.map(pair => pair.0)) }

pub spec fn unsettled(marks: [Mark]) -> [(Mark, Outcome)] {
  marks.map(mark => (mark, Outcome.unsettled))
}

// Returns a scan in which nothing is settled.
pub fn Scan.of(take marks: List<Mark>) -> Scan {
  claim result.adds_up() and marks_in(result.all) == as_found(old marks)

  Scan { all: proof_only(unsettled(marks)), marks }
}

// `folder` is where its relative links start from, and `tag_ends` has a position for each mark.
type Template {
  text: List<u8>,
  folder: List<u8>?,
  marks: List<Mark>,
  tag_ends: List<Size>,
  outcomes: List<Outcome>,
}
  claim are_tag_ends(@text, @marks, @tag_ends)

// Whether a mark with the same kind and text had this outcome here, in a folder where it holds.
spec fn Template.has_settled(
  self,
  text: [u8],
  folder: [u8]?,
  mark: Mark,
  outcome: Outcome,
) -> Bool {
  (outcome is :settled(_, false) or folder is some(key) and @folder is some(own) and own == key)
    and any number, own_mark in @marks {
      own_mark.kind == mark.kind
        and @text.slice(own_mark.start, own_mark.end) is some(written)
        and text.slice(mark.start, mark.end) == written
        and @outcomes.get(number) == outcome
    }
}

// The last mark of a template's tag.
data Place { template: u8, mark: Size }

const max_templates = 8
const slot_count = 1024

pub type Templates {
  kept: List<Template> = [],
  fingerprints: List<u32> = List.filled(slot_count, 0),
  places: List<Place?> = List.filled(slot_count, none),  // where each fingerprint was taken
}
  claim every slot in @places {
    if slot is some(place) {
      @kept.get(place.template) is some(template) and ends_a_tag(template.tag_ends, place.mark)
    }
  }

pub fn Templates.new() -> Templates { Templates {} }

// Whether a page is so unlike the templates that it should be one.
pub fn Templates.would_keep(self, scan: Scan) -> Bool {
  @kept.size < max_templates and scan.leads_to.size + scan.outside_count < scan.marks.size
}

// `settle` is given the page and all of its marks, and returns the outcome of each.
pub fn Templates.keep(
  edit self,
  text: [u8],
  folder: [u8]?,
  settle: fn([u8], [Mark]) -> List<Outcome>,
) {
  var marks = List<Mark>(), tag_ends = List<Size>(), at: Size = 0
  while at < text.size {
    invariant markup.passes(text, 0, at, as_found(marks)) and are_tag_ends(text, marks, tag_ends)
    invariant every end in tag_ends { end <= at }

    spec (from, earlier, earlier_ends) = (at, marks, tag_ends)
    at = tags.scan_next(text, at, edit marks)
    tag_ends.grow_to(marks.size, at)
    proof one_more_tag(text, from, at, earlier, marks, earlier_ends, tag_ends)
    fingerprint = fingerprint_at(text, at) else continue
    @fingerprints[fingerprint % slot_count] = fingerprint
    @places[fingerprint % slot_count] = Place { template: u8(@kept.size), mark: marks.size - 1 }
  }

  outcomes = settle(text, marks)
  @kept.push(Template { text, folder, marks, tag_ends, outcomes })
}

// A relative link is only settled if the page and the template have the same known `folder`.
pub fn Templates.scan(self, text: [u8], folder: [u8]?, edit scan: Scan) {
  claim scan.is_of(text)
  claim @have_settled(text, folder, scan.all)

  scan.all = proof_only([])
  scan.marks.clear()
  scan.leads_to.clear()
  scan.outside_count = 0
  var at: Size = 0
  while at < text.size {
    // Whether it has read or replayed, it's between tags, with all of the marks so far.
    invariant scan.adds_up() and markup.passes(text, 0, at, marks_in(scan.all))

    at = scan.read_next(text, at)
    fingerprint = fingerprint_at(text, at) else continue
    slot = fingerprint % slot_count
    if @fingerprints[slot] == fingerprint and @places[slot] is some(place) {
      spec (from, earlier) = (at, scan.all)
      at = @kept[place.template].replay(place.mark, text, at, folder, edit scan)
      proof the_scan_goes_on(text, from, at, earlier, scan.all)
    }
  }
}

spec fn Templates.have_settled(self, text: [u8], folder: [u8]?, all: [(Mark, Outcome)]) -> Bool {
  every (mark, outcome) in all {
    outcome is :unsettled
      or any template in @kept { template.has_settled(text, folder, mark, outcome) }
  }
}

inline fn Scan.read_next(edit self, text: [u8], from: Size) -> Size {
  proved require @adds_up() and markup.passes(text, 0, from, marks_in(@all))
  claim @adds_up() and markup.passes(text, 0, result, marks_in(@all))
  claim (old @all).is_prefix_of(@all)
  claim every index in old @all.size..@all.size { @all[index].1 is :unsettled }

  at = tags.scan_next(text, from, edit @marks)
  spec added = @marks[old @marks.size..]
  @all = proof_only(@all + unsettled(added))
  proof none_is_settled(added)
  proof the_scan_goes_on(text, from, at, old @all, @all)
  at
}

// Mixes a few bytes from each side of a tag's end.
inline fn fingerprint_at(text: [u8], at: Size) -> u32? {
  around = try text.slice(at - 24, at + 8)
  u32.wrap(
    strings.mix(
      around.load_le64(0) +% around.load_le64(8),
      around.load_le64(16) +% around.load_le64(24),
    )
  )
}

// Adds the marks after `last_shared` for as long as the text from `at` repeats the template's, and
// returns where to scan on from.
fn Template.replay(
  self,
  last_shared: Size,
  text: [u8],
  at: Size,
  folder: [u8]?,
  edit scan: Scan,
) -> Size {
  proved require ends_a_tag(@tag_ends, last_shared) and at <= text.size and scan.adds_up()
  claim scan.adds_up() and (old scan.all).is_prefix_of(scan.all)
  claim markup.passes(text, at, result, marks_in(scan.all[old scan.all.size..]))
  claim every index in old scan.all.size..scan.all.size {
    (mark, outcome) = scan.all[index]
    outcome is :unsettled or @has_settled(text, folder, mark, outcome)
  }

  from = @tag_ends[last_shared]
  shift = at - from
  limit = from + search.shared_size(@text[from..], text[at..]) - tags.lookahead
  is_same_folder = folder is some(key) and @folder is some(own) and own == key
  var number = last_shared + 1
  while number < @marks.size and @tag_ends[number] <= limit {
    invariant last_shared < number <= @marks.size
      and (number == last_shared + 1 or @tag_ends[number - 1] <= limit)
    invariant marks_in(scan.all[old scan.all.size..])
      == as_found(@marks[last_shared + 1..number]).map(found => found.moved(shift))

    proof a_mark_lies_between(@text, @marks, @tag_ends, last_shared, number)
    spec own_mark = @marks[number]
    spec copied = Mark {
      kind: own_mark.kind,
      start: own_mark.start + shift,
      end: own_mark.end + shift,
    }

    if @outcomes[number] is :settled(end, is_relative) and (is_same_folder or not is_relative) {
      if end is some(file) { scan.leads_to.push(file) } else { scan.outside_count += 1 }
      scan.all = proof_only(scan.all + [(copied, @outcomes[number])])
    } else {
      mark = @marks[number]
      scan.marks.push(Mark { kind: mark.kind, start: mark.start + shift, end: mark.end + shift })
      scan.all = proof_only(scan.all + [(copied, Outcome.unsettled)])
    }

    number += 1
  }

  proof tags_have_their_marks(@text, @marks, @tag_ends, last_shared, number - 1)
  prove if number > last_shared + 1 {
    markup.passes(text, at, @tag_ends[number - 1] + shift, marks_in(scan.all[old scan.all.size..]))
  } by {
    markup.a_stretch_repeats(
      @text,
      text,
      shift,
      from,
      limit + tags.lookahead,
      from,
      @tag_ends[number - 1],
    )
  }

  @tag_ends[number - 1] + shift
}
