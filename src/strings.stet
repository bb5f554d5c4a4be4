// Holds many short strings of bytes end to end, and knows each by its number.

pub type Strings { bytes: List<u8> = [], bounds: List<Size> = [0] }

pub fn Strings.new() -> Strings { Strings {} }

pub fn Strings.of<T>(items: [T], string_of: fn(T) -> List<u8>) -> Strings {
  var all = Strings {}
  for item in items { all.push(string_of(item)) }
  all
}

pub fn Strings.byte_count(self) -> Size { @bytes.size }

pub fn Strings.count(self) -> Size { @bounds.size - 1 }

pub inline fn Strings.at(self, number: Size) -> [u8] {
  @bytes[@bounds[number]..@bounds[number + 1]]
}

pub inline fn Strings.push(edit self, string: [u8]) {
  @bytes.extend(string)
  @bounds.push(@bytes.size)
}

pub inline fn Strings.push_joined(edit self, start: [u8], rest: [u8]) {
  @bytes.extend(start)
  @push(rest)
}

// Starts fetching these strings from memory, which is far quicker than waiting for each in turn.
pub fn Strings.prefetch(self, numbers: [u32]) {
  for number in numbers { @bounds.prefetch(number) }
  for number in numbers { @prefetch_bytes(number) }
}

inline fn Strings.prefetch_bytes(self, number: u32) {
  @bytes.prefetch(@bounds[number])
  @bytes.prefetch(@bounds[number + 1] - 1)
}

pub fn Strings.lower_ascii(edit self) {
  for edit byte in @bytes { byte = byte.lower_ascii() }
}

pub fn Strings.clear(edit self) {
  @bytes.clear()
  @bounds.truncate(1)
}

// Strings that all differ, so that each can be looked up.
//
// A slot is 0 if it's empty. Otherwise its low bits, which are enough to count the slots, are one
// more than a string's number, and the rest come from that string's hash.
pub type Table { pub readonly strings: Strings = Strings {}, slots: List<u32> = [0, 0, 0, 0] }

pub fn Table.new() -> Table { Table {} }

pub fn Table.count(self) -> Size { @strings.count() }

pub inline fn Table.at(self, number: Size) -> [u8] { @strings.at(number) }

pub fn Table.find(self, string: [u8]) -> u32? { @number_in(@slot_for(string, hash(string))) }

// Looks up each of the strings. That's quicker than one at a time, since what they need is fetched
// from memory together. `prefetch` is first given each number that's likely to be returned.
pub fn Table.find_each(self, wanted: Strings, prefetch: fn(u32)) -> List<u32?> {
  hashes = @prefetch_slots(wanted)
  var found = hashes.map(hashed => {
    likely = try @number_in(@likely_slot(@first_slot(hashed), hashed))
    @strings.bounds.prefetch(likely)
    prefetch(likely)
    some(likely)
  })

  for likely in found {
    if likely is some(number) { @strings.prefetch_bytes(number) }
  }

  for index in 0..found.size {
    if found[index] is some(likely) and @at(likely) != wanted.at(index) {
      found[index] = @find(wanted.at(index))
    }
  }

  found
}

// Returns the string's number, which is the next one if it's new.
pub fn Table.add(edit self, string: [u8]) -> u32 {
  @make_room(1)
  @add_hashed(string, hash(string))
}

// Adds each of the strings. That's quicker than one at a time, since their slots are fetched
// together.
pub fn Table.add_each(edit self, added: Strings) -> List<u32> {
  @make_room(added.count())
  hashes = @prefetch_slots(added)
  List.filled_by(hashes.size, index => @add_hashed(added.at(index), hashes[index]))
}

// Returns the strings' hashes.
fn Table.prefetch_slots(self, wanted: Strings) -> List<u64> {
  List.filled_by(wanted.count(), index => {
    hashed = hash(wanted.at(index))
    @slots.prefetch(@first_slot(hashed))
    hashed
  })
}

inline fn Table.add_hashed(edit self, string: [u8], hashed: u64) -> u32 {
  slot = @slot_for(string, hashed)
  if @number_in(slot) is some(known) { return known }
  number = u32(@count())
  @slots[slot] = @tag(hashed) | (number + 1)
  @strings.push(string)
  number
}

pub fn Table.reserve(edit self, string_count: Size, byte_count: Size) {
  @strings.bounds.reserve_exact(string_count)
  @strings.bytes.reserve_exact(byte_count)
}

// Makes sure of slots for this many more strings.
pub inline fn Table.make_room(edit self, more: Size) {
  if 2 * (@count() + more) > @slots.size { @rehash(1 << (2 * (@count() + more)).bit_width()) }
}

fn Table.rehash(edit self, slot_count: Size) {
  @slots = List.filled(slot_count, u32(0))
  for number in 0..@count() {
    hashed = hash(@at(number))
    var slot = @first_slot(hashed)
    while @slots[slot] != 0 { slot = @next_slot(slot) }
    @slots[slot] = @tag(hashed) | u32(number + 1)
  }
}

// Returns the slot that has the string, or else the empty one where it belongs.
inline fn Table.slot_for(self, string: [u8], hashed: u64) -> u32 {
  var slot = @likely_slot(@first_slot(hashed), hashed)
  while @number_in(slot) is some(number) and @at(number) != string {
    slot = @likely_slot(@next_slot(slot), hashed)
  }

  slot
}

// Returns the next slot that's empty or has this hash's tag.
inline fn Table.likely_slot(self, from: u32, hashed: u64) -> u32 {
  var slot = from
  while (@slots[slot] != 0) & (@slots[slot] & ~@mask() != @tag(hashed)) { slot = @next_slot(slot) }
  slot
}

inline fn Table.mask(self) -> u32 { u32(@slots.size - 1) }

inline fn Table.first_slot(self, hashed: u64) -> u32 { u32.wrap(hashed) & @mask() }

inline fn Table.next_slot(self, slot: u32) -> u32 { (slot +% 1) & @mask() }

inline fn Table.tag(self, hashed: u64) -> u32 { u32(hashed >> 32) & ~@mask() }

inline fn Table.number_in(self, slot: u32) -> u32? { u32.of(Int(@slots[slot] & @mask()) - 1) }

fn hash(string: [u8]) -> u64 {
  var state = u64(string.size), at = 0
  if string.size < 8 { return mix(string.load_le64_padded(), state) }
  while at + 16 < string.size {
    state = mix(string.load_le64(at), string.load_le64(at + 8) ^ state)
    at += 16
  }

  mix(string.load_le64(max(string.size - 16, 0)), string.load_le64(string.size - 8) ^ state)
}

pub inline fn mix(first: u64, second: u64) -> u64 {
  (left, right) = (first ^ 0x9e37_79b9_7f4a_7c15, second ^ 0xd1b5_4a32_d192_ed03)
  (left *% right) ^ left.mul_high(right)
}
