// Holds many short strings of bytes end to end, and knows each by its number.
part proofs/strings

pub type Strings {
  bytes: List<u8> = [],
  bounds: List<Size> = [0],
  pub readonly items: ProofOnly<List<List<u8>>> = proof_only([]),
}
  claim @bounds.size == @items.size + 1 and @bounds[0] == 0 and @bounds[@items.size] == @bytes.size
  claim every number in 0..@items.size {
    @bounds[number] <= @bounds[number + 1] <= @bytes.size
      and @items[number] == @bytes[@bounds[number]..@bounds[number + 1]]
  }

pub fn Strings.new() -> Strings { Strings {} }

pub fn Strings.of<T>(items: [T], string_of: fn(T) -> List<u8>) -> Strings {
  claim result.items.size == items.size
  claim every number in 0..items.size { result.items[number] == string_of(items[number]) }

  var all = Strings {}
  for item in items { all.push(string_of(item)) }
  all
}

pub fn Strings.byte_count(self) -> Size { @bytes.size }

pub fn Strings.count(self) -> Size {
  claim result == @items.size

  @bounds.size - 1
}

pub inline fn Strings.at(self, number: Size) -> [u8] {
  claim number < @items.size and result == @items[number]

  @bytes[@bounds[number]..@bounds[number + 1]]
}

pub inline fn Strings.push(edit self, string: [u8]) {
  claim @items == old @items + [copy string]

  @bytes.extend(string)
  @bounds.push(@bytes.size)
  @items = proof_only(@items + [copy string])
}

pub inline fn Strings.push_joined(edit self, start: [u8], rest: [u8]) {
  claim @items == old @items + [start + rest]

  @bytes.extend(start)
  @bytes.extend(rest)
  @bounds.push(@bytes.size)
  @items = proof_only(@items + [start + rest])
}

// Starts fetching these strings from memory, which is far quicker than waiting for each in turn.
pub fn Strings.prefetch(self, numbers: [u32]) {
  for number in numbers { @bounds.prefetch(number) }
  for number in numbers { @prefetch_bytes(number) }
}

inline fn Strings.prefetch_bytes(self, number: u32) {
  @bytes.prefetch(@bounds[number])
  @bytes.prefetch(@bounds[number + 1] - 1)
}

pub fn Strings.clear(edit self) {
  claim @items.is_empty()

  @bytes.clear()
  @bounds.truncate(1)
  @items = proof_only([])
}

// Strings that all differ, so that each can be looked up.
pub type Table { pub readonly strings: Strings = Strings {}, slots: Slots = Slots {} }
  claim are_distinct(@strings.items)
  claim @slots.holds(@strings.items) and 2 * @strings.items.size <= @slots.entries.size

pub spec fn are_distinct(items: [List<u8>]) -> Bool {
  every later in 0..items.size {
    every earlier in 0..later { items[earlier] != items[later] }
  }
}

// Whether `found` is the string's number, or is none because the table doesn't have it.
pub spec fn Table.is_answer(self, string: [u8], found: u32?) -> Bool {
  if found is some(number) {
    number < @strings.items.size and @strings.items[number] == string
  } else {
    every item in @strings.items { item != string }
  }
}

pub fn Table.new() -> Table { Table {} }

pub fn Table.count(self) -> Size { @strings.count() }

pub inline fn Table.at(self, number: Size) -> [u8] { @strings.at(number) }

pub fn Table.find(self, string: [u8]) -> u32? {
  claim @is_answer(string, result)

  @slots.number_in(@slot_for(string, hash(string)))
}

// Looks up each of the strings. That's quicker than one at a time, since what they need is fetched
// from memory together. `prefetch` is first given each number that's likely to be returned.
pub fn Table.find_each(self, wanted: Strings, prefetch: fn(u32)) -> List<u32?> {
  claim result.size == wanted.items.size
  claim every index in 0..result.size { @is_answer(wanted.items[index], result[index]) }

  hashes = @prefetch_slots(wanted)
  var found = hashes.map(hashed => {
    likely = try @likely_number(hashed)
    @strings.bounds.prefetch(likely)
    prefetch(likely)
    some(likely)
  })

  for likely in found {
    if likely is some(number) { @strings.prefetch_bytes(number) }
  }

  for index in 0..found.size {
    invariant every other in 0..found.size {
      if other < index or found[other] is none { @is_answer(wanted.items[other], found[other]) }
    }

    if found[index] is some(likely) and @at(likely) != wanted.at(index) {
      found[index] = @find(wanted.at(index))
    }
  }

  found
}

inline fn Table.likely_number(self, hashed: u64) -> u32? {
  claim if result is none {
    every item in @strings.items { hash_of(item) != hashed }
  }

  @slots.number_in(@slots.likely(@slots.first(hashed), hashed, proof_only(@strings.items)))
}

// Returns the string's number, which is the next one if it's new.
pub fn Table.add(edit self, string: [u8]) -> u32 {
  claim @is_answer(string, result)
  claim @strings.items == old @strings.items
    or @strings.items == old @strings.items + [copy string] and result == old @strings.items.size

  @make_room(1)
  @add_hashed(string, hash(string))
}

// Whether the numbers from `first` to `end` are all given out, and in that order.
pub spec fn are_in_turn(numbers: [u32], first: Int, end: Int) -> Bool {
  (every new in first..end {
    any number in numbers { number == new }
  })
    and every index, number in numbers {
      number <= first or any earlier in 0..index { numbers[earlier] + 1 == number }
    }
}

// Adds each of the strings. That's quicker than one at a time, since their slots are fetched
// together.
pub fn Table.add_each(edit self, added: Strings) -> List<u32> {
  claim result.size == added.items.size
  claim every index in 0..result.size { @is_answer(added.items[index], result[index]) }
  claim (old @strings.items).is_prefix_of(@strings.items)
  claim are_in_turn(result, old @strings.items.size, @strings.items.size)

  @make_room(added.count())
  hashes = @prefetch_slots(added)
  var numbers = List.filled(hashes.size, u32(0))
  for index, hashed in hashes {
    invariant 2 * (@strings.items.size + hashes.size - index) <= @slots.entries.size
    invariant are_in_turn(numbers[..index], old @strings.items.size, @strings.items.size)

    numbers[index] = @add_hashed(added.at(index), hashed)
  }

  numbers
}

// Returns the strings' hashes.
fn Table.prefetch_slots(self, wanted: Strings) -> List<u64> {
  claim result.size == wanted.items.size
  claim every index in 0..result.size { result[index] == hash_of(wanted.items[index]) }

  List.filled_by(wanted.count(), index => {
    hashed = hash(wanted.at(index))
    @slots.entries.prefetch(@slots.first(hashed))
    hashed
  })
}

inline fn Table.add_hashed(edit self, string: [u8], hashed: u64) -> u32 {
  proved require hashed == hash_of(string) and 2 * (@strings.items.size + 1) <= @slots.entries.size
  claim @is_answer(string, result) and @slots.entries.size == old @slots.entries.size
  claim @strings.items == old @strings.items
    or @strings.items == old @strings.items + [copy string] and result == old @strings.items.size

  slot = @slot_for(string, hashed)
  if @slots.number_in(slot) is some(known) { return known }
  number = u32(@count())
  @slots.fill(slot, number, hashed, proof_only(@strings.items), proof_only(copy string))
  @strings.push(string)
  number
}

pub fn Table.reserve(edit self, string_count: Size, byte_count: Size) {
  claim @strings.items == old @strings.items

  @strings.bounds.reserve_exact(string_count)
  @strings.bytes.reserve_exact(byte_count)
}

// Makes sure of slots for this many more strings.
pub inline fn Table.make_room(edit self, more: Size) {
  claim @strings.items == old @strings.items
  claim 2 * (@strings.items.size + more) <= @slots.entries.size

  needed = 2 * (@count() + more)
  if needed > @slots.entries.size { @slots = slots_for(@strings, needed.bit_width()) }
}

fn slots_for(strings: Strings, bits: Int) -> Slots {
  require 0 <= bits <= 32
  proved require 2 * strings.items.size <= 1 << bits
  claim result.holds(strings.items) and result.entries.size == 1 << bits

  var slots = Slots { entries: List.filled(1 << bits, u32(0)) }
  for number in 0..strings.count() {
    // A search finds each of the strings that have been placed.
    invariant slots.holds(strings.items[..number])

    hashed = hash(strings.at(number))
    var slot = slots.first(hashed)
    while slots.entries[slot] != 0 { slot = slots.next(slot) }

    slots.fill(
      slot,
      u32(number),
      hashed,
      proof_only(strings.items[..number]),
      proof_only(strings.items[number]),
    )
  }

  slots
}

// Returns the slot that has the string, or else the empty one where it belongs.
inline fn Table.slot_for(self, string: [u8], hashed: u64) -> u32 {
  proved require hashed == hash_of(string)
  claim @slots.has_probed(hashed, result)
  claim @is_answer(string, @slots.number_at(result))
  claim (@slots.number_at(result) is none) == (@slots.entries[result] == 0)

  var slot = @slots.likely(@slots.first(hashed), hashed, proof_only(@strings.items))
  while @slots.number_in(slot) is some(number) and @at(number) != string {
    invariant every other in 0..@strings.items.size {
      if @strings.items[other] == string { @slots.is_ahead(other, hashed, slot) }
    }

    slot = @slots.likely(@slots.next(slot), hashed, proof_only(@strings.items))
  }

  slot
}

// An entry is 0 if it's empty. Otherwise its low bits, which are enough to count the slots, are one
// more than a string's number, and the rest come from that string's hash.
type Slots {
  entries: List<u32> = [0, 0, 0, 0],
  places: ProofOnly<List<u32>> = proof_only([]),  // each string's slot
}

// Returns the next slot that's empty or has this hash's tag.
inline fn Slots.likely(self, from: u32, hashed: u64, items: ProofOnly<List<List<u8>>>) -> u32 {
  proved require @holds(items) and @has_probed(hashed, from)
  claim @has_probed(hashed, result)
  claim every number in 0..items.size {
    if hash_of(items[number]) == hashed and @is_ahead(number, hashed, from) {
      @is_ahead(number, hashed, result)
    }
  }

  var slot = from
  while (@entries[slot] != 0) & (@entries[slot] & ~@mask() != @tag(hashed)) { slot = @next(slot) }

  slot
}

inline fn Slots.fill(
  edit self,
  slot: u32,
  number: u32,
  hashed: u64,
  items: ProofOnly<List<List<u8>>>,
  added: ProofOnly<List<u8>>,
) {
  proved require @holds(items) and @has_probed(hashed, slot) and @entries[slot] == 0
  proved require number == items.size and number + 1 < @entries.size and hashed == hash_of(added)
  claim @holds(items + [added]) and @entries.size == old @entries.size

  proof parts_come_back(@low_bits(), u32(hashed >> 32), number + 1)
  @entries[slot] = @tag(hashed) | (number + 1)
  @places = proof_only(@places + [slot])
}

inline fn Slots.mask(self) -> u32 { u32(@entries.size - 1) }

inline fn Slots.first(self, hashed: u64) -> u32 { u32.wrap(hashed) & @mask() }

inline fn Slots.next(self, slot: u32) -> u32 {
  claim if is_slot_count(@entries.size) and slot < @entries.size {
    result == if slot + 1 == @entries.size { 0 } else { slot + 1 }
  }

  (slot +% 1) & @mask()
}

inline fn Slots.tag(self, hashed: u64) -> u32 { u32(hashed >> 32) & ~@mask() }

inline fn Slots.number_in(self, slot: u32) -> u32? { u32.of(Int(@entries[slot] & @mask()) - 1) }

fn hash(string: [u8]) -> u64 {
  claim never panics
  claim terminates

  var state = u64(string.size), at = 0
  if string.size < 8 { return mix(string.load_le64_padded(), state) }
  while at + 16 < string.size {
    state = mix(string.load_le64(at), string.load_le64(at + 8) ^ state)
    at += 16
  }

  mix(string.load_le64(max(string.size - 16, 0)), string.load_le64(string.size - 8) ^ state)
}

pub inline fn mix(first: u64, second: u64) -> u64 {
  (left, right) = (first ^ 0x9e37_79b9_7f4a_7c15, second ^ 0xd1b5_4a32_d192_ed03)
  (left *% right) ^ left.mul_high(right)
}
