// Says why a search of a table's slots finds each string that's there.
part of strings

spec fn hash_of(string: [u8]) -> u64 {
  if string.size <= 1 << 48 { hash(string) } else { 0 }
}

// It's a power of two.
spec fn is_slot_count(count: Int) -> Bool {
  u32.of(count - 1) is some(mask) and mask & (mask +% 1) == 0
}

spec fn Slots.low_bits(self) -> u32 { u32.of(@entries.size - 1) else 0 }

spec fn Slots.start(self, hashed: u64) -> u32 { u32.wrap(hashed) & @low_bits() }

spec fn Slots.number_at(self, slot: Int) -> u32? {
  u32.of(Int((@entries.get(slot) else 0) & @low_bits()) - 1)
}

// Whether a search from `start` meets `slot` before `end`. It goes round from the last to the
// first.
spec fn is_between(start: Int, slot: Int, end: Int) -> Bool {
  if start <= end { start <= slot < end } else { start <= slot or slot < end }
}

// Whether a search for this hash meets no empty slot before `end`.
spec fn Slots.has_probed(self, hashed: u64, end: Int) -> Bool {
  0 <= end < @entries.size and every slot in 0..@entries.size {
    if is_between(@start(hashed), slot, end) { @entries[slot] != 0 }
  }
}

// Whether a search that has got to `slot` hasn't passed the string with this number.
spec fn Slots.is_ahead(self, number: Int, hashed: u64, slot: Int) -> Bool {
  @places.get(number) is some(place) and (slot == place or is_between(@start(hashed), slot, place))
}

// Each string has a slot that a search gets to, and the other slots are empty.
spec fn Slots.holds(self, items: [List<u8>]) -> Bool {
  is_slot_count(@entries.size)
    and @places.size == items.size
    and (every number in 0..items.size {
      @has_probed(hash_of(items[number]), @places[number])
        and @number_at(@places[number]) is some(stored)
        and stored == number
        and @entries[@places[number]] & ~@low_bits()
          == u32(hash_of(items[number]) >> 32) & ~@low_bits()
    })
    and every slot in 0..@entries.size {
      if @number_at(slot) is some(number) {
        number < items.size and @places[number] == slot
      } else {
        @entries[slot] == 0
      }
    }
}

proof fn parts_come_back(mask: u32, high: u32, low: u32) {
  require mask & (mask +% 1) == 0, low <= mask
  claim ((high & ~mask) | low) & mask == low
  claim ((high & ~mask) | low) & ~mask == high & ~mask
}
