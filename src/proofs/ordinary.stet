// Says what the vector code does to each byte, and why that gives the key that names.stet would.
part of ordinary

// Each stage replaces some runs of three bytes with one.
type Stage = escapes | thai

spec fn Stage.begins_run(self, text: [u8], at: Int) -> Bool {
  if self is :thai {
    names.has_thai_at(text, at)
  } else {
    0 <= at < text.size - 2 and text[at] == '%'
  }
}

spec fn Stage.keeps(self, text: [u8], at: Int) -> Bool {
  0 <= at < text.size and not @begins_run(text, at - 1) and not @begins_run(text, at - 2)
}

spec fn Stage.byte_at(self, text: [u8], at: Int) -> u8 {
  if not @begins_run(text, at) { return text.get(at) else 0 }
  if self is :thai { return names.tis_620_at(text, at) }
  (high, low) = (digit_of(text[at + 1]), digit_of(text[at + 2]))
  if high < 16 and low < 16 { u8(high * 16 + low) } else { '%' }
}

spec fn Stage.output(self, text: [u8], from: Int, to: Int) -> [u8] {
  decreases max(to - from, 0)
  claim result.size <= max(to - from, 0)

  if from >= to { return [] }
  (if @keeps(text, from) { [@byte_at(text, from)] } else { [] }) + @output(text, from + 1, to)
}

spec fn Stage.has_spilled(self, text: [u8], at: Int, spilled: u64) -> Bool {
  spilled <= 3
    and has_bit(spilled, 0) == (@begins_run(text, at - 1) or @begins_run(text, at - 2))
    and has_bit(spilled, 1) == @begins_run(text, at - 1)
}

proof fn outputs_join(stage: Stage, text: [u8], from: Int, middle: Int, to: Int) {
  require from <= middle <= to
  decreases middle - from
  claim stage.output(text, from, to)
    == stage.output(text, from, middle) + stage.output(text, middle, to)

  if from < middle { outputs_join(stage, text, from + 1, middle, to) }
}

proof fn the_next_two_are_dropped(stage: Stage, text: [u8], at: Int, runs: u64, spilled: u64) {
  require at >= 0, stage.has_spilled(text, at, spilled)
  require every k in 0..64 { has_bit(runs, k) == stage.begins_run(text, at + k) }
  claim stage.has_spilled(text, at + 64, (runs >> 62) | (runs >> 63))
  claim every k in 0..64 {
    has_bit((runs <<% 1) | (runs <<% 2) | spilled, k)
      == (stage.begins_run(text, at + k - 1) or stage.begins_run(text, at + k - 2))
  }

  prove every k in 0..64 {
    has_bit((runs <<% 1) | (runs <<% 2) | spilled, k)
      == (has_bit(runs, k - 1) or has_bit(runs, k - 2) or k < 2 and has_bit(spilled, k))
  }
}

proof fn the_path_ends_at_the_first_sign(text: [u8], at: Int, signs: u64, in_text: u64) {
  spec taken = text.find_or_end('#')

  require 0 <= at <= taken
  require every k in 0..64 {
    has_bit(in_text, k) == (at + k < text.size) and has_bit(signs, k) == (text.get(at + k) == '#')
  }

  claim if signs == 0 {
    taken >= min(at + 64, text.size)
  } else {
    taken == at + signs.trailing_zeros()
  }

  claim every k in 0..64 {
    has_bit(in_text & (signs -% 1) & ~signs, k) == (at + k < taken)
  }

  first = signs.trailing_zeros()

  prove every k in 0..64 {
    has_bit(in_text & (signs -% 1) & ~signs, k) == (has_bit(in_text, k) and k < first)
  }
}

spec fn is_block(stage: Stage, text: [u8], at: Int, limit: Int, row: [u8], kept: u64) -> Bool {
  row.size == 64 and 0 <= at <= limit <= at + 64 and every k in 0..64 {
    has_bit(kept, k) == (at + k < limit and stage.keeps(text, at + k))
      and (at + k >= text.size or row[k] == stage.byte_at(text, at + k))
  }
}

proof fn lanes_are_output(
  stage: Stage,
  text: [u8],
  at: Int,
  limit: Int,
  row: [u8],
  kept: u64,
  count: Int,
) {
  require is_block(stage, text, at, limit, row, kept), 0 <= count <= 64
  decreases count
  claim filters.selected(row, kept, count) == stage.output(text, at, min(at + count, limit))

  if count > 0 {
    lanes_are_output(stage, text, at, limit, row, kept, count - 1)
    outputs_join(stage, text, at, at + count - 1, at + count)
  }
}

proof fn a_block_is_output(stage: Stage, text: [u8], at: Int, limit: Int, row: [u8], kept: u64) {
  require is_block(stage, text, at, limit, row, kept)
  claim stage.output(text, 0, limit) == stage.output(text, 0, at) + filters.selected(row, kept, 64)

  lanes_are_output(stage, text, at, limit, row, kept, 64)
  outputs_join(stage, text, 0, at, limit)
}

proof fn the_rest_is_unescaped(text: [u8], at: Int, taken: Int) {
  require taken == text.find_or_end('#'), 0 <= at <= taken
  require not Stage.escapes.begins_run(text, at - 1), not Stage.escapes.begins_run(text, at - 2)
  require not Stage.escapes.output(text, at, taken).has('%')
  decreases taken - at
  claim Stage.escapes.output(text, at, taken) == names.unescaped(text[at..taken])

  if at < taken {
    step = if text[at] == '%' { 3 } else { 1 }
    the_rest_is_unescaped(text, at + step, taken)
  }
}

proof fn the_output_is_unescaped(text: [u8], limit: Int) {
  claim if limit == text.find_or_end('#') {
    is_unescaped(text[..limit], ['/'] + Stage.escapes.output(text, 0, limit))
  }

  if limit == text.find_or_end('#') and not Stage.escapes.output(text, 0, limit).has('%') {
    the_rest_is_unescaped(text, 0, limit)
  }
}

// What the masks have shown of one byte, if they found no unusual one, or none in TIS-620 either.
spec fn is_as_found(path: [u8], at: Int, is_usual: Bool, is_utf8: Bool) -> Bool {
  byte = path.get(at) else return true
  if not is_usual or not Stage.thai.keeps(path, at) { return true }
  if names.is_thai_byte(Stage.thai.byte_at(path, at)) {
    return not is_utf8 or names.has_thai_at(path, at)
  }

  ' ' <= byte <= '~'
    and byte is not '#' | '%' | '&' | ':' | '?' | '\\'
    and not (byte == '/' and path.get(at + 1) is some('/' | '.'))
}

proof fn the_rest_is_recoded(path: [u8], at: Int) {
  require every place in 0..path.size { is_as_found(path, place, true, true) }
  require 0 <= at <= path.size,
    not names.has_thai_at(path, at - 1),
    not names.has_thai_at(path, at - 2)
  decreases path.size - at
  claim names.is_same_text(path[at..], Stage.thai.output(path, at, path.size))

  if at < path.size {
    step = if names.has_thai_at(path, at) { 3 } else { 1 }
    the_rest_is_recoded(path, at + step)
  }
}

proof fn nothing_was_recoded(path: [u8], at: Int) {
  require 0 <= at <= path.size, Stage.thai.output(path, at, path.size).size == path.size - at
  decreases path.size - at
  claim Stage.thai.output(path, at, path.size) == path[at..]
  claim every place in at..path.size {
    Stage.thai.keeps(path, place) and not names.has_thai_at(path, place)
  }

  if at < path.size { nothing_was_recoded(path, at + 1) }
}

proof fn the_output_is_the_key(path: [u8], is_usual: Bool, is_utf8: Bool) {
  spec key = Stage.thai.output(path, 0, path.size)

  require every place in 0..path.size { is_as_found(path, place, is_usual, is_utf8) }

  claim if is_usual { is_ordinary(path) }
  claim if is_usual and (is_utf8 or key.size == path.size) { key == names.key_for(path) }

  if is_usual {
    if is_utf8 {
      the_rest_is_recoded(path, 0)
      names.utf8_has_tis_620_as_its_key(path, key)
    } else if key.size == path.size {
      nothing_was_recoded(path, 0)

      names.tis_620_is_its_own_key(path)
    }
  }
}
