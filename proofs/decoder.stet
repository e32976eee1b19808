part of printable

// Lemmas that tie the decoder's code to the model.

// `run` is the whole groups that were decoded from a block, and they took `used` of the text.
proof fn passes_over_block(
  format: Format,
  layout: Layout,
  seen: Reading,
  text: [u8],
  run: [u8],
  used: Int,
  column: Int,
) {
  spec rules = format.rules()
  spec last = seen.column + run.size - 1

  require format.has_layout(layout), is_between_groups(rules, seen)
  require run.is_prefix_of(layout.unwrapped(text, seen.column))
  require is_data(rules.alphabet, run), run.size * rules.bits % 8 == 0
  require if run.is_empty() {
    used == 0 and column == seen.column
  } else {
    used == run.size + last / layout.length * layout.newline.size
      and column == last % layout.length + 1
  }

  claim 0 <= used <= text.size
    and passes_over(rules, seen, text[..used], decoded(rules.alphabet, rules.bits, run), column)

  if run.size > 0 {
    lines.unwrapped_wraps(layout, text, seen.column, run.size)
    prove layout.unwrapped(text, seen.column)[..run.size - 1] == run[..run.size - 1]
    wrapping.wrapped_size(run[..run.size - 1], seen.column, layout.length, rules.newline)
    passes_over_lines(rules, seen, run, layout.length)
    prove text[..used] == rules.lines(run[..run.size - 1], seen.column) + [run[run.size - 1]]
  }
}

// No stand-in is a line break or a separator, or is read as one.
proof fn unwraps_respelled(format: Format, layout: Layout, text: [u8], column: Int) {
  spec own = respelled(format.letters(), text)

  require format.has_layout(layout), 0 <= column <= layout.length
  decreases text.size

  claim layout.unwrapped(own, column) == respelled(format.letters(), layout.unwrapped(text, column))

  room = layout.length - column
  prove appears_at(own, layout.newline.text(), room)
    == appears_at(text, layout.newline.text(), room)
  if appears_at(text, layout.newline.text(), room) {
    unwraps_respelled(format, layout, text[room + layout.newline.size..], 0)
  }
}

proof fn low_bytes_match(word: u64, byte: u8, count: Int) {
  require count == ((word ^ (u64(byte) * 0x0101_0101_0101_0101)) | (1 << 56)).trailing_zeros() >> 3
  claim 0 <= count <= 7 by bits
  claim every back in 0..7 {
    if back < count { u8.wrap(word >> (8 * back)) == byte }
  }
}

proof fn entry_is_sound(format: Format, text: [u8], size: Int, entry: u8) {
  spec pads = text.size - size

  require 0 < size <= text.size, pads <= 7
  require every back in 0..7 {
    if back < pads { text[text.size - 1 - back] == format.filler }
  }

  require entry == format.endings.spare_bits[text.size % 8 * 8 + pads]
  require ((format.decoding.values.table[text[size - 1] & 127] | no_ending) & entry) == 0

  claim ends_soundly(format.rules(), respelled(format.letters(), text), size)

  rules = format.rules()
  at = text.size % 8 * 8 + pads
  prove (at / 8 + 8 - at % 8) % 8 == size % 8 and at % 8 == pads
  prove is_entry(entry, format.bits, format.padding, size % 8, pads)
  prove entry != no_ending
  prove size % 8 * format.bits % 8 == size * format.bits % 8
  prove text.size == rules.padded_size(size) or pads == 0 and not rules.is_pad_required

  given_last = text[size - 1]
  last = format.letters().own(given_last)
  prove alphabets.value_of(format.letters(), given_last) == value_of(rules.alphabet, last)
  if value_of(rules.alphabet, last) < 64 {
    prove given_last < 128
      and format.decoding.values.table[given_last & 127] == value_of(rules.alphabet, last)
    prove value_of(rules.alphabet, last) % (1 << (size * format.bits % 8)) == 0 by {
      cases size * format.bits % 8
    }
  }
}

// A text that's all data and padding has nothing to skip.
proof fn short_text_is_accepted(format: Format, text: [u8], size: Int, bytes: [u8]) {
  spec own = respelled(format.letters(), text)

  require format.line_length is none, 0 < size <= text.size, ends_soundly(format.rules(), own, size)
  require format.decoding.reads(text[..size], [], bytes)

  claim format.flaw_in(text) is none and format.bytes_of(text) == bytes

  reads_as_respelled(format.letters(), text[..size])
  respelled_part(format.letters(), text, 0, size)
  ending_is_accepted(format.rules(), own, 0, text.size, size, [], bytes)

  all_are_kept(format.cleaning().skips, text)
}
