part of printable

// Judges the end of a text that's all at hand: where its padding starts, and whether that and the
// leftover bits are right. It doesn't say what's wrong, which is left to a Reader.

// The ways in which a sound text can end, as a table. Branches would often be guessed wrong.
type Endings {
  // Eight of the padding character, or of one that no sound text has.
  padding: u64,
  // These bits have to be 0 in the value of the last of the data. The index is 8 times the text's
  // size, modulo 64, plus the size of its padding.
  spare_bits: [u8; 64],
}

// `data_size` sets this bit in every value, so an entry that has it refuses them all.
const no_ending: u8 = 64

// Says whether each entry either refuses everything, or is for a sound ending and has its bits.
spec fn Endings.suit(self, bits: Bits, padding: Padding) -> Bool {
  @padding == u64(padding.character() else 0) * 0x0101_0101_0101_0101 and every at in 0..64 {
    is_entry(@spare_bits[at], bits, padding, (at / 8 + 8 - at % 8) % 8, at % 8)
  }
}

spec fn is_entry(
  entry: u8,
  bits: Bits,
  padding: Padding,
  data_size: Int,
  padding_size: Int,
) -> Bool {
  require data_size >= 0

  entry == no_ending
    or can_end(bits, data_size)
      and entry == (1 << (data_size * bits % 8)) - 1
      and (padding_size == 0 and padding is not :required(_)
        or padding is not :omitted
          and padding_size == -data_size & (if bits == 4 { 1 } else if bits == 5 { 7 } else { 3 }))
}

fn Endings.new(bits: Bits, padding: Padding) -> Endings {
  claim result.suit(bits, padding)

  padded_to = PaddedTo(group_characters(bits))
  var spare_bits = [no_ending; 64]
  for data_size in 0..8 {
    invariant every at in 0..64 {
      is_entry(spare_bits[at], bits, padding, (at / 8 + 8 - at % 8) % 8, at % 8)
    }

    leftover_bits = data_size * bits % 8
    if leftover_bits >= bits { continue }

    mask = (u8(1) << leftover_bits) - 1
    padded_size = sizes.padded_size(data_size, padded_to)
    if padding is not :omitted {
      spare_bits[padded_size % 8 * 8 + padded_size - data_size] = mask
    }

    if padding is not :required(_) { spare_bits[data_size * 8] = mask }
  }

  Endings { padding: u64(padding.character() else 0) * 0x0101_0101_0101_0101, spare_bits }
}

// Returns the number of characters before the padding, if `text` ends as a sound one does. It
// doesn't check that they're in the alphabet. `text` has to begin a group, and have no breaks.
inline fn Format.data_size(self, text: [u8]) -> Size? {
  claim if result is some(size) {
    0 < size <= text.size and ends_soundly(@rules(), respelled(@letters(), text), size)
  }

  if text.is_empty() { return none }

  padding_size = count_padding(text, @endings.padding, proof_only(@filler))
  size = text.size - padding_size
  if size <= 0 { return none }

  last_value = @decoding.values.table[text[size - 1] & 127] | no_ending
  spare_bits = @endings.spare_bits[(text.size & 7) * 8 + padding_size]
  if (last_value & spare_bits) != 0 { return none }
  proof entry_is_sound(self, text, size, spare_bits)
  size
}

// `padding` is eight of `_pad`.
inline fn count_padding(text: [u8], padding: u64, _pad: ProofOnly<u8>) -> Int {
  proved require text.size > 0, padding == u64(_pad) * 0x0101_0101_0101_0101
  claim 0 <= result <= 7
  claim every back in 0..7 {
    if back < min(result, text.size) { text[text.size - 1 - back] == _pad }
  }

  // This has the last character in its low byte, and zeros before the first.
  last_eight = if text.size >= 8 {
    text.load_be64(text.size - 8)
  } else {
    text.load_le64_padded().swap_bytes() >> (64 - 8 * text.size)
  }

  prove every back in 0..7 {
    if back < text.size {
      text[text.size - 1 - back] == u8.wrap(last_eight >> (8 * back))
    }
  }

  // No sound text has 7 characters of padding, so there's no need to count further.
  count = ((last_eight ^ padding) | (1 << 56)).trailing_zeros() >> 3
  proof low_bytes_match(last_eight, _pad, count)
  count
}
