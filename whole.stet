part of printable

// Input that's all at hand is usually small, so it does without an Encoder or a Decoder if it can.

// Vector code writes whole rows, so a list needs this much room to spare if it's never to move.
const spare_room = 80

// Returns the text for bytes that are all at hand.
pub fn Format.encode(self, bytes: [u8]) -> Text {
  claim result.bytes == @rules().text(bytes)

  if @layout is none and encoding.min_short <= bytes.size <= encoding.max_short {
    return @encoding.short_text(bytes, @padded_size(@encoding.character_count(bytes.size)), @filler)
  }

  @encode_any(bytes)
}

fn Format.encode_any(self, bytes: [u8]) -> Text {
  claim result.bytes == @rules().text(bytes)

  var size = @padded_size((bytes.size * 8).ceil_div(@bits))
  if @layout is some(layout) { size += size.ceil_div(layout.length) * layout.newline_size }

  var column: Size = 0, unwrapped = List<u8>(), out = List<u8>()
  out.reserve_exact(size + spare_room)
  @write(bytes, edit column, edit unwrapped, edit out)
  @end_line(edit column, edit out)
  out.into_text() else panic("a format's characters are all ASCII")
}

// Returns the bytes for a text that's all at hand.
pub fn Format.decode(self, text: [u8]) -> List<u8> fails Fault {
  if @layout is none
      and decoding.min_short <= text.size <= decoding.max_short
      and @endings.data_size(text, @decoding.values) is some(size)
      and @decoding.short_bytes(text, size) is some(bytes) {
    return bytes
  }

  @decode_any(text)
}

fn Format.decode_any(self, text: [u8]) -> List<u8> fails Fault {
  var out = List<u8>()
  out.reserve_exact(text.size * @bits / 8 + spare_room)

  var used: Size = 0
  if @layout is some(layout) {
    if @decoding.reads_lines(layout) {
      content = text.strip_suffix(@line_break.characters) else text
      used = @decoding.decode_lines(layout, content, edit out)
      if 0 < content.size - used <= layout.length and @read_ending(content[used..], edit out) {
        return out
      }
    }
  } else {
    // The ending keeps enough characters to fill a cell.
    used = @decoding.decode(text[..max(text.size - decoding.min_short - 8, 0) & -8], edit out)
    if text.size - used <= decoding.max_short and @read_ending(text[used..], edit out) {
      return out
    }
  }

  // Anything else is left to a Decoder, which is what finds every fault.
  var decoder = Decoder.new(self)
  out.clear()
  decoder.push(text, edit out)
  decoder.finish(edit out)
  out
}

// Appends the bytes of a text's last characters, or returns false if they aren't sound.
fn Format.read_ending(self, ending: [u8], edit out: List<u8>) -> Bool {
  @endings.data_size(ending, @decoding.values) is some(size)
    and @decoding.decode_short(ending[..size], edit out)
}

// The ways in which a sound text can end, as a table. Branches would often be guessed wrong.
type Endings {
  // Eight of the padding character, or of one that no sound text has.
  padding: u64,
  // These bits have to be 0 in the value of the last of the data. The index is 8 times the text's
  // size, modulo 64, plus the size of its padding.
  spare_bits: [u8; 64],
}

// `data_size` sets this bit in every value, so an entry that has it refuses them all.
const no_ending: u8 = 64

fn Endings.new(bits: Int, padding: Padding) -> Endings {
  var spare_bits = [no_ending; 64]
  for data_size in 0..8 {
    leftover_bits = data_size * bits % 8
    if leftover_bits >= bits { continue }

    mask = (u8(1) << leftover_bits) - 1
    padded_size = data_size.round_up(8 / bits.gcd(8))
    if padding is not :omitted {
      spare_bits[padded_size % 8 * 8 + padded_size - data_size] = mask
    }

    if padding is not :required(_) { spare_bits[data_size * 8] = mask }
  }

  Endings { padding: u64(padding.character() else 0) * 0x0101_0101_0101_0101, spare_bits }
}

// Returns the number of characters before the padding, if `text` ends as a sound one does. It
// doesn't check that they're in the alphabet. `text` has to begin a group, and have no breaks.
inline fn Endings.data_size(self, text: [u8], values: Values) -> Size? {
  if text.is_empty() { return none }

  // This has the last character in its low byte, and zeros before the first.
  last_eight = if text.size >= 8 {
    text.load_be64(text.size - 8)
  } else {
    text.load_le64_padded().swap_bytes() >> (64 - 8 * text.size)
  }

  // No sound text has 7 characters of padding, so there's no need to count further.
  padding_size = ((last_eight ^ @padding) | (1 << 56)).trailing_zeros() >> 3
  size = text.size - padding_size
  if size <= 0 { return none }

  last_value = values.table[text[size - 1] & 127] | no_ending
  if (last_value & @spare_bits[(text.size & 7) * 8 + padding_size]) == 0 { size } else { none }
}
