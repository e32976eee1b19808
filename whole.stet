part of printable

// Input that's all at hand is usually small, so it does without an Encoder or a Decoder if it can.

// Vector code writes whole rows, so a list needs this much room to spare if it's never to move.
const spare_room = 80

// Returns the text for bytes that are all at hand.
pub fn Format.encode(self, bytes: [u8]) -> Text {
  if @layout is none and encoding.min_short <= bytes.size <= encoding.max_short {
    return @encoding.short_text(bytes, @padded_size(@encoding.character_count(bytes.size)), @filler)
  }

  @encode_any(bytes)
}

fn Format.encode_any(self, bytes: [u8]) -> Text {
  var size = @padded_size((bytes.size * 8).ceil_div(@bits))
  if @layout is some(layout) { size += size.ceil_div(layout.length) * layout.newline_size }

  var column: Size = 0, unwrapped = List<u8>(), out = List<u8>()
  out.reserve_exact(size + spare_room)
  @write(bytes, edit column, edit unwrapped, edit out)
  @end_line(edit column, edit out)
  out.into_text() else panic("a format's characters are all ASCII")
}

// Returns the bytes for a text that's all at hand.
pub fn Format.decode(self, text: [u8]) -> List<u8> fails Fault {
  if @layout is none
      and decoding.min_short <= text.size <= decoding.max_short
      and @data_size(text) is some(size)
      and size >= decoding.min_short
      and @decoding.short_bytes(text[..size]) is some(bytes) {
    return bytes
  }

  @decode_any(text)
}

fn Format.decode_any(self, text: [u8]) -> List<u8> fails Fault {
  var out = List<u8>()
  out.reserve_exact(text.size * @bits / 8 + spare_room)

  var used: Size = 0
  if @layout is some(layout) {
    if @decoding.reads_lines(layout) {
      content = text.strip_suffix(@line_break.characters) else text
      used = @decoding.decode_lines(layout, content, edit out)
      if 0 < content.size - used <= layout.length and @read_ending(content[used..], edit out) {
        return out
      }
    }
  } else {
    // The ending keeps enough characters to fill a cell.
    used = @decoding.decode(text[..max(text.size - decoding.min_short - 8, 0) & -8], edit out)
    if text.size - used <= decoding.max_short and @read_ending(text[used..], edit out) {
      return out
    }
  }

  // Anything else is left to a Decoder, which is what finds every fault.
  var decoder = Decoder { format: self, position: used }
  decoder.push(text[used..], edit out)
  decoder.finish(edit out)
  out
}

// Appends the bytes of a text's last characters, or returns false if they aren't sound.
fn Format.read_ending(self, ending: [u8], edit out: List<u8>) -> Bool {
  @data_size(ending) is some(size) and @decoding.decode_short(ending[..size], edit out)
}

// Returns the number of characters before the padding, if `text` ends as a sound one does. It
// doesn't check that they're all in the alphabet. `text` has to begin a group, and have no breaks.
inline fn Format.data_size(self, text: [u8]) -> Size? {
  if text.is_empty() { return none }

  // This has the last character in its low byte, and zeros before the first.
  last_eight = if text.size >= 8 {
    text.load_be64(text.size - 8)
  } else {
    text.load_le64_padded().swap_bytes() >> (64 - 8 * text.size)
  }

  differences = last_eight ^ (u64(@filler) * 0x0101_0101_0101_0101)
  size = text.size - (differences.trailing_zeros() >> 3)
  last_value = try @decoding.values.get(try text.get(size - 1))
  leftover_bits = (size * @bits) & 7
  is_padding_right =
    text.size == @padded_size(size) or (text.size == size and @padding is :optional(_))
  is_last_right = leftover_bits < @bits and (Int(last_value) & ((1 << leftover_bits) - 1)) == 0
  if is_padding_right and is_last_right { size } else { none }
}
