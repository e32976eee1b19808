part of printable

// Input that's all at hand is usually small, so it does without an Encoder or a Reader if it can.

// Vector code writes whole rows, so a list needs this much room to spare if it's never to move.
const spare_room = 80

// Returns the text for bytes that are all at hand.
pub fn Format.encode(self, bytes: [u8]) -> Text {
  claim never panics
  claim terminates
  claim result.bytes == @rules().text(bytes)

  if @layout is none and encoding.min_short <= bytes.size <= encoding.max_short {
    return @encoding.short_text(bytes, @padded_to, @filler)
  }

  @encode_any(bytes)
}

fn Format.encode_any(self, bytes: [u8]) -> Text {
  claim result.bytes == @rules().text(bytes)

  var size = @padded_size((bytes.size * 8).ceil_div(@bits))
  if @layout is some(layout) { size += size.ceil_div(layout.length) * layout.newline_size }

  var column: Column = 0, unwrapped = List<u8>(), out = List<u8>()
  out.reserve_exact(size + spare_room)
  @write(bytes, edit column, edit unwrapped, edit out)
  @end_line(edit column, edit out)
  proof text_is_ascii(@rules(), bytes)
  out.into_text() else panic("a format's characters are all ASCII")
}

// Returns the bytes for a text that's all at hand.
pub fn Format.decode(self, text: [u8]) -> List<u8> fails Fault {
  claim never panics
  claim terminates
  claim if succeeds { @flaw_in(text) is none and result == @bytes_of(text) }

  claim if fails fault { is_same_fault(@flaw_in(text), fault) }

  if @layout is none
      and decoding.min_short <= text.size <= decoding.max_short
      and @data_size(text) is some(size)
      and @decoding.short_bytes(text, size) is some(bytes) {
    proof short_text_is_accepted(self, text, size, bytes)
    return bytes
  }

  @decode_any(text)
}

fn Format.decode_with_skips(self, text: [u8]) -> List<u8> fails Fault {
  claim if succeeds { @flaw_in(text) is none and result == @bytes_of(text) }
  claim if fails fault { is_same_fault(@flaw_in(text), fault) }

  var decoder = Decoder.new(self), out = List<u8>()
  out.reserve_exact(text.size * @bits / 8 + spare_room)
  decoder.push(text, edit out) catch fault {
    decoder.give_up()
    fail fault
  }

  decoder.finish(edit out)
  out
}

fn Format.decode_any(self, text: [u8]) -> List<u8> fails Fault {
  claim if succeeds { @flaw_in(text) is none and result == @bytes_of(text) }

  claim if fails fault { is_same_fault(@flaw_in(text), fault) }

  if @skipper is not none { return @decode_with_skips(text) }

  var out = List<u8>()
  out.reserve_exact(text.size * @bits / 8 + spare_room)

  spec own = respelled(@letters(), text)
  prove @flaw_in(text) == flaw_in(@rules(), own) and @bytes_of(text) == bytes_of(@rules(), own)
  proof passes_over_nothing(@rules(), Reading {}, own[..0], out)
  var used: Size = 0
  if @layout is some(layout) {
    if @decoding.reads_lines(layout) {
      content = text.strip_suffix(@newline.characters()) else text
      used = @read_full_lines(layout, content, proof_only(Reading {}), edit out)

      // The ending is respelled where it lies.
      proof respelled_part(@letters(), text, used, content.size)

      // A last break has no stand-ins.
      prove content.size == text.size or own[content.size..] == @rules().newline
      prove respelled(@letters(), content)[..used] == own[..used] and out[0..] == out
      if 0 < content.size - used <= layout.length
          and @read_ending(content[used..], proof_only(own), proof_only(used), edit out) {
        return out
      }
    }
  } else {
    // The ending keeps enough characters to fill a cell.
    front = text[..max(text.size - decoding.min_short - 8, 0) & -8]
    used = @read_run(front, proof_only(Reading {}), edit out)
    prove respelled(@letters(), front)[..used] == own[..used]

    // The ending is respelled where it lies.
    proof respelled_part(@letters(), text, used, text.size)
    if text.size - used <= decoding.max_short
        and @read_ending(text[used..], proof_only(own), proof_only(used), edit out) {
      return out
    }
  }

  // Anything else is left to a Reader, which is what finds every fault.
  prove used <= text.size and passes_over(@rules(), Reading {}, own[..used], out, 0)
  proof read_is_consistent(@rules(), Reading {}, own[..used])
  proof read_joins(@rules(), Reading {}, own[..used], own[used..])
  prove own[..used] + own[used..] == own
  var reader = Reader {
    format: self,
    position: used,
    seen: proof_only(reading_of(@rules(), own[..used])),
  }

  reader.read(text[used..], edit out)
  reader.finish(edit out)
  out
}

// Appends the bytes of a text's last characters, or returns false if they aren't sound. They come
// after `_used` characters of `_text`, which has no stand-ins, and before any last break.
fn Format.read_ending(
  self,
  ending: [u8],
  _text: ProofOnly<List<u8>>,
  _used: ProofOnly<Size>,
  edit out: List<u8>,
) -> Bool {
  proved require _used + ending.size <= _text.size
    and respelled(@letters(), ending) == _text[_used.._used + ending.size]
  proved require passes_over(@rules(), Reading {}, _text[.._used], out, 0)
  proved require is_last_line(@rules(), _text, _used, _used + ending.size)
  claim if result {
    flaw_in(@rules(), _text) is none and out == bytes_of(@rules(), _text)
  } else {
    out == old out
  }

  size = @data_size(ending) else return false
  is_sound = @decoding.decode_short(ending[..size], edit out)
  proof if is_sound {
    reads_as_respelled(@letters(), ending[..size])
    respelled_part(@letters(), ending, 0, size)
    ending_is_accepted(@rules(), _text, _used, _used + ending.size, size, old out, out)
  }

  is_sound
}

// The ways in which a sound text can end, as a table. Branches would often be guessed wrong.
type Endings {
  // Eight of the padding character, or of one that no sound text has.
  padding: u64,
  // These bits have to be 0 in the value of the last of the data. The index is 8 times the text's
  // size, modulo 64, plus the size of its padding.
  spare_bits: [u8; 64],
}

// `data_size` sets this bit in every value, so an entry that has it refuses them all.
const no_ending: u8 = 64

// Says whether each entry either refuses everything, or is for a sound ending and has its bits.
spec fn Endings.suit(self, bits: Bits, padding: Padding) -> Bool {
  @padding == u64(padding.character() else 0) * 0x0101_0101_0101_0101 and every at in 0..64 {
    is_entry(@spare_bits[at], bits, padding, (at / 8 + 8 - at % 8) % 8, at % 8)
  }
}

spec fn is_entry(
  entry: u8,
  bits: Bits,
  padding: Padding,
  data_size: Int,
  padding_size: Int,
) -> Bool {
  require data_size >= 0

  entry == no_ending
    or can_end(bits, data_size)
      and entry == (1 << (data_size * bits % 8)) - 1
      and (padding_size == 0 and padding is not :required(_)
        or padding is not :omitted
          and padding_size == -data_size & (if bits == 4 { 1 } else if bits == 5 { 7 } else { 3 }))
}

fn Endings.new(bits: Bits, padding: Padding) -> Endings {
  claim result.suit(bits, padding)

  var spare_bits = [no_ending; 64]
  for data_size in 0..8 {
    invariant every at in 0..64 {
      is_entry(spare_bits[at], bits, padding, (at / 8 + 8 - at % 8) % 8, at % 8)
    }

    leftover_bits = data_size * bits % 8
    if leftover_bits >= bits { continue }

    mask = (u8(1) << leftover_bits) - 1
    padded_size = data_size.round_up(group_characters(bits))
    if padding is not :omitted {
      spare_bits[padded_size % 8 * 8 + padded_size - data_size] = mask
    }

    if padding is not :required(_) { spare_bits[data_size * 8] = mask }
  }

  Endings { padding: u64(padding.character() else 0) * 0x0101_0101_0101_0101, spare_bits }
}

// Returns the number of characters before the padding, if `text` ends as a sound one does. It
// doesn't check that they're in the alphabet. `text` has to begin a group, and have no breaks.
inline fn Format.data_size(self, text: [u8]) -> Size? {
  claim if result is some(size) {
    0 < size <= text.size and ends_soundly(@rules(), respelled(@letters(), text), size)
  }

  if text.is_empty() { return none }

  padding_size = count_padding(text, @endings.padding, proof_only(@filler))
  size = text.size - padding_size
  if size <= 0 { return none }

  last_value = @decoding.values.table[text[size - 1] & 127] | no_ending
  spare_bits = @endings.spare_bits[(text.size & 7) * 8 + padding_size]
  if (last_value & spare_bits) != 0 { return none }
  proof entry_is_sound(self, text, size, spare_bits)
  size
}

// `padding` is eight of `_pad`.
inline fn count_padding(text: [u8], padding: u64, _pad: ProofOnly<u8>) -> Int {
  proved require text.size > 0, padding == u64(_pad) * 0x0101_0101_0101_0101
  claim 0 <= result <= 7
  claim every back in 0..7 {
    if back < min(result, text.size) { text[text.size - 1 - back] == _pad }
  }

  // This has the last character in its low byte, and zeros before the first.
  last_eight = if text.size >= 8 {
    text.load_be64(text.size - 8)
  } else {
    text.load_le64_padded().swap_bytes() >> (64 - 8 * text.size)
  }

  prove every back in 0..7 {
    if back < text.size {
      text[text.size - 1 - back] == u8.wrap(last_eight >> (8 * back))
    }
  }

  // No sound text has 7 characters of padding, so there's no need to count further.
  count = ((last_eight ^ padding) | (1 << 56)).trailing_zeros() >> 3
  proof low_bytes_match(last_eight, _pad, count)
  count
}
