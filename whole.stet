part of printable

// Input that's all at hand is usually small, so it does without an Encoder or a Reader if it can.

// Vector code writes whole rows, so a list needs this much room to spare if it's never to move.
const spare_room = 80

// Returns the text for bytes that are all at hand.
pub fn Format.encode(self, bytes: [u8]) -> Text {
  claim never panics
  claim terminates
  claim result.bytes == @rules().text(bytes)

  if @line_length is none and encoding.min_short <= bytes.size <= encoding.max_short {
    return @encoding.short_text(bytes, @padded_to, @filler)
  }

  @encode_as_one_piece(bytes)
}

// Writes as an Encoder does, but holds nothing back, and allocates the text once.
fn Format.encode_as_one_piece(self, bytes: [u8]) -> Text {
  claim result.bytes == @rules().text(bytes)

  var size = @padded_size((bytes.size * 8).ceil_div(@bits))
  if @line_length is some(length) { size += size.ceil_div(length) * @newline.size }

  var column: Column = 0, unwrapped = List<u8>(), out = List<u8>()
  out.reserve_exact(size + spare_room)
  @write(bytes, edit column, edit unwrapped, edit out)
  @end_line(edit column, edit out)
  proof text_is_ascii(@rules(), bytes)
  out.into_text() else panic("a format's characters are all ASCII")
}

// Returns the bytes for a text that's all at hand.
pub fn Format.decode(self, text: [u8]) -> List<u8> fails Fault {
  claim never panics
  claim terminates
  claim if succeeds { @flaw_in(text) is none and result == @bytes_of(text) }

  claim if fails fault { is_same_fault(@flaw_in(text), fault) }

  if @line_length is none
      and decoding.min_short <= text.size <= decoding.max_short
      and @data_size(text) is some(size)
      and @decoding.short_bytes(text, size) is some(bytes) {
    proof short_text_is_accepted(self, text, size, bytes)
    return bytes
  }

  @decode_as_one_piece(text)
}

// With this choice in `decode` itself, the compiler inlines neither way, which slows short texts.
fn Format.decode_as_one_piece(self, text: [u8]) -> List<u8> fails Fault {
  claim if succeeds { @flaw_in(text) is none and result == @bytes_of(text) }
  claim if fails fault { is_same_fault(@flaw_in(text), fault) }

  if @skipper is none { @decode_without_skips(text) } else { @decode_with_skips(text) }
}

// Skipped characters may be anywhere, so this takes no shortcut.
fn Format.decode_with_skips(self, text: [u8]) -> List<u8> fails Fault {
  claim if succeeds { @flaw_in(text) is none and result == @bytes_of(text) }
  claim if fails fault { is_same_fault(@flaw_in(text), fault) }

  var decoder = Decoder.new(self), out = @room_to_decode(text)
  decoder.push(text, edit out) catch fault {
    decoder.give_up()
    fail fault
  }

  decoder.finish(edit out)
  out
}

// A sound text usually takes two steps of vector code, one for its front and one for its ending.
// Anything else is left to a Reader, which is what finds every fault.
fn Format.decode_without_skips(self, text: [u8]) -> List<u8> fails Fault {
  spec own = respelled(@letters(), text)

  proved require @skipper is none
  claim if succeeds { @flaw_in(text) is none and result == @bytes_of(text) }
  claim if fails fault { is_same_fault(@flaw_in(text), fault) }

  prove @flaw_in(text) == flaw_in(@rules(), own) and @bytes_of(text) == bytes_of(@rules(), own)
  var out = @room_to_decode(text)
  (used, end) = @read_front(text, edit out)
  if @read_ending(text, used, end, edit out) { return out }

  proof read_joins(@rules(), Reading {}, own[..used], own[used..])
  prove own[..used] + own[used..] == own
  var reader = Reader.after_front(self, used, proof_only(own[..used]))
  reader.read(text[used..], edit out)
  reader.finish(edit out)
  out
}

// Returns an empty list that the bytes of `text` will fit in.
inline fn Format.room_to_decode(self, text: [u8]) -> List<u8> {
  var out = List<u8>()
  out.reserve_exact(text.size * @bits / 8 + spare_room)
  out
}

// Decodes the full lines that `text` begins with, or most of its groups if it has no lines. Returns
// where that stopped, and where the ending after it stops, which is before any last break. The
// ending is empty if what's left needs a Reader, as unusual lines always do.
inline fn Format.read_front(self, text: [u8], edit out: List<u8>) -> (Size, Size) {
  spec own = respelled(@letters(), text)

  proved require out.is_empty()
  claim result.0 <= result.1 <= text.size
  claim passes_over(@rules(), Reading {}, own[..result.0], out, 0)
  claim result.0 == result.1 or is_last_line(@rules(), own, result.0, result.1)

  proof passes_over_nothing(@rules(), Reading {}, own[..0], out)
  layout = @layout() else {
    // Any eight characters are whole groups, and are more than a text's padding. So the front is a
    // multiple of eight, and leaves an ending whose data is enough for the vector code.
    front = text[..max(text.size - decoding.min_short - 8, 0) & -8]
    used = @read_run(front, proof_only(Reading {}), edit out)
    prove respelled(@letters(), front)[..used] == own[..used] and out[0..] == out
    return (used, if text.size - used <= decoding.max_short { text.size } else { used })
  }

  if not @decoding.reads_lines(layout) { return (0, 0) }

  break_start = text.size - @newline.size
  content = if @newline.is_at(text, break_start) { text[..break_start] } else { text }
  used = @read_full_lines(layout, content, proof_only(Reading {}), edit out)

  // A last break has no stand-ins.
  prove content.size == text.size or own[content.size..] == @rules().newline
  prove respelled(@letters(), content)[..used] == own[..used] and out[0..] == out
  (used, if content.size - used <= layout.length { content.size } else { used })
}

// Appends the bytes of `text[start..end]`, which is the rest of its data and padding, or returns
// false if that's empty or isn't sound.
inline fn Format.read_ending(self, text: [u8], start: Size, end: Size, edit out: List<u8>) -> Bool {
  spec own = respelled(@letters(), text)

  proved require start <= end <= text.size
  proved require passes_over(@rules(), Reading {}, own[..start], out, 0)
  proved require start == end or is_last_line(@rules(), own, start, end)
  claim if result {
    flaw_in(@rules(), own) is none and out == bytes_of(@rules(), own)
  } else {
    out == old out
  }

  ending = text[start..end]
  proof respelled_part(@letters(), text, start, end)
  size = @data_size(ending) else return false
  is_sound = @decoding.decode_short(ending[..size], edit out)
  proof if is_sound {
    reads_as_respelled(@letters(), ending[..size])
    respelled_part(@letters(), ending, 0, size)
    ending_is_accepted(@rules(), own, start, end, size, old out, out)
  }

  is_sound
}
