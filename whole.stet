part of printable

// Input that's all at hand is usually small, so it does without an Encoder or a Reader if it can.

// Vector code writes whole rows, so a list needs this much room to spare if it's never to move.
const spare_room = 80

// Returns the text for bytes that are all at hand.
pub fn Format.encode(self, bytes: [u8]) -> Text {
  claim never panics
  claim terminates
  claim result.bytes == @rules().text(bytes)

  if @layout is none and encoding.min_short <= bytes.size <= encoding.max_short {
    return @encoding.short_text(bytes, @padded_to, @filler)
  }

  @encode_any(bytes)
}

fn Format.encode_any(self, bytes: [u8]) -> Text {
  claim result.bytes == @rules().text(bytes)

  var size = @padded_size((bytes.size * 8).ceil_div(@bits))
  if @layout is some(layout) { size += size.ceil_div(layout.length) * layout.newline_size }

  var column: Column = 0, unwrapped = List<u8>(), out = List<u8>()
  out.reserve_exact(size + spare_room)
  @write(bytes, edit column, edit unwrapped, edit out)
  @end_line(edit column, edit out)
  proof text_is_ascii(@rules(), bytes)
  out.into_text() else panic("a format's characters are all ASCII")
}

// Returns the bytes for a text that's all at hand.
pub fn Format.decode(self, text: [u8]) -> List<u8> fails Fault {
  claim never panics
  claim terminates
  claim if succeeds { @flaw_in(text) is none and result == @bytes_of(text) }

  claim if fails fault { is_same_fault(@flaw_in(text), fault) }

  if @layout is none
      and decoding.min_short <= text.size <= decoding.max_short
      and @data_size(text) is some(size)
      and @decoding.short_bytes(text, size) is some(bytes) {
    proof short_text_is_accepted(self, text, size, bytes)
    return bytes
  }

  @decode_any(text)
}

fn Format.decode_with_skips(self, text: [u8]) -> List<u8> fails Fault {
  claim if succeeds { @flaw_in(text) is none and result == @bytes_of(text) }
  claim if fails fault { is_same_fault(@flaw_in(text), fault) }

  var decoder = Decoder.new(self), out = List<u8>()
  out.reserve_exact(text.size * @bits / 8 + spare_room)
  decoder.push(text, edit out) catch fault {
    decoder.give_up()
    fail fault
  }

  decoder.finish(edit out)
  out
}

fn Format.decode_any(self, text: [u8]) -> List<u8> fails Fault {
  claim if succeeds { @flaw_in(text) is none and result == @bytes_of(text) }

  claim if fails fault { is_same_fault(@flaw_in(text), fault) }

  if @skipper is not none { return @decode_with_skips(text) }

  var out = List<u8>()
  out.reserve_exact(text.size * @bits / 8 + spare_room)

  spec own = respelled(@letters(), text)
  prove @flaw_in(text) == flaw_in(@rules(), own) and @bytes_of(text) == bytes_of(@rules(), own)
  proof passes_over_nothing(@rules(), Reading {}, own[..0], out)
  var used: Size = 0
  if @layout is some(layout) {
    if @decoding.reads_lines(layout) {
      content = text.strip_suffix(@newline.characters()) else text
      used = @read_full_lines(layout, content, proof_only(Reading {}), edit out)

      // The ending is respelled where it lies.
      proof respelled_part(@letters(), text, used, content.size)

      // A last break has no stand-ins.
      prove content.size == text.size or own[content.size..] == @rules().newline
      prove respelled(@letters(), content)[..used] == own[..used] and out[0..] == out
      if 0 < content.size - used <= layout.length
          and @read_ending(content[used..], proof_only(own), proof_only(used), edit out) {
        return out
      }
    }
  } else {
    // The ending keeps enough characters to fill a cell.
    front = text[..max(text.size - decoding.min_short - 8, 0) & -8]
    used = @read_run(front, proof_only(Reading {}), edit out)
    prove respelled(@letters(), front)[..used] == own[..used]

    // The ending is respelled where it lies.
    proof respelled_part(@letters(), text, used, text.size)
    if text.size - used <= decoding.max_short
        and @read_ending(text[used..], proof_only(own), proof_only(used), edit out) {
      return out
    }
  }

  // Anything else is left to a Reader, which is what finds every fault.
  prove used <= text.size and passes_over(@rules(), Reading {}, own[..used], out, 0)
  proof read_is_consistent(@rules(), Reading {}, own[..used])
  proof read_joins(@rules(), Reading {}, own[..used], own[used..])
  prove own[..used] + own[used..] == own
  var reader = Reader {
    format: self,
    position: used,
    seen: proof_only(reading_of(@rules(), own[..used])),
  }

  reader.read(text[used..], edit out)
  reader.finish(edit out)
  out
}

// Appends the bytes of a text's last characters, or returns false if they aren't sound. They come
// after `_used` characters of `_text`, which has no stand-ins, and before any last break.
fn Format.read_ending(
  self,
  ending: [u8],
  _text: ProofOnly<List<u8>>,
  _used: ProofOnly<Size>,
  edit out: List<u8>,
) -> Bool {
  proved require _used + ending.size <= _text.size
    and respelled(@letters(), ending) == _text[_used.._used + ending.size]
  proved require passes_over(@rules(), Reading {}, _text[.._used], out, 0)
  proved require is_last_line(@rules(), _text, _used, _used + ending.size)
  claim if result {
    flaw_in(@rules(), _text) is none and out == bytes_of(@rules(), _text)
  } else {
    out == old out
  }

  size = @data_size(ending) else return false
  is_sound = @decoding.decode_short(ending[..size], edit out)
  proof if is_sound {
    reads_as_respelled(@letters(), ending[..size])
    respelled_part(@letters(), ending, 0, size)
    ending_is_accepted(@rules(), _text, _used, _used + ending.size, size, old out, out)
  }

  is_sound
}
