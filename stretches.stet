part of printable

// Passes over stretches of whole groups with vector code. It stops at any doubt, and finds no
// faults. For the proofs, `seen` is what the model made of the text before, and `own` is the
// text with its stand-ins replaced.

// Decodes whole groups from the start of `text`, and returns how much of it they took.
fn Format.read_stretch(
  self,
  text: [u8],
  seen: ProofOnly<Reading>,
  edit column: Column,
  edit unwrapped: List<u8>,
  edit out: List<u8>,
) -> Size {
  spec own = respelled(@letters(), text)

  proved require is_between_groups(@rules(), seen) and column == seen.column
  claim result <= text.size and (old out).is_prefix_of(out)
  claim passes_over(@rules(), seen, own[..result], out[(old out).size..], column)

  layout = @layout() else return @read_run(text, seen, edit out)
  if @decoding.reads_lines(layout) {
    return @read_usual_lines(layout, text, seen, edit column, edit out)
  }

  var at: Size = 0
  while at < text.size {
    decreases text.size - at
    invariant passes_over(@rules(), seen, own[..at], out[(old out).size..], column)

    spec now = read(@rules(), seen, own[..at])
    layout.unwrap(text[at..], column, block_characters, edit unwrapped)
    count = @decoding.decode(unwrapped, edit out)
    used = layout.advance(edit column, count)
    proof {
      respelled_part(@letters(), text, at, text.size)
      unwraps_respelled(self, layout, text[at..], now.column)
      reads_as_respelled(@letters(), unwrapped[..count])
      passes_over_block(
        self,
        layout,
        now,
        own[at..],
        respelled(@letters(), unwrapped[..count]),
        used,
        column,
      )
    }

    proof read_grows(@rules(), seen, own, at, used)
    at += used
    if count < block_characters { break }
  }

  at
}

// Decodes whole groups that have no line break among them.
inline fn Format.read_run(self, text: [u8], _seen: ProofOnly<Reading>, edit out: List<u8>) -> Size {
  spec own = respelled(@letters(), text)

  proved require is_between_groups(@rules(), _seen)
  proved require if @line_length is some(length) { _seen.column + text.size <= length }
  claim result <= text.size and (old out).is_prefix_of(out)
  claim passes_over(
    @rules(),
    _seen,
    own[..result],
    out[(old out).size..],
    if @line_length is none { 0 } else { _seen.column + result },
  )

  count = @decoding.decode(text, edit out)
  proof reads_as_respelled(@letters(), text[..count])
  proof respelled_part(@letters(), text, 0, count)
  proof passes_over_run(@rules(), _seen, own[..count])
  count
}

// These lines hold whole groups, so each can be decoded where it lies.
fn Format.read_usual_lines(
  self,
  layout: Layout,
  text: [u8],
  _seen: ProofOnly<Reading>,
  edit column: Column,
  edit out: List<u8>,
) -> Size {
  spec own = respelled(@letters(), text)

  require @decoding.reads_lines(layout)
  proved require @has_layout(layout)
  proved require is_between_groups(@rules(), _seen) and column == _seen.column
  claim result <= text.size and (old out).is_prefix_of(out)
  claim passes_over(@rules(), _seen, own[..result], out[(old out).size..], column)

  proof passes_over_nothing(@rules(), _seen, own[..0], out[out.size..])
  var at: Size = 0
  loop {
    decreases text.size - at
    invariant at <= text.size and (old out).is_prefix_of(out)
    invariant passes_over(@rules(), _seen, own[..at], out[(old out).size..], column)

    if column == 0 {
      used =
        @read_full_lines(layout, text[at..], proof_only(read(@rules(), _seen, own[..at])), edit out)
      proof respelled_part(@letters(), text, at, text.size)
      proof read_grows(@rules(), _seen, own, at, used)
      at += used
    }

    prove at <= text.size
      and (old out).is_prefix_of(out)
      and passes_over(@rules(), _seen, own[..at], out[(old out).size..], column)
    line = text[at..].first_items(layout.length - column)
    count = @read_run(line, proof_only(read(@rules(), _seen, own[..at])), edit out)
    prove respelled(@letters(), line)[..count] == own[at..][..count]
    proof read_grows(@rules(), _seen, own, at, count)
    at += count
    column += count
    prove passes_over(@rules(), _seen, own[..at], out[(old out).size..], column)
    if column < layout.length or not @newline.is_at(text, at) { return at }
    proof passes_over_newline(@rules(), _seen, own, at, out[(old out).size..], column)
    at += layout.newline.size
    column = 0
  }
}

inline fn Format.read_full_lines(
  self,
  layout: Layout,
  text: [u8],
  _seen: ProofOnly<Reading>,
  edit out: List<u8>,
) -> Size {
  spec own = respelled(@letters(), text)

  require @decoding.reads_lines(layout)
  proved require @has_layout(layout)
  proved require is_between_groups(@rules(), _seen) and _seen.column == 0
  claim result <= text.size and (old out).is_prefix_of(out)
  claim passes_over(@rules(), _seen, own[..result], out[(old out).size..], 0)

  used = @decoding.decode_lines(layout, text, edit out)
  spec bytes = out[(old out).size..]
  prove 8 * bytes.size % 6 == 0 and @rules().data(bytes).size % layout.length == 0

  proof passes_over_full_lines(@rules(), _seen, bytes)
  used
}
