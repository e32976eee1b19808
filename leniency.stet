part of printable

// Stand-ins and other cases are just more entries in the tables that translate characters. Skipped
// characters are taken out a block at a time, and what's kept is read like any other text.

pub type LeniencyError = meanings.LeniencyError

// Returns a format that writes the same text, but reads with these settings, in place of any that
// this one has. With them, many texts stand for the same bytes.
//
// - `skipped`: ASCII characters that may come anywhere, and mean nothing. If they include the line
//   break or the separator, lines of any length are read.
// - `stand_ins`: pairs of a printable ASCII character and the one of the alphabet that it's read
//   as.
// - `either_case`: the letters of the alphabet and the stand-ins are read in their other case too.
pub fn Format.with_leniency(
  self,
  skipped: Str = "",
  stand_ins: [(Char, Char)] = [],
  either_case: Bool = false,
) -> Format fails LeniencyError {
  spec leniency = Leniency { skipped: skipped.char_list(), stand_ins, either_case }
  spec rules = @rules()
  spec has_crlf_lines = rules.line_length is not none and rules.newline.size == 2

  claim never panics
  claim terminates
  claim if fails error {
    leniency.is_reason(rules.alphabet, rules.pad, rules.separator(), has_crlf_lines, error)
  }

  claim if succeeds {
    every error: LeniencyError {
      not leniency.is_reason(rules.alphabet, rules.pad, rules.separator(), has_crlf_lines, error)
    }
  }

  claim if succeeds {
    result.rules() == rules and leniency.comes_to(rules.alphabet, rules.pad, result.cleaning())
  }

  alphabet = @encoding.members()
  assigned =
    meanings.assign(alphabet, @padding.character(), skipped.char_list(), stand_ins, either_case)

  (skips_cr, skips_lf) = (assigned['\r'] == :skipped, assigned['\n'] == :skipped)
  if @layout is not none and @newline is :line_break(:crlf) and skips_cr != skips_lf {
    fail :half_of_line_break(if skips_cr { '\r' } else { '\n' })
  }

  if @newline is :separator([separator]) and assigned[separator] is some(:member(_)) {
    fail :two_meanings(Char(separator))
  }

  proof meanings.own_meanings_stay(assigned, alphabet, rules.pad, leniency)
  var read_as = [Ascii(0); 128], is_skipped = [false; 128]
  for character, meaning in assigned {
    read_as[character] = if meaning is some(:member(member)) { member } else { Ascii(character) }
    is_skipped[character] = meaning == :skipped
  }

  Format {
    ..self,
    decoding: @decoding.with_stand_ins(alphabet, read_as),
    skipper: Skipper.find(is_skipped),
  }
}

// What the model makes of `text`, once it's cleaned.
spec fn Reader.reading_of(self, text: [u8]) -> Reading {
  reading_of(@rules(), @format.cleaning().cleaned(text))
}

spec fn Reader.has_read(self, text: [u8]) -> Bool {
  @is_valid()
    and @seen == @reading_of(text)
    and @position == text.size
    and @sifted == if @format.skipper is none { [] } else { text }
}

spec fn Reader.would_find(self, text: [u8], fault: Fault) -> Bool {
  is_same_fault(@format.cleaning().placed(text, @reading_of(text).flaw), fault)
}

// Reads the piece that follows `_before`, as it was given. `kept` is scratch space.
inline fn Reader.read_piece(
  edit self,
  _before: ProofOnly<List<u8>>,
  text: [u8],
  edit kept: List<u8>,
  edit out: List<u8>,
) fails Fault {
  spec all = _before + text

  proved require @has_read(_before) and @position + text.size <= Int.max_value()
  claim @format == old @format and adds_bytes(@rules(), old @seen, @reading_of(all), old out, out)
  claim if succeeds { @has_read(all) }
  claim if fails fault { @would_find(all, fault) }

  proof cleaned_joins(@rules(), @format.cleaning(), _before, text)
  proof positions_are_inside(@rules(), @format.cleaning().cleaned(all))
  match @format.skipper {
    some(skipper) => @read_blocks(skipper, text, edit kept, edit out)
    none => @read(text, edit out)
  }
}

fn Reader.read_blocks(
  edit self,
  skipper: Skipper,
  text: [u8],
  edit kept: List<u8>,
  edit out: List<u8>,
) fails Fault {
  spec all = old @sifted + text

  proved require @format.skipper == skipper
    and @has_read(@sifted)
    and @position + text.size <= Int.max_value()
  claim @format == old @format and adds_bytes(@rules(), old @seen, @reading_of(all), old out, out)
  claim if succeeds { @has_read(all) }
  claim if fails fault { @would_find(all, fault) }

  var at: Size = 0
  while at < text.size {
    decreases text.size - at

    // Between blocks, every position points into the text as it was given.
    invariant at <= text.size and @format == old @format and @has_read(old @sifted + text[..at])
    invariant adds_bytes(@rules(), old @seen, @seen, old out, out)

    block = text[at..].first_items(block_characters)
    prove @sifted + block + text[at + block.size..] == all
    proof cleaned_joins(@rules(), @format.cleaning(), @sifted + block, text[at + block.size..])
    @read_block(skipper, block, edit kept, edit out)
    at += block.size
  }
}

// While a block is read, the positions from its start on count only the kept characters. Those that
// outlast it are then moved to where the block has them, so the block needn't be stored.
fn Reader.read_block(
  edit self,
  skipper: Skipper,
  text: [u8],
  edit kept: List<u8>,
  edit out: List<u8>,
) fails Fault {
  spec all = old @sifted + text

  proved require @format.skipper == skipper
    and @has_read(@sifted)
    and @position + text.size <= Int.max_value()
  claim @format == old @format and adds_bytes(@rules(), old @seen, @reading_of(all), old out, out)
  claim if succeeds { @has_read(all) }
  claim if fails fault { @would_find(all, fault) }

  proof cleaned_joins(@rules(), @format.cleaning(), @sifted, text)
  proof positions_are_inside(@rules(), @format.cleaning().cleaned(all))
  skipper.sift(text, edit kept)
  block = Block { start: @position, text, kept_size: kept.size }
  @read(kept, edit out) catch fault {
    proof if @reading_of(all).flaw is some(flaw) {
      place_joins(skipper.set, old @sifted, text, flaw.position)
    }

    fail Fault { ..fault, position: block.locate(skipper, fault.position) }
  }

  @restore_positions(skipper, block)
}

fn Reader.restore_positions(edit self, skipper: Skipper, block: Block) {
  spec all = old @sifted + block.text

  proved require @format.skipper == skipper and @is_valid() and @seen == @reading_of(all)
  proved require block.start == @sifted.size and block.is_sifted_by(skipper)
  claim @format == old @format and @has_read(all)

  proof {
    kept_joins(skipper.set, @sifted, block.text)
    positions_are_inside(@rules(), @format.cleaning().cleaned(all))
    place_joins(skipper.set, @sifted, block.text, content_end(@rules(), @seen) - 1)
    place_joins(skipper.set, @sifted, block.text, @seen.padding_start)
    place_joins(skipper.set, @sifted, block.text, @seen.position - 1)
    place_joins(skipper.set, @sifted, block.text, @seen.position - @rules().newline.size)
  }

  @sifted = proof_only(all)
  @position = block.start + block.text.size
  if @group_size > 0 { @content_end = block.locate(skipper, @content_end - 1) + 1 }
  if @padding_start is some(start) { @padding_start = block.locate(skipper, start) }
  match @pending_break {
    some(:half(start)) => @pending_break = :half(block.locate(skipper, start))
    some(:early(start)) => @pending_break = :early(block.locate(skipper, start))
    none => {}
  }
}

// Part of a text as it was given, which begins at the position `start`.
type Block { start: Position, text: [u8], kept_size: Size }

spec fn Block.is_sifted_by(self, skipper: Skipper) -> Bool {
  @kept_size == skipper.set.kept(@text).size and @start + @text.size <= Int.max_value()
}

// A position before the block already points into the text as it was given.
fn Block.locate(self, skipper: Skipper, position: Int) -> Int {
  proved require @is_sifted_by(skipper) and position < @start + @kept_size
  claim result
    == if position < @start {
      position
    } else {
      @start + skipper.set.place(@text, position - @start)
    }

  if position < @start { return position }

  // The search starts from the end, which is where a sound text's unfinished group is.
  at = position - @start
  var place: Size = @text.size, left = @kept_size
  while left > at {
    decreases place
    invariant place <= @text.size and at <= left and left == skipper.set.kept(@text[..place]).size
    invariant skipper.set.place(@text[..place], at) == skipper.set.place(@text, at)

    place -= 1
    if not skipper.skips(@text[place]) { left -= 1 }
  }

  @start + place
}
