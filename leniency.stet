part of printable

// A lenient format's text is cleaned a block at a time, and each block is then read strictly.

pub type LeniencyError = meanings.LeniencyError

// Returns a format that writes the same text, but reads with these settings, in place of any that
// this one has. With them, many texts stand for the same bytes.
//
// - `skipped`: ASCII characters that may come anywhere, and mean nothing. If they include the line
//   break, lines of any length are read.
// - `stand_ins`: pairs of a printable ASCII character and the one of the alphabet that it's read
//   as.
// - `either_case`: the letters of the alphabet and the stand-ins are read in their other case too.
pub fn Format.with_leniency(
  self,
  skipped: Str = "",
  stand_ins: [(Char, Char)] = [],
  either_case: Bool = false,
) -> Format fails LeniencyError {
  claim never panics
  claim terminates

  assigned = meanings.assign(
    @decoding.values,
    @padding.character(),
    skipped.char_list(),
    stand_ins,
    either_case,
  )

  (skips_cr, skips_lf) = (assigned['\r'] == :skipped, assigned['\n'] == :skipped)
  if @layout is not none and @line_break is :crlf and skips_cr != skips_lf {
    fail :half_of_line_break(if skips_cr { '\r' } else { '\n' })
  }

  Format { ..self, cleaner: Cleaner.find(cleaning_table(assigned)) }
}

fn cleaning_table(assigned: meanings.Meanings) -> [u8; 128] {
  var table = [u8(0); 128]
  for character, meaning in assigned {
    table[character] = match meaning {
      some(:member(member)) => member
      some(:skipped) => cleaning.dropped
      some(:padding) | none => u8(character)
    }
  }

  table
}

// Reads a piece of text as it was given. `cleaned` is scratch space.
inline fn Reader.read_piece(edit self, text: [u8], edit cleaned: List<u8>, edit out: List<u8>)
    fails Fault {
  match @format.cleaner {
    some(cleaner) => @read_leniently(cleaner, text, edit cleaned, edit out)
    none => @read(text, edit out)
  }
}

fn Reader.read_leniently(
  edit self,
  cleaner: Cleaner,
  text: [u8],
  edit cleaned: List<u8>,
  edit out: List<u8>,
) fails Fault {
  var at: Size = 0
  while at < text.size {
    block = text[at..].first_items(block_characters)
    @read_block(cleaner, block, edit cleaned, edit out)
    at += block.size
  }
}

// While a block is read, the positions from its start on count cleaned characters. Those that
// outlast it are then moved to where the block has them, so nothing of it needs to be kept.
fn Reader.read_block(
  edit self,
  cleaner: Cleaner,
  text: [u8],
  edit cleaned: List<u8>,
  edit out: List<u8>,
) fails Fault {
  cleaner.clean(text, edit cleaned)
  block = Block { start: @position, text, cleaned_size: cleaned.size }
  @read(cleaned, edit out) catch fault {
    fail Fault { ..fault, position: block.locate(cleaner, fault.position) }
  }

  @restore_positions(cleaner, block)
}

fn Reader.restore_positions(edit self, cleaner: Cleaner, block: Block) {
  @position = block.start + block.text.size
  if @group_size > 0 { @content_end = block.locate(cleaner, @content_end - 1) + 1 }
  if @padding_start is some(start) { @padding_start = block.locate(cleaner, start) }
  match @pending_break {
    some(:half(start)) => @pending_break = :half(block.locate(cleaner, start))
    some(:early(start)) => @pending_break = :early(block.locate(cleaner, start))
    none => {}
  }
}

// Part of a text as it was given, which begins at the position `start`.
type Block { start: Position, text: [u8], cleaned_size: Size }

// A position before the block already points into the text as it was given.
fn Block.locate(self, cleaner: Cleaner, position: Int) -> Int {
  if position < @start { return position }
  @start + cleaner.locate(@text, @cleaned_size, position - @start)
}
