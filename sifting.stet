part of printable

// Reads the text of a format that skips characters. They're taken out a block at a time, what's
// kept is read like any other text, and positions are then moved to where the given text has them.

// `kept` is scratch space for the characters of a block that aren't skipped.
type Sifter { skipper: Skipper, kept: List<u8> = [] }

// Gives `reader` the characters of `text` that aren't skipped.
fn Sifter.read(edit self, edit reader: Reader, text: [u8], edit out: List<u8>) fails Fault {
  spec all = old reader.sifted + text

  proved require reader.format.skipper == @skipper
    and reader.has_read(reader.sifted)
    and reader.position + text.size <= max_text_size
  claim @skipper == old @skipper and reader.format == old reader.format
  claim adds_bytes(reader.rules(), old reader.seen, reader.reading_of(all), old out, out)
  claim if succeeds { reader.has_read(all) }
  claim if fails fault { reader.would_find(all, fault) }

  var at: Size = 0
  while at < text.size {
    decreases text.size - at
    invariant at <= text.size and @skipper == old @skipper and reader.format == old reader.format

    // Between blocks, every position points into the text as it was given.
    invariant reader.has_read(old reader.sifted + text[..at])
    invariant adds_bytes(reader.rules(), old reader.seen, reader.seen, old out, out)

    block = text[at..].first_items(block_characters)
    spec rest = text[at + block.size..]
    prove reader.sifted + block + rest == all
    proof cleaned_joins(reader.rules(), reader.format.cleaning(), reader.sifted + block, rest)
    @read_block(edit reader, block, edit out)
    at += block.size
  }
}

// While a block is read, the positions from its start on count only the kept characters. Those that
// outlast it are then moved to where the block has them, so the block needn't be stored.
fn Sifter.read_block(edit self, edit reader: Reader, text: [u8], edit out: List<u8>) fails Fault {
  spec all = old reader.sifted + text

  proved require reader.format.skipper == @skipper
    and reader.has_read(reader.sifted)
    and reader.position + text.size <= max_text_size
  claim @skipper == old @skipper and reader.format == old reader.format
  claim adds_bytes(reader.rules(), old reader.seen, reader.reading_of(all), old out, out)
  claim if succeeds { reader.has_read(all) }
  claim if fails fault { reader.would_find(all, fault) }

  proof cleaned_joins(reader.rules(), reader.format.cleaning(), reader.sifted, text)
  proof positions_are_inside(reader.rules(), reader.format.cleaning().cleaned(all))
  @skipper.sift(text, edit @kept)
  block = Block { start: reader.position, text, kept_size: @kept.size }
  reader.read(@kept, edit out) catch fault {
    proof if reader.reading_of(all).flaw is some(flaw) {
      place_joins(@skipper.set, old reader.sifted, text, flaw.position)
    }

    fail Fault { ..fault, position: block.locate(@skipper, fault.position) }
  }

  reader.restore_positions(@skipper, block)
}

fn Reader.restore_positions(edit self, skipper: Skipper, block: Block) {
  spec all = old @sifted + block.text

  proved require @format.skipper == skipper and @is_valid() and @seen == @reading_of(all)
  proved require block.start == @sifted.size and block.is_sifted_by(skipper)
  claim @format == old @format and @has_read(all)

  proof {
    kept_joins(skipper.set, @sifted, block.text)
    positions_are_inside(@rules(), @format.cleaning().cleaned(all))
    place_joins(skipper.set, @sifted, block.text, content_end(@rules(), @seen) - 1)
    place_joins(skipper.set, @sifted, block.text, @seen.padding_start)
    place_joins(skipper.set, @sifted, block.text, @seen.position - 1)
    place_joins(skipper.set, @sifted, block.text, @seen.position - @rules().newline.size)
  }

  @sifted = proof_only(all)
  @position = block.start + block.text.size
  if @group_size > 0 { @content_end = block.locate(skipper, @content_end - 1) + 1 }
  if @padding_start is some(start) { @padding_start = block.locate(skipper, start) }
  match @pending_break {
    some(:half(start)) => @pending_break = :half(block.locate(skipper, start))
    some(:early(start)) => @pending_break = :early(block.locate(skipper, start))
    none => {}
  }
}

// Part of a text as it was given, which begins at the position `start`.
type Block { start: Position, text: [u8], kept_size: Size }

spec fn Block.is_sifted_by(self, skipper: Skipper) -> Bool {
  @kept_size == skipper.set.kept(@text).size and @start + @text.size <= max_text_size
}

// A position before the block already points into the text as it was given.
fn Block.locate(self, skipper: Skipper, position: Int) -> Int {
  proved require @is_sifted_by(skipper) and position < @start + @kept_size
  claim result
    == if position < @start {
      position
    } else {
      @start + skipper.set.place(@text, position - @start)
    }

  if position < @start { return position }

  // The search starts from the end, which is where a sound text's unfinished group is.
  at = position - @start
  var place: Size = @text.size, left = @kept_size
  while left > at {
    decreases place
    invariant place <= @text.size and at <= left and left == skipper.set.kept(@text[..place]).size
    invariant skipper.set.place(@text[..place], at) == skipper.set.place(@text, at)

    place -= 1
    if not skipper.skips(@text[place]) { left -= 1 }
  }

  @start + place
}
