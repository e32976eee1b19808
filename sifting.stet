part of printable

// Reads the text of a format that skips characters. They're taken out a block at a time, what's
// kept is read like any other text, and positions are then moved to where the given text has them.

fn Reader.read_blocks(
  edit self,
  skipper: Skipper,
  text: [u8],
  edit kept: List<u8>,
  edit out: List<u8>,
) fails Fault {
  spec all = old @sifted + text

  proved require @format.skipper == skipper
    and @has_read(@sifted)
    and @position + text.size <= Int.max_value()
  claim @format == old @format and adds_bytes(@rules(), old @seen, @reading_of(all), old out, out)
  claim if succeeds { @has_read(all) }
  claim if fails fault { @would_find(all, fault) }

  var at: Size = 0
  while at < text.size {
    decreases text.size - at

    // Between blocks, every position points into the text as it was given.
    invariant at <= text.size and @format == old @format and @has_read(old @sifted + text[..at])
    invariant adds_bytes(@rules(), old @seen, @seen, old out, out)

    block = text[at..].first_items(block_characters)
    prove @sifted + block + text[at + block.size..] == all
    proof cleaned_joins(@rules(), @format.cleaning(), @sifted + block, text[at + block.size..])
    @read_block(skipper, block, edit kept, edit out)
    at += block.size
  }
}

// While a block is read, the positions from its start on count only the kept characters. Those that
// outlast it are then moved to where the block has them, so the block needn't be stored.
fn Reader.read_block(
  edit self,
  skipper: Skipper,
  text: [u8],
  edit kept: List<u8>,
  edit out: List<u8>,
) fails Fault {
  spec all = old @sifted + text

  proved require @format.skipper == skipper
    and @has_read(@sifted)
    and @position + text.size <= Int.max_value()
  claim @format == old @format and adds_bytes(@rules(), old @seen, @reading_of(all), old out, out)
  claim if succeeds { @has_read(all) }
  claim if fails fault { @would_find(all, fault) }

  proof cleaned_joins(@rules(), @format.cleaning(), @sifted, text)
  proof positions_are_inside(@rules(), @format.cleaning().cleaned(all))
  skipper.sift(text, edit kept)
  block = Block { start: @position, text, kept_size: kept.size }
  @read(kept, edit out) catch fault {
    proof if @reading_of(all).flaw is some(flaw) {
      place_joins(skipper.set, old @sifted, text, flaw.position)
    }

    fail Fault { ..fault, position: block.locate(skipper, fault.position) }
  }

  @restore_positions(skipper, block)
}

fn Reader.restore_positions(edit self, skipper: Skipper, block: Block) {
  spec all = old @sifted + block.text

  proved require @format.skipper == skipper and @is_valid() and @seen == @reading_of(all)
  proved require block.start == @sifted.size and block.is_sifted_by(skipper)
  claim @format == old @format and @has_read(all)

  proof {
    kept_joins(skipper.set, @sifted, block.text)
    positions_are_inside(@rules(), @format.cleaning().cleaned(all))
    place_joins(skipper.set, @sifted, block.text, content_end(@rules(), @seen) - 1)
    place_joins(skipper.set, @sifted, block.text, @seen.padding_start)
    place_joins(skipper.set, @sifted, block.text, @seen.position - 1)
    place_joins(skipper.set, @sifted, block.text, @seen.position - @rules().newline.size)
  }

  @sifted = proof_only(all)
  @position = block.start + block.text.size
  if @group_size > 0 { @content_end = block.locate(skipper, @content_end - 1) + 1 }
  if @padding_start is some(start) { @padding_start = block.locate(skipper, start) }
  match @pending_break {
    some(:half(start)) => @pending_break = :half(block.locate(skipper, start))
    some(:early(start)) => @pending_break = :early(block.locate(skipper, start))
    none => {}
  }
}

// Part of a text as it was given, which begins at the position `start`.
type Block { start: Position, text: [u8], kept_size: Size }

spec fn Block.is_sifted_by(self, skipper: Skipper) -> Bool {
  @kept_size == skipper.set.kept(@text).size and @start + @text.size <= Int.max_value()
}

// A position before the block already points into the text as it was given.
fn Block.locate(self, skipper: Skipper, position: Int) -> Int {
  proved require @is_sifted_by(skipper) and position < @start + @kept_size
  claim result
    == if position < @start {
      position
    } else {
      @start + skipper.set.place(@text, position - @start)
    }

  if position < @start { return position }

  // The search starts from the end, which is where a sound text's unfinished group is.
  at = position - @start
  var place: Size = @text.size, left = @kept_size
  while left > at {
    decreases place
    invariant place <= @text.size and at <= left and left == skipper.set.kept(@text[..place]).size
    invariant skipper.set.place(@text[..place], at) == skipper.set.place(@text, at)

    place -= 1
    if not skipper.skips(@text[place]) { left -= 1 }
  }

  @start + place
}
