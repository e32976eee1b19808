part of encoding

// A short input's time goes on branches that the processor guesses wrong. So the code here is the
// same for every alphabet, and all that differs is read from a table. It makes each row from cells
// of 16 characters, and has no special case for the end of the input.

// An input has to fill one cell's load.
pub const min_short = 16
pub const max_short = 320

// This many bytes fit in 64 characters of any alphabet, so they need no loop.
const max_token = 32

// How the bytes of a row are regrouped for one size of alphabet.
data Shape {
  // Which byte goes to each lane, counted from the start of its cell and of the row. They have 0x70
  // and 0x80 added, for `short_row`.
  in_cell: [u8; 64],
  in_row: [u8; 64],
  // The byte in which each lane's character begins.
  starts: [i8; 64],
  first_factors: [u16; 32],
  second_factors: [u16; 32],
}

const shapes = [shape_for(4), shape_for(5), shape_for(6)]

fn shape_for(bits: Int) -> Shape {
  var shape = Shape {
    in_cell: [0; 64],
    in_row: [0; 64],
    starts: [0; 64],
    first_factors: [0; 32],
    second_factors: [0; 32],
  }

  for k in 0..64 {
    shape.in_cell[k] = u8(0x70 + source_of(k % 16, bits))
    shape.in_row[k] = u8(0x80 + source_of(k, bits))
    shape.starts[k] = i8(k * bits / 8)
  }

  for k in 0..32 {
    shape.first_factors[k] = first_factor(k, bits)
    shape.second_factors[k] = second_factor(k, bits)
  }

  shape
}

// The bits of two neighboring characters never span more than two bytes. Each pair of lanes gets
// those bytes as a big-endian number.
inline fn source_of(lane: Int, bits: Int) -> Int { lane / 2 * bits / 4 + 1 - lane % 2 }

// One multiplication moves a pair's first value to its low byte, and another moves the second to
// its high byte.
inline fn first_factor(pair: Int, bits: Int) -> u16 { u16(1) << (bits + 2 * bits * pair % 8) }

inline fn second_factor(pair: Int, bits: Int) -> u16 {
  u16(1) << (2 * bits - 8 + 2 * bits * pair % 8)
}

// Each byte of the result keeps the bits that `mask` has.
inline fn split_pair(pair: u16, first: u16, second: u16, mask: u8) -> u16 {
  (u16.wrap((u32(pair) * u32(first)) >> 16) & u16(mask)) | ((pair *% second) & (u16(mask) << 8))
}

// 2^16 / bits, rounded up. Multiplying by one of these divides any short size exactly.
const reciprocals: [u16; 7] = [0, 0, 0, 0, 16_384, 13_108, 10_923]

// Returns the number of characters that `size` bytes need.
pub inline fn Plan.character_count(self, size: Size) -> Size {
  require size <= max_short

  ((size * 8 + @bits - 1) * reciprocals[@bits]) >> 16
}

// Returns the characters for `bytes`, filled out to `size` with `filler`.
pub inline fn Plan.short_text(self, bytes: [u8], size: Size, filler: Ascii) -> Text {
  require min_short <= bytes.size <= max_short

  if bytes.size <= max_token {
    if @method is :wide_table { return @wide_token(bytes, size, filler) }
    return @narrow_token(bytes, size, filler)
  }

  var text = List<Ascii>()
  text.reserve_exact((size + 63) & -64)
  @append_rows(bytes, filler, edit text, character => character)
  text.truncate(size)
  Text.of(text)
}

fn Plan.encode_short(self, bytes: [u8], edit out: List<u8>) {
  require min_short <= bytes.size <= max_short

  end = out.size + @character_count(bytes.size)
  @append_rows<u8>(bytes, 0, edit out, character => character)
  out.truncate(end)
}

// A token's last two cells always begin at or after its last 16 bytes.
simd fn Plan.narrow_token(self, bytes: [u8], size: Size, filler: Ascii) -> Text {
  require min_short <= bytes.size <= max_token

  var text = List<Ascii>()
  text.reserve_exact(64)
  last = bytes.size - 16
  front = load_cells<32>(bytes, cell => if cell == 0 { 0 } else { min(2 * @bits, last) })
  back = load_cells<32>(bytes, _ => last)
  text.extend(@short_row(front, i8(bytes.size), filler))
  text.extend(@short_row(back, i8(bytes.size - 4 * @bits), filler))
  text.truncate(size)
  Text.of(text)
}

simd fn Plan.wide_token(self, bytes: [u8], size: Size, filler: Ascii) -> Text {
  require min_short <= bytes.size <= max_token

  var text = List<Ascii>()
  text.reserve_exact(64)
  last = bytes.size - 16
  loaded = load_cells<64>(bytes, cell => if cell == 0 {
    0
  } else if cell == 1 {
    min(2 * @bits, last)
  } else {
    last
  })

  text.extend(@short_row(loaded, i8(bytes.size), filler))
  text.truncate(size)
  Text.of(text)
}

inline fn Plan.append_rows<T: Plain>(
  self,
  bytes: [u8],
  filler: Ascii,
  edit out: List<T>,
  item: fn(Ascii) -> T,
) {
  require min_short <= bytes.size

  if @method is :wide_table {
    @short_rows<T, 64>(bytes, filler, edit out, item)
  } else {
    @short_rows<T, 32>(bytes, filler, edit out, item)
  }
}

// `item` lets this make either bytes or a Text's characters, which then need no check.
simd fn Plan.short_rows<T: Plain, lanes>(
  self,
  bytes: [u8],
  filler: Ascii,
  edit out: List<T>,
  item: fn(Ascii) -> T,
) {
  require min_short <= bytes.size

  var at: Size = 0
  while at < bytes.size {
    left = i8(min(bytes.size - at, 64))
    cells = load_cells<lanes>(bytes, cell => min(at + cell * 2 * @bits, bytes.size - 16))
    characters = @short_row(cells, left, filler)
    var row = [item(filler); lanes]
    for k in 0..lanes { row[k] = item(characters[k]) }
    out.extend(row)
    at += lanes / 8 * @bits
  }
}

// Returns the characters for a row that begins `left` bytes before the end of the input, with
// `filler` in any lanes that those don't reach. A cell that would reach past the end has to hold
// the last 16 bytes instead.
inline fn Plan.short_row<lanes>(
  self,
  cells: [u8; lanes],
  left: i8,
  filler: Ascii,
) -> [Ascii; lanes] {
  // Such a cell's indexes are larger by as much as it moved. Those past the end reach 0x80, and
  // find 0.
  shape = shapes[@bits - 4]
  var indexes = [u8(0); lanes], pairs = [u16(0); lanes / 2], row = [Ascii(0); lanes]
  for k in 0..lanes {
    indexes[k] = max(shape.in_cell[k], shape.in_row[k] -% u8.wrap(left))
  }

  var values = shuffle_cells(cells, indexes)
  mask: u8 = if lanes == 64 { 255 } else { 63 }
  for k in 0..lanes / 2 {
    pair = values.load_le16(2 * k)
    pairs[k] = split_pair(pair, shape.first_factors[k], shape.second_factors[k], mask)
  }

  for k in 0..lanes / 2 { values.store_le16(2 * k, pairs[k]) }
  if lanes == 64 {
    for k in 0..lanes { row[k] = @characters[values[k] & 63] }
  } else {
    row = @chain.get_row(values, first: 0, used: 4)
  }

  for k in 0..lanes {
    row[k] = if shape.starts[k] < left { row[k] } else { filler }
  }

  row
}
