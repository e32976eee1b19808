// Loads, shuffles and table lookups that each take about one vector instruction.

pub type Table = [u8; 16]

// A cell is 16 lanes of a row. This loads each one from its own place.
pub inline fn load_cells<lanes>(bytes: [u8], start_of: fn(Int) -> Int) -> [u8; lanes] {
  var row = [u8(0); lanes]
  for cell in 0..lanes / 16 {
    start = start_of(cell)
    for k in 0..16 { row[16 * cell + k] = bytes[start + k] }
  }

  row
}

// Returns where to load four cells that are `stride` apart, from `at` in an input of `size`. One
// that would reach past the end is moved back to end with it.
//
// A loop here would cost each short encoding some instructions. Each `last_step` takes this array,
// and not a closure as `load_cells` does, because its `proved require` has to name the starts. If
// that called a closure, a program that says `must not panic` couldn't use the package.
pub inline fn cell_starts(at: Size, stride: Size, size: Size) -> [Int; 4] {
  last = size - 16
  [min(at, last), min(at + stride, last), min(at + 2 * stride, last), min(at + 3 * stride, last)]
}

pub inline fn store_cells<lanes>(row: [u8; lanes], edit bytes: [u8], start_of: fn(Int) -> Int) {
  for cell in 0..lanes / 16 {
    start = start_of(cell)
    for k in 0..16 { bytes[start + k] = row[16 * cell + k] }
  }
}

pub inline fn cell_of<lanes>(row: [u8; lanes], cell: Int) -> [u8; 16] {
  var bytes = [u8(0); 16]
  for k in 0..16 { bytes[k] = row[16 * cell + k] }
  bytes
}

// This is exactly what x86's byte shuffle does. Each lane looks in its own cell, by the low four
// bits of its index, and finds 0 if that's 128 or more.
pub inline fn shuffle_cells<lanes>(row: [u8; lanes], indexes: [u8; lanes]) -> [u8; lanes] {
  claim every k in 0..lanes {
    result[k] == if indexes[k] < 128 { row[k / 16 * 16 + indexes[k] % 16] } else { 0 }
  }

  var shuffled = [u8(0); lanes]
  for k in 0..lanes {
    shuffled[k] = if indexes[k] < 128 { row[(k & (lanes - 16)) + Int(indexes[k] & 15)] } else { 0 }
  }

  shuffled
}

// The same, with one table for every lane. If that's indexed directly, the compiler sometimes needs
// several instructions.
pub inline fn lookup_row<lanes>(table: Table, indexes: [u8; lanes]) -> [u8; lanes] {
  claim every k in 0..lanes { result[k] == looked_up(table, indexes[k]) }

  var row = [u8(0); lanes]
  for k in 0..lanes { row[k] = table[k % 16] }
  shuffle_cells(row, indexes)
}

pub spec fn looked_up(table: Table, index: u8) -> u8 {
  if index < 128 { table[index % 16] } else { 0 }
}

// A longer table, cut into `count` small ones. Each holds its entries xor those of the one before.
// An index that lies before a table goes negative and finds 0 there, so the xor of all the lookups
// leaves just the entry that was asked for. That's cheaper than choosing among them.
pub type Chain<count> { tables: [[Ascii; 16]; count] }

// The xor of the first `used` tables' entries in one column.
spec fn Chain.column(self, column: Int, used: Int) -> u8 {
  require 0 <= column < 16, used <= count
  decreases used
  claim result < 128

  if used <= 0 { 0 } else { @column(column, used - 1) ^ @tables[used - 1][column] }
}

pub spec fn Chain.entry(self, index: Int) -> u8 {
  require 0 <= index < 16 * count

  @column(index % 16, index / 16 + 1)
}

pub fn Chain.new(entry: fn(Int) -> Ascii) -> Chain<count> {
  claim every index in 0..16 * count { result.entry(index) == entry(index) }

  var tables = [[Ascii(0); 16]; count]
  for index in 0..16 * count {
    before: Ascii = if index < 16 { 0 } else { entry(index - 16) }
    tables[index / 16][index % 16] = entry(index) ^ before
  }

  Chain { tables }
}

// Returns each lane's entry at `index - first`, or 0 if its index is less than `first` or over 127.
// Only the first `used` tables are read, and the result means nothing for an index beyond them.
internal inline fn Chain.get_row<count, lanes>(
  self,
  indexes: [u8; lanes],
  first: u8,
  used: Int,
) -> [Ascii; lanes] {
  proved require 0 < used <= count, first + 16 * used <= 128
  claim every k in 0..lanes {
    if first <= indexes[k] < first + 16 * used { result[k] == @entry(indexes[k] - first) }
  }

  claim every k in 0..lanes {
    if indexes[k] < first or indexes[k] >= 128 { result[k] == 0 }
  }

  var entries = [Ascii(0); lanes], table = [Ascii(0); lanes], inside = [u8(0); lanes]
  for at in 0..used {
    invariant every k in 0..lanes {
      entries[k]
        == if first <= indexes[k] < 128 {
          @column((indexes[k] - first) % 16, min(at, (indexes[k] - first) / 16 + 1))
        } else {
          0
        }
    }

    for k in 0..lanes { table[k] = @tables[at][k % 16] }
    start = i8(first + 16 * at)
    for k in 0..lanes {
      inside[k] = if start == 0 {
        indexes[k]
      } else {
        u8.wrap(i8.wrap(indexes[k]).saturating_sub(start))
      }
    }

    for k in 0..lanes {
      entries[k] ^= if inside[k] < 128 {
        table[(k & (lanes - 16)) + Int(inside[k] & 15)]
      } else {
        0
      }
    }
  }

  entries
}
