// Table lookups that each take one vector instruction.

pub type Table = [u8; 16]

// This is exactly what x86's byte shuffle does to a lane, so it needs no other instruction.
pub inline fn lookup(table: Table, index: u8) -> u8 {
  if index < 128 { table[index & 15] } else { 0 }
}

// A longer table, cut into `count` small ones. Each holds its entries xor those of the one before.
// An index that lies before a table goes negative and finds 0 there, so the xor of all the lookups
// leaves just the entry that was asked for. That's cheaper than choosing among them.
pub type Chain<count> { tables: [Table; count] }

pub fn Chain.new(entry: fn(Int) -> u8) -> Chain<count> {
  var tables = [[u8(0); 16]; count]
  for index in 0..16 * count {
    before = if index < 16 { 0 } else { entry(index - 16) }
    tables[index / 16][index % 16] = entry(index) ^ before
  }

  Chain { tables }
}

// Returns the entry at `index - first`, or 0 if `index` is less than `first`. Only the first `used`
// tables are read, and the result means nothing for an index beyond them.
pub inline fn Chain.get(self, index: u8, first: u8, used: Int) -> u8 {
  var entry: u8 = 0
  for at in 0..used {
    entry ^= lookup(@tables[at], index -% (first +% u8(16 * at)))
  }

  entry
}
