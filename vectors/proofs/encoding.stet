part of encoding

// The lemmas that the claims of the vector encoder rest on.

proof fn held_value(held: u64, left: Int, bits: Bits, bytes: [u8], at: Int, count: Int) {
  require 0 <= left < 8, 0 <= at < bytes.size, count >= 0, (count + 1) * bits + left == 8 * at + 8
  require u8.wrap(held) == bytes[at], u8.wrap(held >> 8) == item(bytes, at - 1)
  claim ((held >> left) & 63) % (1 << bits) == value_at(bytes, bits, count)
}

proof fn last_held_value(held: u64, left: Int, bits: Bits, bytes: [u8], count: Int) {
  require 0 < left < bits, count >= 0, count * bits + left == 8 * bytes.size
  require u8.wrap(held) == item(bytes, bytes.size - 1)
  claim ((held <<% (bits - left)) & 63) % (1 << bits) == value_at(bytes, bits, count)
}

// The value that a lane finds in its pair of lanes.
spec fn paired_value(row: [u8], bits: Bits, lane: Int) -> u8 {
  require lane >= 0

  low = item(row, lane / 2 * 2)
  high = item(row, lane / 2 * 2 + 1)
  bits_of(high, low, lane / 2 * 2 * bits % 8 + lane % 2 * bits, bits)
}

// A lane finds the value of character `at`, if its pair has the bytes that `source_of` names.
proof fn pair_has_value(row: [u8], lane: Int, bytes: [u8], bits: Bits, at: Int) {
  require lane >= 0, at >= 0, lane % 8 == at % 8
  require item(row, lane / 2 * 2 + 1) == item(bytes, at / 2 * bits / 4)
  require bits == 4 or item(row, lane / 2 * 2) == item(bytes, at / 2 * bits / 4 + 1)
  claim paired_value(row, bits, lane) == value_at(bytes, bits, at)
}

proof fn pairs_have_values(row: [u8], bytes: [u8], bits: Bits, first: Int) {
  require 0 <= first <= 64, first % 8 == 0, row.size <= 64, row.size % 2 == 0
  require every k in 0..row.size {
    bits == 4 and k % 2 == 0 or row[k] == item(bytes, source_of(first + k, bits))
  }

  claim every k in 0..row.size {
    paired_value(row, bits, k) == value_at(bytes, bits, first + k)
  } by {
    pair_has_value(row, k, bytes, bits, first + k)
  }
}

proof fn shape_holds(bits: Bits) {
  spec shape = shapes[bits - 4]

  claim every k in 0..64 { shape.in_cell[k] == 0x70 + k % 16 / 2 * bits / 4 + 1 - k % 2 }

  claim every k in 0..64 { shape.in_step[k] == 0x80 + k / 2 * bits / 4 + 1 - k % 2 }

  claim every k in 0..64 {
    shape.in_full_step[k]
      == k % 16 / 2 * bits / 4 + 1 - k % 2 + if k < 48 { 0 } else { 16 - 2 * bits }
  }

  claim every k in 0..64 { shape.first_bytes[k] == k * bits / 8 }
  claim every k in 0..32 { shape.first_factors[k] == 1 << (bits + 2 * bits * k % 8) }

  claim every k in 0..32 {
    shape.second_factors[k] == 1 << (2 * bits - 8 + 2 * bits * k % 8)
  }
}

// A step's characters are those of the whole text from `count` on.
proof fn characters_move(plan: Plan, bytes: [u8], filler: u8, from: Int, to: Int, count: Int) {
  require 0 <= from <= to <= bytes.size, count >= 0, count % 8 == 0, count * plan.bits == 8 * from
  require to == bytes.size or to == from + 8 * plan.bits
  claim every at in count..count + 64 {
    plan.character_at(bytes, filler, at) == plan.character_at(bytes[from..to], filler, at - count)
  } by {
    cases plan.bits
  }
}

proof fn index_finds_byte(bits: Bits, lane: Int, at: Int, left: u8, index: u8, size: Int) {
  require 0 <= lane < 64,
    0 <= at < 64,
    lane % 16 == at % 16,
    left <= 8 * bits,
    left <= size,
    16 <= size
  require index == max(shapes[bits - 4].in_cell[lane], shapes[bits - 4].in_step[at] -% left)
  claim (index < 128) == (source_of(at, bits) < left), source_of(at, bits) >= 0
  claim if index < 128 {
    min(size - left + at / 16 * 2 * bits, size - 16) + index % 16
      == size - left + source_of(at, bits)
  }

  shape_holds(bits)
}
