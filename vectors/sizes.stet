// The sizes of a group and of a padded text.

import ../model/groups { Bits }

// A group is the fewest characters that stand for a whole number of bytes. It's 2 characters for 1
// byte in an alphabet of 16, 8 for 5 in one of 32, and 4 for 3 in one of 64.
pub inline fn group_bytes(bits: Bits) -> Int {
  if bits == 4 { 1 } else if bits == 5 { 5 } else { 3 }
}

pub inline fn group_characters(bits: Bits) -> Int { 8 * group_bytes(bits) / bits }

pub const max_group_bytes = 5

// The number of characters in a group, or 1 for a text that isn't filled out.
pub type PaddedTo = u8 where it == 1 or it == 2 or it == 4 or it == 8

pub inline fn padded_size(characters: Size, padded_to: PaddedTo) -> Int {
  claim result == (characters + padded_to - 1) / padded_to * padded_to

  (characters + padded_to - 1) & -Int(padded_to)
}
