import random
import ../tests/samples

fn expect_right_for_each_byte<T: Translator<lanes>, lanes>(translator: T, alphabet: Str) {
  for first in 0..256 by lanes {
    var row = [u8(0); lanes], marks = [u8(0); lanes]
    for k in 0..lanes { row[k] = u8(first + k) }
    translator.translate(edit row, edit marks)
    for k in 0..lanes {
      is_stray = ((strays<T, lanes>(translator, marks) >> k) & 1) == 1
      value: Int? = if is_stray { none } else { Int(row[k]) }
      expect value == alphabet.bytes.find(u8(first + k))
    }
  }
}

test "each translator gives every byte its value, or marks it as a stray" (seed: u64) {
  var rng = random.new(seed)
  for alphabet in [
    samples.any_alphabet(edit rng),
    samples.alphabets[rng.below(samples.alphabets.size)],
  ] {
    values = Values.new(alphabet)
    expect_right_for_each_byte<Values, 64>(values, alphabet)
    expect_right_for_each_byte<Tables, 32>(Tables.new(values), alphabet)
    if FewTables.find(alphabet, values) is some(tables) {
      expect_right_for_each_byte<FewTables, 32>(tables, alphabet)
    }

    if Ranges.find(alphabet, values) is some(ranges) {
      expect_right_for_each_byte<Ranges, 32>(ranges, alphabet)
    }
  }
}

test "few tables take an alphabet that spans up to 47 characters, wherever it lies" {
  (first, last) = each((32, 78), (32, 79), (80, 126), (79, 126), (111, 126))
  alphabet = (List.filled_by(15, at => u8(first + at)) + [u8(last)]).utf8_lossy()
  found = FewTables.find(alphabet, Values.new(alphabet))
  expect (found is not none) == (last - first < 47)
  if found is some(tables) { expect_right_for_each_byte<FewTables, 32>(tables, alphabet) }
}

test "range tables are refused if they would misread a byte" {
  alphabet = "0123456789ABCDEF"
  values = Values.new(alphabet)
  found = Ranges.find(alphabet, values) else panic("it's two ranges")
  expect Ranges.checked(found.by_column, found.by_line, found.offsets, values) is not none

  // These take `:` for a digit, read `0` as 1, and take bytes from 128 for something.
  var by_column = copy found.by_column, by_line = copy found.by_line
  by_column[10] = by_column[9]
  by_line[8] = by_line[3]
  var offsets = copy found.offsets
  for edit offset in offsets { offset = offset +% 1 }
  expect Ranges.checked(by_column, found.by_line, found.offsets, values) is none
  expect Ranges.checked(found.by_column, found.by_line, offsets, values) is none
  expect Ranges.checked(found.by_column, by_line, found.offsets, values) is none
}
