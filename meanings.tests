const hex = "0123456789ABCDEF"

fn meaning_of(character: Ascii) -> Meaning? {
  assign(hex, 'x', ['-', 'y'], [('O', '0'), ('@', 'A')], true)[character]
}

// Only the letters of the alphabet and of the stand-ins have another case.
test meaning_of {
  'A' => :member('A')
  'a' => :member('A')
  'O' => :member('0')
  'o' => :member('0')
  '@' => :member('A')
  '`' => none
  'x' => :padding
  'X' => none
  'y' => :skipped
  'Y' => none
  'g' => none
}

test "a character may be given one meaning twice, but not two meanings" {
  expect assign(hex, '=', [' ', ' '], [('a', 'A'), ('A', 'A')], true) succeeds
  expect assign(hex, '=', [], [('a', 'B')], false) succeeds
  expect assign(hex, '=', [], [('a', 'B')], true) fails :two_meanings('a')
}
