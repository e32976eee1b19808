// The ways to turn a row of characters into their values.

import masks
import ../model/alphabets { Alphabet, value_of }
import ./lookup { Chain, Table, looked_up, lookup_row }
import ./values { Values }

// Looking for strays in every row would take as long as translating it. So `translate` only leaves
// a mark in each lane that had one, and `strays` reads the marks of any number of rows. They start
// as zeros.
internal trait Translator<lanes> {
  // The characters that it reads.
  spec letters(self) -> Alphabet

  translate(self, edit row: [u8; lanes], edit marks: [u8; lanes])
    proved require are_marks(marks)
    claim are_marks(marks)
    claim every k in 0..lanes {
      if not means_stray(marks[k], lanes) {
        not means_stray((old marks)[k], lanes)
          and row[k] < 64
          and row[k] == value_of(@letters(), (old row)[k])
      }
    }

  // Says whether a lane has had a character that isn't in the alphabet.
  is_stray(self, mark: u8) -> Bool
    claim if lanes == 64 or mark < 128 { result == means_stray(mark, lanes) }
}

pub spec fn means_stray(mark: u8, lanes: Int) -> Bool {
  mark >= if lanes == 64 { 128 } else { stray_mark }
}

pub spec fn are_marks(marks: [u8]) -> Bool {
  marks.size == 64 or every mark in marks { mark < 128 }
}

pub spec fn is_clear(marks: [u8]) -> Bool {
  every mark in marks { not means_stray(mark, marks.size) }
}

// Returns a mask of the lanes that have had a stray.
internal inline fn strays<T: Translator<lanes>, lanes>(translator: T, marks: [u8; lanes]) -> u64 {
  proved require are_marks(marks)
  claim every k in 0..64 {
    has_bit(result, k) == (k < lanes and means_stray(marks[k], lanes))
  }

  claim if result == 0 { is_clear(marks) }

  if lanes == 32 {
    masks.bitmask_x32(k => translator.is_stray(marks[k % lanes]))
  } else {
    masks.bitmask_x64(k => translator.is_stray(marks[k % lanes]))
  }
}

// With AVX2, a mark of this or more means a stray.
const stray_mark: u8 = 124

// The comparison is signed because x86 has no unsigned one.
inline fn is_narrow_stray(mark: u8) -> Bool { i8.wrap(mark) > i8(stray_mark - 1) }

// Picture the characters in a grid, with their high four bits as the line and their low four as the
// column. A run is the characters of one line that are the same distance from their values, as A-O
// are. This suits an alphabet whose runs cover no more than five different sets of columns.
//
// Each of those sets has one of the bits 2 to 6. It's 0 in the entries of the set's columns, and of
// the lines that have such a run. So a character's two entries, joined by `|`, have one of those
// bits clear if it's in the alphabet, and none if it isn't. Bits 0 and 1 are a tag that comes from
// the line. With bits 2 and 3, that picks the distance from `offsets`.
pub type Ranges { by_column: Table, by_line: Table, offsets: Table, alphabet: ProofOnly<Alphabet> }
  claim every character: u8 {
    is_right(@by_column, @by_line, @offsets, @alphabet, character)
  }

// If a character isn't marked as a stray, its distance leads to its value.
spec fn is_right(
  by_column: Table,
  by_line: Table,
  offsets: Table,
  alphabet: Alphabet,
  character: u8,
) -> Bool {
  found = looked_up(by_column, character) | by_line[character >> 4]
  value = character +% offsets[found % 16]
  found < 128 and (found >= stray_mark or value < 64 and value == value_of(alphabet, character))
}

const max_column_sets = 5

type Line = u8 where it < 8

data Run { line: Line, offset: u8, columns: u16 }

// `characters` are all those that have a value: the alphabet's, and any that stand in for them.
pub fn Ranges.find(characters: [u8], values: Values) -> Ranges? {
  require characters.is_ascii()
  claim if result is some(ranges) { ranges.letters() == values.alphabet }

  var runs = List<Run>(), column_sets = List<u16>()
  for character in characters {
    line = character >> 4
    offset = values.table[character] -% character
    column = u16(1) << (character & 15)
    if edit runs.first_where(run => run.line == line and run.offset == offset) is some(run) {
      run.columns |= column
    } else {
      // The runs of one line all have different columns.
      if runs.count(run => run.line == line) == max_column_sets { return none }
      runs.push(Run { line, offset, columns: column })
    }
  }

  for at, run in runs {
    invariant are_listed(runs[..at], column_sets)

    column_sets.push_unique(run.columns)
  }

  if column_sets.size > max_column_sets { return none }

  // What matters is which two sets have the bits that help to pick a distance.
  column_sets.grow_to(max_column_sets, 0)
  for first in 0..max_column_sets {
    for second in first + 1..max_column_sets {
      var ordered = copy column_sets
      ordered.swap(0, first)
      ordered.swap(1, second)
      if Ranges.arrange(runs, ordered, values) is some(ranges) { return ranges }
    }
  }

  none
}

spec fn are_listed(runs: [Run], column_sets: [u16]) -> Bool {
  every run in runs { column_sets.has(run.columns) }
}

// Gives the sets their bits in order, and each line the first tag at which its distances fit.
fn Ranges.arrange(runs: [Run], column_sets: [u16], values: Values) -> Ranges? {
  proved require column_sets.size == max_column_sets and are_listed(runs, column_sets)
  claim if result is some(ranges) { ranges.alphabet == values.alphabet }

  var by_column = [stray_mark; 16], by_line = [stray_mark; 16], offsets: [u8?; 16] = [none; 16]
  for run in runs {
    for column in 0..16 {
      if ((run.columns >> column) & 1) == 1 { by_column[column] &= mark_of(run, column_sets) }
    }

    by_line[run.line] &= mark_of(run, column_sets)
  }

  for line in 0..8 {
    by_line[line] |= try place_offsets(
      runs.filter(run => run.line == line),
      column_sets,
      edit offsets,
    )
  }

  var distances = [u8(0); 16]
  for k in 0..16 { distances[k] = offsets[k] else 0 }
  Ranges.checked(by_column, by_line, distances, values)
}

// The search isn't proved, so its tables are tried on every byte before they're used.
simd fn Ranges.checked(
  by_column: Table,
  by_line: Table,
  offsets: Table,
  values: Values,
) -> Ranges? {
  claim if result is some(ranges) { ranges.alphabet == values.alphabet }

  var wrong = [u8(0); 16]
  for line in 0..8 {
    invariant if wrong == [0; 16] {
      every character in 0..16 * line {
        is_right(by_column, by_line, offsets, values.alphabet, u8(character))
      }
    }

    var found = [u8(0); 16]
    for k in 0..16 { found[k] = by_column[k] | by_line[line] }
    distances = lookup_row(offsets, found)
    for k in 0..16 {
      value = u8(16 * line + k) +% distances[k]
      is_wrong = found[k] < stray_mark and (value >= 64 or value != values.table[16 * line + k])
      wrong[k] |= if is_wrong { 1 } else { found[k] & 128 }
    }
  }

  if wrong != [0; 16] or by_line[8..].any(entry => entry != stray_mark) { return none }
  Ranges { by_column, by_line, offsets, alphabet: proof_only(values.alphabet) }
}

// Returns what a run's characters find, apart from their line's tag.
fn mark_of(run: Run, column_sets: [u16]) -> u8 {
  proved require column_sets.size == max_column_sets and column_sets.has(run.columns)

  stray_mark ^ (u8(4) << (column_sets.find(run.columns) else panic("each run's set is listed")))
}

// Adds the distances of one line's runs, and returns the tag that it chose for them.
fn place_offsets(runs: [Run], column_sets: [u16], edit offsets: [u8?; 16]) -> u8? {
  proved require column_sets.size == max_column_sets and are_listed(runs, column_sets)

  for tag in 0..4 {
    var tried = copy offsets, fits = true
    for run in runs {
      edit slot = tried[(mark_of(run, column_sets) | u8(tag)) & 15]
      if (slot else run.offset) != run.offset { fits = false }
      slot = run.offset
    }

    if fits {
      offsets = tried
      return u8(tag)
    }
  }

  none
}

pub Ranges is Translator<32> {
  spec fn letters(self) -> Alphabet { @alphabet }

  inline fn translate(self, edit row: [u8; 32], edit marks: [u8; 32]) {
    var lines = [u8(0); 32], found = [u8(0); 32]
    for k in 0..32 { lines[k] = row[k] >> 4 }
    by_column = lookup_row(@by_column, row)
    by_line = lookup_row(@by_line, lines)
    for k in 0..32 { found[k] = by_column[k] | by_line[k] }
    offsets = lookup_row(@offsets, found)
    for k in 0..32 { row[k] = row[k] +% offsets[k] }
    for k in 0..32 { marks[k] = max(marks[k], found[k]) }
  }

  inline fn is_stray(self, mark: u8) -> Bool { is_narrow_stray(mark) }
}

// Holds 127 minus each printable character's value. Any other character finds 0, and so gets 127.
pub type Tables { chain: Chain<6>, alphabet: ProofOnly<Alphabet> }
  claim every at in 0..96 { is_entry(@chain.entry(at), @alphabet, u8(' ' + at)) }

pub fn Tables.new(values: Values) -> Tables {
  claim result.letters() == values.alphabet

  Tables {
    chain: Chain<6>.new(at => entry_for(u8(' ' + at), values)),
    alphabet: proof_only(values.alphabet),
  }
}

pub Tables is Translator<32> {
  spec fn letters(self) -> Alphabet { @alphabet }

  inline fn translate(self, edit row: [u8; 32], edit marks: [u8; 32]) {
    read_entries(@chain.get_row(row, first: ' ', used: 6), edit row, edit marks)
  }

  inline fn is_stray(self, mark: u8) -> Bool { is_narrow_stray(mark) }
}

// The same with half as many tables, for an alphabet whose characters lie close together. The last
// entry is for everything after them.
pub type FewTables { first: i8, chain: Chain<3>, alphabet: ProofOnly<Alphabet> }
  claim @first >= 0 and @chain.entry(last_entry) == 0
  claim every at in 0..last_entry { is_entry(@chain.entry(at), @alphabet, u8(@first + at)) }

const last_entry = 47

internal fn FewTables.find(characters: [u8], values: Values) -> FewTables? {
  require characters.is_ascii()
  proved require values.are_all_in(characters)
  claim if result is some(tables) { tables.letters() == values.alphabet }

  first = try characters.min()
  if characters.any(character => character - first >= last_entry) { return none }
  FewTables {
    first: i8(first),
    chain: Chain<3>.new(at => entry_for(u8(first + at), values)),
    alphabet: proof_only(values.alphabet),
  }
}

pub FewTables is Translator<32> {
  spec fn letters(self) -> Alphabet { @alphabet }

  inline fn translate(self, edit row: [u8; 32], edit marks: [u8; 32]) {
    for k in 0..32 {
      row[k] = u8.wrap(min(i8.wrap(row[k]).saturating_sub(@first), last_entry))
    }

    entries = @chain.get_row(row, first: 0, used: 3)
    prove every k in 0..32 {
      entries[k] == 0 or is_entry(entries[k], @alphabet, (old row)[k])
    } by {
      if row[k] < last_entry { prove (old row)[k] == @first + row[k] }
    }

    prove every k in 0..32 {
      (entries[k] ^ 127) == 127
        or (entries[k] ^ 127) < 64 and (entries[k] ^ 127) == value_of(@alphabet, (old row)[k])
    }

    read_entries(entries, edit row, edit marks)
  }

  inline fn is_stray(self, mark: u8) -> Bool { is_narrow_stray(mark) }
}

spec fn is_entry(entry: u8, alphabet: Alphabet, character: u8) -> Bool {
  entry == 127 - min(value_of(alphabet, character), 127)
}

fn entry_for(character: u8, values: Values) -> Ascii { 127 - (values.get(character) else 127) }

inline fn read_entries(entries: [Ascii; 32], edit row: [u8; 32], edit marks: [u8; 32]) {
  for k in 0..32 { row[k] = entries[k] ^ 127 }
  for k in 0..32 { marks[k] |= row[k] }
}

// A stray either has its top bit set, or finds an entry that has.
pub Values is Translator<64> {
  spec fn letters(self) -> Alphabet { @alphabet }

  inline fn translate(self, edit row: [u8; 64], edit marks: [u8; 64]) {
    characters = copy row
    for k in 0..64 { row[k] = @table[characters[k] & 127] }
    for k in 0..64 { marks[k] |= row[k] | characters[k] }
  }

  inline fn is_stray(self, mark: u8) -> Bool { mark >= 128 }
}
