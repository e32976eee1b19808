// These give the package's answer, once they've checked that it's the same whole and in pieces.

import printable { Format }
import ./plain { Outcome }
import ./streams

pub fn written(format: Format, bytes: [u8]) -> Text {
  text = format.encode(bytes)
  for pieces in divisions(bytes.size) { expect streams.encode(format, bytes, pieces) == text.bytes }
  text
}

pub fn outcome(format: Format, text: Str) -> Outcome {
  first = streams.decode(format, text, [text.size])
  expect streams.is_whole_decoding(format, text, first)
  for pieces in divisions(text.size) { expect streams.decode(format, text, pieces) == first }
  first
}

// The bytes or the fault, in words.
pub fn verdict(format: Format, text: Str) -> Text {
  Outcome { bytes, fault } = outcome(format, text)
  if fault is some(found) { "{found}" } else { bytes.utf8_lossy() }
}

// Trying every two cuts takes time in the cube of the size. No case is longer than this, but
// `stet test --thorough` makes much longer inputs by damaging them.
const max_fully_cut = 64

// Returns the sizes of the pieces for taking an input one at a time, and for each way to cut it in
// three. A long input is only cut at its quarters.
fn divisions(size: Size) -> List<List<Size>> {
  step = if size <= max_fully_cut { 1 } else { size / 4 }
  var all: List<List<Size>> = [List.filled(size, Size(1))]
  for first in 0..=size by step {
    for second in first..=size by step { all.push([first, second - first, size - second]) }
  }

  all
}
