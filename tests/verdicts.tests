import printable { Format }
import ./streams

// Returns the bytes or the fault in words, once the whole text and any three pieces of it have
// agreed on that.
pub fn verdict(format: Format, text: Str) -> Text {
  outcome = streams.decode(format, text, List.filled(text.size, Size(1)))
  expect streams.is_whole_decoding(format, text, outcome)
  for first in 0..=text.size {
    for second in first..=text.size {
      expect streams.decode(format, text, [first, second - first, text.size - second]) == outcome
    }
  }

  if outcome.fault is some(fault) { "{fault}" } else { outcome.bytes.utf8_lossy() }
}
