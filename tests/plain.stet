// The plain version that the package is compared with. It takes its input whole, works one bit at a
// time, and calls none of the package's code.

import printable { Fault, LineBreak, Padding }

pub data Settings {
  alphabet: Text,
  padding: Padding = :required('='),
  line_length: Int? = none,
  line_break: LineBreak = :lf,
  separator: Char? = none,
}

fn Settings.bits(self) -> Int {
  if @alphabet.size == 16 { 4 } else if @alphabet.size == 32 { 5 } else { 6 }
}

pub fn Settings.pad(self) -> u8? {
  match @padding {
    :required(pad) | :optional(pad) => pad
    :omitted => none
  }
}

pub fn Settings.newline(self) -> Text {
  if @separator is some(separator) { return "{separator}" }
  if @line_break is :lf { "\n" } else { "\r\n" }
}

pub fn encode(settings: Settings, bytes: [u8]) -> List<u8> {
  var bits = List<Int>()
  for byte in bytes { push_bits(edit bits, byte, 8) }

  while bits.size % settings.bits() != 0 { bits.push(0) }

  var characters = List<u8>()
  for chunk in bits.chunks(settings.bits()) { characters.push(settings.alphabet[number(chunk)]) }
  if settings.pad() is some(pad) {
    while characters.size * settings.bits() % 8 != 0 { characters.push(pad) }
  }

  length = settings.line_length else return characters
  var text = List<u8>()
  for line in characters.chunks(length) {
    if settings.separator is not none and not text.is_empty() { text.extend(settings.newline()) }
    text.extend(line)
    if settings.separator is none { text.extend(settings.newline()) }
  }

  text
}

// If there's a fault, `bytes` has those of the whole groups before it.
pub data Outcome { bytes: List<u8>, fault: Fault? }

pub fn decode(settings: Settings, text: [u8]) -> Outcome {
  (places, layout_fault) = find_content(settings, text)
  data_size = places.find_where(at => text[at] == settings.pad()) else places.size

  var bits = List<Int>()
  for at in places[..data_size] {
    value = settings.alphabet.find(text[at]) else panic("it's content, and not padding")
    push_bits(edit bits, value, settings.bits())
  }

  fault = first_fault(settings, text, places, bits, layout_fault)
  var kept = data_size
  if fault is some(first) {
    kept = places[..data_size].count(at => at < first.position)
    while kept * settings.bits() % 8 != 0 { kept -= 1 }
  }

  Outcome {
    bytes: bits[..kept * settings.bits() / 8 * 8].chunks(8).map(byte => u8(number(byte))),
    fault,
  }
}

// Returns the positions of the data and padding, up to the first stray character or bad line.
fn find_content(settings: Settings, text: [u8]) -> (List<Int>, Fault?) {
  var places = List<Int>(), at = 0, line_start = 0
  while at < text.size {
    is_full = settings.line_length == at - line_start
    if settings.alphabet.bytes.has(text[at]) or text[at] == settings.pad() {
      places.push(at)
      if is_full {
        return (places, Fault { kind: :line_too_long, position: at })
      }

      at += 1
    } else if settings.line_length is not none and text[at..].starts_with(settings.newline()) {
      is_last = at > line_start and text[at..] == settings.newline()
      if not is_full and not is_last {
        return (places, Fault { kind: :misplaced_line_break, position: at })
      }

      at += settings.newline().size
      line_start = at
    } else {
      return (places, Fault { kind: :stray_character, position: at })
    }
  }

  (places, none)
}

fn first_fault(
  settings: Settings,
  text: [u8],
  places: [Int],
  bits: [Int],
  layout_fault: Fault?,
) -> Fault? {
  data_size = bits.size / settings.bits()
  after_data = places[data_size..]
  leftover = bits.last_items(bits.size % 8)

  // The lengths that RFC 4648 gives for a last group, and the padding that goes with each.
  padding_needed: Int? = match (settings.alphabet.size, data_size % 8) {
    (_, 0) | (16, 2 | 4 | 6) | (64, 4) => 0
    (32, 7) | (64, 3 | 7) => 1
    (64, 2 | 6) => 2
    (32, 5) => 3
    (32, 4) => 4
    (32, 2) => 6
    else => none
  }

  has_data_ended = not after_data.is_empty() or layout_fault is none
  if has_data_ended and padding_needed is not none and leftover.has(1) {
    return Fault { kind: :nonzero_leftover_bits, position: places[data_size - 1] }
  }

  for count, at in after_data {
    if text[at] != settings.pad() {
      return Fault { kind: :misplaced_padding, position: after_data[0] }
    }

    if count >= (padding_needed else 0) { return Fault { kind: :misplaced_padding, position: at } }
  }

  if layout_fault is not none { return layout_fault }
  if padding_needed == after_data.size { return none }
  if padding_needed is not none and after_data.is_empty() and settings.padding is not :required(_) {
    return none
  }

  Fault { kind: :cut_short, position: places[places.size - 1] + 1 }
}

fn push_bits(edit bits: List<Int>, value: Int, count: Int) {
  for place in reverse 0..count { bits.push((value >> place) & 1) }
}

fn number(bits: [Int]) -> Int {
  var value = 0
  for bit in bits { value = value * 2 + bit }
  value
}
