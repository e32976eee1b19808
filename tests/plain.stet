// The plain version that the package is compared with. It takes its input whole, works one bit at a
// time, and calls none of the package's code.

import printable { LineBreak, Padding }

pub data Settings {
  alphabet: Text,
  padding: Padding = :required('='),
  line_length: Int? = none,
  line_break: LineBreak = :lf,
}

fn Settings.bits(self) -> Int {
  if @alphabet.size == 16 { 4 } else if @alphabet.size == 32 { 5 } else { 6 }
}

fn Settings.pad(self) -> u8? {
  match @padding {
    :required(pad) | :optional(pad) => pad
    :omitted => none
  }
}

fn Settings.newline(self) -> Str {
  if @line_break is :lf { "\n" } else { "\r\n" }
}

pub fn encode(settings: Settings, bytes: [u8]) -> List<u8> {
  var bits = List<Int>()
  for byte in bytes {
    for place in reverse 0..8 { bits.push((Int(byte) >> place) & 1) }
  }

  while bits.size % settings.bits() != 0 { bits.push(0) }

  var characters = List<u8>()
  for chunk in bits.chunks(settings.bits()) { characters.push(settings.alphabet[number(chunk)]) }
  if settings.pad() is some(pad) {
    while characters.size * settings.bits() % 8 != 0 { characters.push(pad) }
  }

  length = settings.line_length else return characters
  var text = List<u8>()
  for line in characters.chunks(length) {
    text.extend(line)
    text.extend(settings.newline())
  }

  text
}

fn number(bits: [Int]) -> Int {
  var value = 0
  for bit in bits { value = value * 2 + bit }
  value
}
