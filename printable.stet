// Writes bytes in an alphabet of 16, 32 or 64 characters, and reads them back. That's strict,
// unless the format comes from `Format.with_leniency`.

pub module

part encoder, decoder, endings, leniency, reader, separator, sifting, stretches, whole
part proofs/decoder, proofs/encoder

import ./ascii { is_printable }
import ./meanings
import ./model/accepting { ending_is_accepted, ends_soundly, is_last_line }
import ./model/alphabets { Alphabet, reads_as_respelled, respelled, respelled_part }
import ./model/cleaning { Cleaning, cleaned_joins, positions_are_inside }
import ./model/groups { Bits, can_end, decoded, is_data, item, value_of }
import ./model/leniency { Leniency }
import ./model/numbers { byte_of_number, group_grows, last_group, number_of }
import ./model/reading {
  Reading, adds_bytes, bytes_of, content_end, flaw_at_end, flaw_in, flaw_stays, given,
  is_between_groups, is_consistent, is_same_fault, passes_over, passes_over_full_lines,
  passes_over_lines, passes_over_newline, passes_over_nothing, passes_over_run, read, read_grows,
  read_is_consistent, read_joins, read_one_more, reading_of, step, step_is_consistent,
}
import ./model/skips { Skips, all_are_kept, kept_joins, place_joins }
import ./model/wrapping { wrapped_line }
import ./model/writing { Rules, emits_text, text_is_ascii, writes_grow, writes_nothing }
import ./vectors/decoding
import ./vectors/encoding
import ./vectors/lines { Column, Layout, Length, Newline }
import ./vectors/sizes { PaddedTo, group_bytes, group_characters, max_group_bytes }
import ./vectors/skipping { Skipper }

// The alphabets of RFC 4648.
pub const base16 = "0123456789ABCDEF"
pub const base32 = "ABCDEFGHIJKLMNOPQRSTUVWXYZ234567"
pub const base32_hex = "0123456789ABCDEFGHIJKLMNOPQRSTUV"
pub const base64 = "ABCDEFGHIJKLMNOPQRSTUVWXYZabcdefghijklmnopqrstuvwxyz0123456789+/"
pub const base64_url = "ABCDEFGHIJKLMNOPQRSTUVWXYZabcdefghijklmnopqrstuvwxyz0123456789-_"

// Says whether a last group that's short is filled out, and with which character.
//
// - `required`: it's written, and text without it is refused.
// - `optional`: it's written, and text may have all of it or none.
// - `omitted`: it's neither written nor accepted.
pub type Padding = required(u8) | optional(u8) | omitted

fn Padding.character(self) -> u8? {
  match self {
    :required(character) | :optional(character) => character
    :omitted => none
  }
}

pub table LineBreak | characters: Str {
  lf                | "\n"
  crlf              | "\r\n"
}

// Why a format was refused. A position counts bytes of the alphabet, from 0.
pub type FormatError =
  | unprintable_character(Int)
  | repeated_character(Int)
  | wrong_alphabet_size(Int)
  | unprintable_padding
  | padding_in_alphabet
  | line_length_not_positive

FormatError is Shown {
  fn text(self) -> Text {
    claim never panics
    claim terminates

    match self {
      :unprintable_character(at) => "the alphabet isn't printable ASCII at position {at}"
      :repeated_character(at) => "the alphabet repeats a character at position {at}"
      :wrong_alphabet_size(size) => "the alphabet has {size} characters, and needs 16, 32 or 64"
      :unprintable_padding => "the padding character isn't printable ASCII"
      :padding_in_alphabet => "the padding character is also in the alphabet"
      :line_length_not_positive => "the line length has to be at least 1"
    }
  }
}

// Unusual lines are put in or taken out in blocks of this size, which stay in the cache.
const block_characters = 4096

// An alphabet, a padding policy and a line length that have been checked. Make one, and use it for
// any number of texts.
pub type Format {
  // The number of bits that one character stands for.
  bits: Bits,
  padding: Padding,
  // The encoder fills the text out to a multiple of `padded_to` characters with `filler`. These say
  // what `padding` and `bits` do, in a form that needs no branch.
  padded_to: PaddedTo,
  filler: Ascii,
  endings: Endings,
  line_length: Length?,
  // The line break or the separator.
  newline: Newline,
  encoding: encoding.Plan,
  decoding: decoding.Plan,
  // Only a format that skips some characters has one.
  skipper: Skipper? = none,
}
  claim @encoding.bits == @bits and is_sound(@encoding.alphabet)
  claim @decoding.bits == @bits and @decoding.values.alphabet.members == @encoding.alphabet
  claim @decoding.values.alphabet.suits(@padding.character())
  claim is_sound_padding(@padding, @encoding.alphabet)
  claim @padded_to
    == if @padding is :omitted { 1 } else if @bits == 4 { 2 } else if @bits == 5 { 8 } else { 4 }
  claim @endings.suit(@bits, @padding)
  claim @filler == (@padding.character() else 0)
  claim match @newline.text() {
    ['\n'] | ['\r', '\n'] => true
    [separator] => 32 <= separator <= 126
      and @padding.character() != separator
      and not @encoding.alphabet.has(@decoding.values.alphabet.own(separator))
    else => false
  }
  claim if @skipper is some(skipper) {
    every character: u8 {
      if skipper.set.has(character) {
        @padding.character() != character
          and not @encoding.alphabet.has(@decoding.values.alphabet.own(character))
      }
    }
  }
  claim if @skipper is some(skipper) and @line_length is not none and @newline.size == 2 {
    skipper.set.has('\r') == skipper.set.has('\n')
  }

// What the claims about a format's encoders and decoders go by. It calls no ordinary code, since
// that would keep a caller's `must not panic` from relying on them.
internal spec fn Format.rules(self) -> Rules {
  claim result.is_sound()

  Rules {
    alphabet: @encoding.alphabet,
    bits: @bits,
    pad: match @padding {
      :required(pad) | :optional(pad) => pad
      :omitted => none
    },
    is_pad_required: @padding is :required(_),
    line_length: @line_length,
    newline: @newline.text(),
  }
}

// The alphabet with its stand-ins, which include the letters' other cases.
spec fn Format.letters(self) -> Alphabet { @decoding.values.alphabet }

internal spec fn Format.cleaning(self) -> Cleaning {
  claim result.suits(@rules())

  Cleaning {
    alphabet: @letters(),
    skips: if @skipper is some(skipper) { skipper.set } else { Skips {} },
  }
}

// The first fault of a whole text, at its position there, or none if it's accepted.
internal spec fn Format.flaw_in(self, text: [u8]) -> reading.Flaw? {
  @cleaning().placed(text, flaw_in(@cleaning().relaxed(@rules()), @cleaning().cleaned(text)))
}

// The bytes of a whole text, or those of its whole groups before the fault.
internal spec fn Format.bytes_of(self, text: [u8]) -> [u8] {
  bytes_of(@cleaning().relaxed(@rules()), @cleaning().cleaned(text))
}

// `alphabet` lists the characters in the order of their values. With no `line_length`, the text has
// no line breaks.
//
// Set `use_avx512` to `Chip.vector_width() is :bytes64`. It only affects speed, so either value
// gives the same answers on any processor.
pub fn Format.new(
  alphabet: Str,
  padding: Padding = :required('='),
  line_length: Int? = none,
  line_break: LineBreak = :lf,
  use_avx512: Bool = false,
) -> Format fails FormatError {
  claim never panics
  claim terminates
  claim succeeds
    == (is_sound(alphabet.bytes)
      and (alphabet.size == 16 or alphabet.size == 32 or alphabet.size == 64)
      and is_sound_padding(padding, alphabet.bytes)
      and (line_length else 1) >= 1)
  claim if succeeds {
    result.rules() == Rules {
      alphabet: alphabet.bytes,
      bits: if alphabet.size == 16 { 4 } else if alphabet.size == 32 { 5 } else { 6 },
      pad: match padding {
        :required(pad) | :optional(pad) => pad
        :omitted => none
      },
      is_pad_required: padding is :required(_),
      line_length,
      newline: if line_break is :lf { ['\n'] } else { ['\r', '\n'] },
    }
  }

  claim if succeeds { result.cleaning().does_nothing() }
  claim if fails error { is_reason(error, alphabet.bytes, padding, line_length) }

  check_characters(alphabet.bytes)
  bits = match alphabet.size {
    16 => 4
    32 => 5
    64 => 6
    else => fail :wrong_alphabet_size(alphabet.size)
  }

  if padding.character() is some(character) {
    if not is_printable(Char(character)) { fail :unprintable_padding }
    if alphabet.bytes.has(character) { fail :padding_in_alphabet }
  }

  if line_length is some(length) and length < 1 { fail :line_length_not_positive }

  Format {
    bits,
    padding,
    padded_to: if padding is :omitted { 1 } else { u8(group_characters(bits)) },
    filler: Ascii(padding.character() else 0),
    endings: Endings.new(bits, padding),
    line_length: line_length.map(length => Length(length)),
    newline: Newline.new(line_break.characters),
    encoding: encoding.Plan.new(alphabet, use_avx512),
    decoding: decoding.Plan.new(alphabet, use_avx512),
  }
}

// How characters are translated. It's chosen from the alphabet and `use_avx512`, and affects
// nothing but speed.
pub type Method = ranges | tables

pub fn Format.encoding_method(self) -> Method {
  claim never panics
  claim terminates

  if @encoding.method is :ranges(_) { :ranges } else { :tables }
}

pub fn Format.decoding_method(self) -> Method {
  claim never panics
  claim terminates

  if @decoding.method is :ranges(_) { :ranges } else { :tables }
}

// What the code for lines needs to know, if the format has any.
inline fn Format.layout(self) -> Layout? { Layout { length: try @line_length, newline: @newline } }

spec fn Format.has_layout(self, layout: Layout) -> Bool {
  @line_length == layout.length and @newline == layout.newline
}

fn Format.padded_size(self, characters: Size) -> Int {
  claim result == @rules().padded_size(characters)

  sizes.padded_size(characters, @padded_to)
}

fn Format.is_whole_groups(self, characters: Size) -> Bool { characters * @bits % 8 == 0 }

fn check_characters(alphabet: [u8]) fails FormatError {
  claim succeeds == is_sound(alphabet)
  claim if fails error { is_first_bad_character(error, alphabet) }

  for at, character in alphabet {
    if not is_printable(Char(character)) { fail :unprintable_character(at) }
    if alphabet[..at].has(character) { fail :repeated_character(at) }
  }
}

// Says whether `error` is true of the arguments. Only a sound alphabet is refused for anything but
// its characters.
spec fn is_reason(error: FormatError, alphabet: [u8], padding: Padding, line_length: Int?) -> Bool {
  if not is_sound(alphabet) { return is_first_bad_character(error, alphabet) }
  match error {
    :unprintable_character(_) | :repeated_character(_) => false
    :wrong_alphabet_size(size) => size == alphabet.size and size != 16 and size != 32 and size != 64
    :unprintable_padding => padding is :required(pad) | :optional(pad) and not 32 <= pad <= 126
    :padding_in_alphabet => padding is :required(pad) | :optional(pad) and alphabet.has(pad)
    :line_length_not_positive => line_length is some(length) and length < 1
  }
}

spec fn is_first_bad_character(error: FormatError, alphabet: [u8]) -> Bool {
  match error {
    :unprintable_character(at) =>
      0 <= at < alphabet.size and is_sound(alphabet[..at]) and not 32 <= alphabet[at] <= 126
    :repeated_character(at) =>
      0 <= at < alphabet.size and is_sound(alphabet[..at]) and alphabet[..at].has(alphabet[at])
    else => false
  }
}

// Every character is printable ASCII, and no two are the same.
spec fn is_sound(alphabet: [u8]) -> Bool {
  every i in 0..alphabet.size {
    32 <= alphabet[i] <= 126 and every j in 0..i { alphabet[j] != alphabet[i] }
  }
}

spec fn is_sound_padding(padding: Padding, alphabet: [u8]) -> Bool {
  match padding {
    :required(character) | :optional(character) =>
      32 <= character <= 126 and not alphabet.has(character)
    :omitted => true
  }
}
