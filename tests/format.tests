import printable { Format, Method }
import ./samples

test "the alphabets of RFC 4648 are accepted" {
  alphabet = each(
    printable.base16, printable.base32, printable.base32_hex, printable.base64,
    printable.base64_url,
  )
  expect Format.new(alphabet) succeeds
}

fn span(first: u8, last: u8) -> Text {
  List.filled_by(last - first + 1, at => u8(first + at)).utf8_lossy()
}

// The model and the plain version are given these same constants, so they'd share a slip in one.
test "the alphabets have RFC 4648's characters, in its order" {
  (upper, lower, digits) = (span('A', 'Z'), span('a', 'z'), span('0', '9'))
  expect printable.base16 == digits + span('A', 'F')
  expect printable.base32 == upper + span('2', '7')
  expect printable.base32_hex == digits + span('A', 'V')
  expect printable.base64 == upper + lower + digits + "+/"
  expect printable.base64_url == upper + lower + digits + "-_"
}

test "a repeated character is refused where it comes again" {
  again = each(1..64)
  var alphabet = copy printable.base64.bytes
  alphabet[again] = alphabet[each(0, again / 2, again - 1)]
  expect Format.new(alphabet.utf8_lossy()) fails :repeated_character(at) and at == again
}

test "an alphabet has 16, 32 or 64 characters" {
  expect Format.new("") fails :wrong_alphabet_size(0)
  expect Format.new("01234567") fails :wrong_alphabet_size(8)
  expect Format.new(printable.base64[..63]) fails :wrong_alphabet_size(63)
  expect Format.new(printable.base64 + "!") fails :wrong_alphabet_size(65)
}

test "an alphabet is printable ASCII" {
  expect Format.new(" 123456789abcde~") succeeds
  expect Format.new("0123456789abcde\n") fails :unprintable_character(15)
  expect Format.new("0123456789abcde\u{7f}") fails :unprintable_character(15)
  expect Format.new("0123456789abcdé") fails :unprintable_character(14)
}

test "padding can't be mistaken for anything else" {
  expect Format.new(printable.base64, :required('+')) fails :padding_in_alphabet
  expect Format.new(printable.base64, :optional('A')) fails :padding_in_alphabet
  expect Format.new(printable.base64, :required('\n')) fails :unprintable_padding
  expect Format.new("0123456789abcde=", :omitted) succeeds
}

test "a line has room for a character" {
  expect Format.new(printable.base64, line_length: each(0, -1)) fails :line_length_not_positive
  expect Format.new(printable.base64, line_length: each(1, Int.max_value())) succeeds
}

fn refusal(alphabet: Str, pad: u8, line_length: Int) -> Text {
  _ = Format.new(alphabet, :required(pad), line_length) catch error { return "{error}" }
  "accepted"
}

test refusal {
  "ab\t", '=', 1           => "the alphabet isn't printable ASCII at position 2"
  "aba", '=', 1            => "the alphabet repeats a character at position 2"
  "abc", '=', 1            => "the alphabet has 3 characters, and needs 16, 32 or 64"
  printable.base16, 200, 1 => "the padding character isn't printable ASCII"
  printable.base16, 'F', 1 => "the padding character is also in the alphabet"
  printable.base16, '=', 0 => "the line length has to be at least 1"
}

fn methods(alphabet: Str) -> (Method, Method) {
  format = Format.new(alphabet)
  (format.encoding_method(), format.decoding_method())
}

test methods {
  printable.base64     => (:ranges, :ranges)
  printable.base64_url => (:ranges, :ranges)
  printable.base32     => (:tables, :ranges)
  printable.base32_hex => (:tables, :ranges)
  printable.base16     => (:tables, :ranges)
  samples.bcrypt       => (:tables, :ranges)
  samples.crockford    => (:tables, :tables)
}
