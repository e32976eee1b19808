import printable { Decoder, Encoder, Format }
import sim

fn any_format() -> Format {
  Format.new(
    printable.base64,
    line_length: each(none, 64, 76),
    line_break: :crlf,
    use_avx512: each(false, true),
  )
}

test "a whole input takes little more memory than its result" {
  format = any_format()
  bytes = List.filled(each(0, 16, 32, 33, 300, 321, 1000, 5000), u8(0xa7))
  text = format.encode(bytes)
  expect sim.bytes_allocated(() => { _ = format.encode(bytes) }) <= text.size + 96
  expect sim.bytes_allocated(() => { _ = format.decode(text) }) <= text.size * 3 / 4 + 96
}

test "a stream in the usual lines, or in none, needs no memory but its output" {
  format = any_format()
  bytes = List.filled(5000, u8(0xa7))
  var text = List<u8>(), back = List<u8>()
  text.reserve(10_000)
  back.reserve(10_000)
  allocated = sim.bytes_allocated(() => {
    var encoder = Encoder.new(format), decoder = Decoder.new(format)
    for piece in bytes.chunks(1001) { encoder.push(piece, edit text) }
    encoder.finish(edit text)
    for piece in text.chunks(1001) {
      decoder.push(piece, edit back) catch fault { panic("{fault}") }
    }

    decoder.finish(edit back)
  })

  expect (allocated, back) == (0, bytes)
}

// A block is 4,096 characters and 80 to spare, in a list that may have just doubled.
const max_block = 2 * (4096 + 80)

test "other lines need no more than a block as well, however long the input is" {
  alphabet = each(printable.base16, printable.base32, printable.base64)
  format = Format.new(alphabet, line_length: each(7, 5000), use_avx512: each(false, true))
  bytes = List.filled(each(0, 300, 20_000), u8(0xa7))
  text = format.encode(bytes)
  breaks = text.count("\n")
  expect sim.bytes_allocated(() => { _ = format.encode(bytes) }) <= text.size + 96 + max_block
  expect sim.bytes_allocated(() => { _ = format.decode(text) })
    <= bytes.size + 96 + breaks + max_block

  var encoder = Encoder.new(format), decoder = Decoder.new(format), out = List<u8>()
  out.reserve(100_000)
  piece_size = each(1001, 9001)
  to_encode = sim.bytes_allocated(() => {
    for piece in bytes.chunks(piece_size) { encoder.push(piece, edit out) }
  })

  to_decode = sim.bytes_allocated(() => {
    for piece in text.bytes.chunks(piece_size) {
      decoder.push(piece, edit out) catch fault { panic("{fault}") }
    }
  })

  encoder.give_up()
  decoder.give_up()
  expect to_encode <= max_block and to_decode <= max_block
}

test "so do lines with a separator" {
  format = Format.new(printable.base16, line_length: each(2, 64)).with_separator(':')
  bytes = List.filled(each(0, 300, 20_000), u8(0xa7))
  text = format.encode(bytes)
  expect sim.bytes_allocated(() => { _ = format.encode(bytes) }) <= text.size + 96 + max_block
  expect sim.bytes_allocated(() => { _ = format.decode(text) })
    <= bytes.size + 96 + text.count(":") + max_block
}

test "skipping takes one more block, however much is skipped" {
  format = any_format().with_leniency(skipped: " \r\n")
  spaces = " ".repeat(each(1001, 100_000))
  var decoder = Decoder.new(format), out = List<u8>()
  out.reserve(100)
  allocated = sim.bytes_allocated(() => {
    for character in "Zm9vYg==".bytes {
      decoder.push([character], edit out) catch fault { panic("{fault}") }
      decoder.push(spaces, edit out) catch fault { panic("{fault}") }
    }
  })

  decoder.finish(edit out)
  expect allocated <= max_block and out == "foob"
}

test "a whole text with skipped characters takes that block, and a little for each of them" {
  format = any_format().with_leniency(skipped: " \r\n")
  text = " " + format.encode(List.filled(each(0, 32, 20_000), u8(0xa7)))
  expect sim.bytes_allocated(() => { _ = format.decode(text) })
    <= text.size * 3 / 4 + 96 + max_block
}
