import printable { Decoder, Encoder, Format }
import sim

fn any_format() -> Format {
  Format.new(
    printable.base64,
    line_length: each(none, 64, 76),
    line_break: :crlf,
    use_avx512: each(false, true),
  )
}

test "a whole input takes little more memory than its result" {
  format = any_format()
  bytes = List.filled(each(0, 16, 32, 33, 300, 321, 1000, 5000), u8(0xa7))
  text = format.encode(bytes)
  expect sim.bytes_allocated(() => { _ = format.encode(bytes) }) <= text.size + 96
  expect sim.bytes_allocated(() => { _ = format.decode(text) }) <= text.size * 3 / 4 + 96
}

test "a stream in the usual lines, or in none, needs no memory but its output" {
  format = any_format()
  bytes = List.filled(5000, u8(0xa7))
  var text = List<u8>(), back = List<u8>()
  text.reserve(10_000)
  back.reserve(10_000)
  allocated = sim.bytes_allocated(() => {
    var encoder = Encoder.new(format), decoder = Decoder.new(format)
    for piece in bytes.chunks(1001) { encoder.push(piece, edit text) }
    encoder.finish(edit text)
    for piece in text.chunks(1001) { decoder.push(piece, edit back) }
    decoder.finish(edit back)
  })

  expect (allocated, back) == (0, bytes)
}
