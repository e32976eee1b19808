// `decode` would hide a table that refused sound endings, by falling back on a Reader.
test "the table of endings finds the data in every text that's written" {
  format =
    Format.new(each(base16, base32, base64), each(Padding.required('='), :optional('='), :omitted))
  for size in 1..20 {
    text = format.encode(List.filled(size, u8(0xff))).bytes
    data_size = text.find_or_end('=')
    expect format.data_size(text) == data_size
    if format.padding is :optional(_) { expect format.data_size(text[..data_size]) == data_size }
  }
}
