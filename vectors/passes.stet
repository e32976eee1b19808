// Runs a kernel over a long input, in passes of a fixed size.

// Memory is asked for this many bytes before it's read or written.
const lookahead = 4096

// A pass may append this much junk after its output, before it cuts that off.
const max_overshoot = 16

// Does `count` units, which are groups or lines, `per_pass` at a time. `pass` is given where
// its units start, for its proof, and their bytes. It appends `out_size` bytes for each unit. It
// returns false to give up, and then what it appended is dropped. Returns the number of units that
// were done.
//
// The last pass backs up so that it ends with the input, which leaves nothing for slower code.
pub inline fn run(
  input: [u8],
  in_size: Int,
  per_pass: Int,
  edit out: List<u8>,
  out_size: Int,
  pass: fn(Int, [u8], edit List<u8>) -> Bool,
) -> Size {
  require 1 <= in_size <= 80, 1 <= out_size <= 80, 1 <= per_pass <= 128

  count = input.size / in_size
  if count < per_pass { return 0 }

  // A list that starts small then moves once, and doesn't end up twice as large as it needs to be.
  out.reserve(count * out_size + max_overshoot)

  last = (count - per_pass) * in_size
  var at: Size = 0
  loop {
    // A pass that backs up still starts after the one before it.
    decreases last - at

    size = out.size
    for line in 0..(per_pass * in_size + 63) / 64 { input.prefetch(at + lookahead + 64 * line) }
    for line in 0..(per_pass * out_size + 63) / 64 { out.prefetch(size + lookahead + 64 * line) }
    if not pass(at, input[at..at + per_pass * in_size], edit out) {
      out.truncate(size)
      return at / in_size
    }

    at += per_pass * in_size
    if at > last {
      overlap = (at - last) / in_size
      if overlap == per_pass { return count }
      out.truncate(out.size - overlap * out_size)
      at = last
    }
  }
}
