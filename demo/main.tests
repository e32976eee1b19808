import random
import system { FakeStdin, FakeStdout }
import ../tests/plain { Outcome }
import ../tests/samples
import ../tests/streams
import ../tests/trial

with Stdin = FakeStdin.new(""), Stdout, Console = FakeStdout.new()

// Each piece arrives later than the one before, so it takes a read of its own.
fn send_in_pieces(edit rng: random.Rng, input: [u8]) {
  var at = 0
  for size in streams.any_pieces(edit rng, input.size) {
    if size > 0 { Stdin.after(1ms * (at + 1), input[at..at + size]) }
    at += size
  }
}

test "it prints the plain version's text, however the bytes arrive" (seed: u64) {
  var rng = random.new(seed)
  settings = streams.any_settings(edit rng)
  size = rng.below(300)
  bytes = samples.bytes(edit rng, size)
  send_in_pieces(edit rng, bytes)

  encode(streams.format_of(settings))
  expect Stdout.out == plain.encode(settings, bytes)
}

test "it gives the plain version's bytes and fault, however the text arrives" (
  seed: u64,
  is_damaged: Bool,
) {
  var rng = random.new(seed)
  settings = streams.any_settings(edit rng)
  size = rng.below(300)
  var text = plain.encode(settings, samples.bytes(edit rng, size))
  if is_damaged { text = trial.damage(edit rng, settings, text) }
  send_in_pieces(edit rng, text)

  var fault: printable.Fault? = none
  decode(streams.format_of(settings)) catch printable.Fault(found) { fault = found }
  expect Outcome { bytes: Stdout.out, fault } == plain.decode(settings, text)
}
