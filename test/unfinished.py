#!/usr/bin/env python3
"""Checks that a caller's program isn't built if it can drop a stream that it hasn't finished."""

import re

from callers import attempt, program_with

START = """\
import local/printable { Decoder, Encoder, Format }

fn main() {
  format = Format.new(printable.base64)
  var out = List<u8>()
"""

END = """\
  Stdout.write(out)
}
"""

MISTAKES = {
    "an encoder is never finished": """\
  var encoder = Encoder.new(format)
  encoder.push("foob", edit out)
""",
    "a decoder is never finished": """\
  var decoder = Decoder.new(format)
  decoder.push("Zm9vYg==", edit out) catch _ {}
""",
    "an encoder is only finished if there's an argument": """\
  var encoder = Encoder.new(format)
  encoder.push("foob", edit out)
  if not Env.args().is_empty() { encoder.finish(edit out) }
""",
    "a fault passes up": """\
  var decoder = Decoder.new(format)
  decoder.push("Zm9v!", edit out)
  decoder.finish(edit out)
""",
    "an encoder is overwritten": """\
  var encoder = Encoder.new(format)
  encoder.push("foob", edit out)
  encoder = Encoder.new(format)
  encoder.finish(edit out)
""",
    "a map of decoders is dropped": """\
  var decoders = Map<Int, Decoder>()
  if decoders.put(1, Decoder.new(format)) is some(replaced) { replaced.give_up() }
""",
    "a decoder in a map may be replaced": """\
  var decoders = Map<Int, Decoder>()
  _ = decoders.put(1, Decoder.new(format))
  for (_, decoder) in take decoders.into_list() { decoder.give_up() }
""",
}

with program_with("local/printable") as app:
    for name, mistake in MISTAKES.items():
        (app / "src/main.stet").write_text(START + mistake + END)
        code, _, errors = attempt(app, "stet", "build")
        kinds = set(re.findall(r": error: ([a-z-]+):", errors))
        assert code == 1 and kinds == {"not-finished"}, f"{name}:\n{errors}"
