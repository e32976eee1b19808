#!/usr/bin/env python3
"""Compares the built demo with Python's base64 module, and sends a very long stream through it."""

import base64
import random
import subprocess

DEMO = "tmp/test-demo"
subprocess.run(["stet", "build", "demo/main.stet", "-o", DEMO], check=True)


def run(arguments, given):
    done = subprocess.run([DEMO, *arguments], input=given, capture_output=True)
    return done.returncode, done.stdout, done.stderr.decode()


def wrapped(text, length):
    return b"".join(text[at:at + length] + b"\n" for at in range(0, len(text), length))


rng = random.Random(1)
for name, encode in [("base16", base64.b16encode), ("base32", base64.b32encode), ("base64", base64.b64encode)]:
    for size in [0, 1, 2, 3, 4, 5, 57, 1_000_003]:
        data = rng.randbytes(size)
        for length, text in [([], encode(data)), (["76"], wrapped(encode(data), 76))]:
            assert run(["encode", name, *length], data) == (0, text, ""), (name, size, length)
            assert run(["decode", name, *length], text) == (0, data, ""), (name, size, length)

code, output, message = run(["decode", "base64"], b"Zm9v!mFy")
assert code == 1 and "stray character at position 4" in message, message
assert output == b"foo", output
code, _, message = run(["encode", "0123456789abcdea"], b"")
assert code == 1 and "repeats a character at position 15" in message, message
assert run(["encode"], b"")[0] == 2

# The fault's position doesn't fit in 32 bits.
size = 57 * 60_000_000
done = subprocess.run(
    f"(head -c {size} /dev/zero | {DEMO} encode base64 76; printf '!') | {DEMO} decode base64 76 >/dev/null",
    shell=True, capture_output=True, text=True,
)
assert done.returncode == 1 and f"stray character at position {size // 57 * 77}" in done.stderr, done
