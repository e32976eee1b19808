# Reviews
The owner has ruled on all six points below. Points 2, 5 and 6 are mended, and 1, 3 and 4 stand as they are.

## 2027-01-07, at fb9de34
**No bug found.**

### For the owner to decide
Each of these looks deliberate, but could hurt a user.

1. **A padded last group is withheld if a fault follows it.** In base64 with no lines, `Zm9vYg==\n`, as `echo` would send it, has a stray character at 8. A `Decoder` gives `foo`, though all of `foob` came before the fault. README.md promised "the whole groups before it", and the claims don't count a padded group as whole. The fault is always reported, so this only hurts someone who salvages a damaged text. Should they get that group too?
2. **Leaving out `finish` loses the last bytes, with no warning.** An `Encoder` that's given `foob` and dropped has written `Zm9v`, which is a sound text for `foo`. A `Decoder` that's given `Zm9vYg==` and dropped has given `foo`. README.md says always to call `finish`, but a program that doesn't still builds. Should it be refused?
3. **Running out of memory ends the caller's program.** With 3 GB allowed, `encode` of 1.5 GB as a fingerprint stopped with "The program ran out of memory" and exit code 102. README.md leaves this out of what's proved, and a stream avoids it.
4. **arm64 has still never been run.** A caller now builds for it, but there was nothing here to run it on.

### What was tried
- A new Python version, against a program that added the package: 32,500 formats, 97,500 encodings and 390,000 texts, whole and in pieces. It drew alphabets, padding, line lengths up to 2^63 - 1, repeated `with_leniency` and `with_separator` calls in either order, refused settings, damage and doubled texts. Bytes, faults, positions and which settings are refused all agreed. Most ran with and without AVX-512, and the rest in a user's `stet release`, `--dev` and `--min` builds, or under valgrind.
- Times for 10 MB in 87 formats, in pieces from 1 byte to all of it, and with 20 MB of skipped spaces. The slowest took 3 s, a byte at a time.
- A fingerprint of 4.5 GB in one call, and 5 GB through four demos in a pipe. Faults at 4.4 and 5.3 GB were placed rightly.
- One `const` format shared by 16 tasks, a list pushed into itself, README.md's limits on allocation, and the tests as Wasm.
- The demo with bad arguments, a full disk and a folder for its input.

The panic at 2^63 characters is out of reach, and wasn't tried.

## 2027-01-07, a second review, at 3206994
**No bug found.** The four points above are still open.

### For the owner to decide
Neither gives a wrong answer or breaks a promise in README.md, but either could turn a user away.

5. **A program that says `must not panic` can't be released if it uses the package.** With that line, `fn main() { Console.print(Format.new(printable.base64).encode("foobar")) }` is refused by `stet release`, which says that "`encode` may panic". `stet prove` says the same of `decode`. README.md says that they never panic, and that's proved: a caller's own `claim never panics` on an `encode` and a `decode` goes through. So does `must only panic explicitly`. Should the strictest callers be served too, or README.md tell them what to write?
6. **A caller's release takes over three minutes when there's no cache.** README.md's first example took 3 min 20 s on four cores with `stet release --fresh`, nearly all of it spent proving the package's claims again. An empty program took 5 s, and with a warm cache the example took 7 s. A CI that starts clean would pay this on every run, even with the saved proofs. `stet publish` passes, but warns that importers will have to prove the claims, and names five `proved require` lines in stretches.stet and whole.stet. Should that be mended, or README.md warn of it?

### What was tried
- **Processors without AVX2, and memory safety.** A C program called the package, and was made to run each version of its vector code: the oldest, AVX2 and AVX-512. Every input and allocation lay against a page that couldn't be read, and leaks were counted. 108,000 formats and 7.4 million texts agreed with a new plain version in C, whole and in pieces, in plain builds and a release. They had faults and runs of skipped characters at the edges of blocks, bytes over 127, output lists that weren't empty, calls after a fault, and decoders dropped partway.
- **Output that's never emptied.** In 252 mixes of format and piece size, a list's growth copied at most twice its final size. The slowest round trip of 16 MB took 0.9 s, or 1.6 s without AVX2.
- **Other targets.** The tests in tests/ pass as JavaScript, apart from the six of memory, which can't run there. tests/soak passes as a Wasm release, with a tenth of its random trials and without its gigabytes of skips. That took `stet run --release --wasm`.
- **Callers.** Texts encoded and decoded in a `const` match those at run time. Also two encoders that share a list, settings that aren't ASCII, 5 million stand-ins, and `stet prove deps`.
- **The demo** against coreutils' `basenc` at five widths, piped into itself, and with slow, closed and non-blocking pipes.

Nothing was run on arm64, and this toolchain can't build for a Mac or Windows.
