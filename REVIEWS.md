# Reviews

## 2027-01-07, at fb9de34
**No bug found.**

### For the owner to decide
Each of these looks deliberate, but could hurt a user.

1. **A padded last group is withheld if a fault follows it.** In base64 with no lines, `Zm9vYg==\n`, as `echo` would send it, has a stray character at 8. A `Decoder` gives `foo`, though all of `foob` came before the fault. README.md promised "the whole groups before it", and the claims don't count a padded group as whole. The fault is always reported, so this only hurts someone who salvages a damaged text. Should they get that group too?
2. **Leaving out `finish` loses the last bytes, with no warning.** An `Encoder` that's given `foob` and dropped has written `Zm9v`, which is a sound text for `foo`. A `Decoder` that's given `Zm9vYg==` and dropped has given `foo`. README.md says always to call `finish`, but a program that doesn't still builds. Should it be refused?
3. **Running out of memory ends the caller's program.** With 3 GB allowed, `encode` of 1.5 GB as a fingerprint stopped with "The program ran out of memory" and exit code 102. README.md leaves this out of what's proved, and a stream avoids it.
4. **arm64 has still never been run.** A caller now builds for it, but there was nothing here to run it on.

### What was tried
- A new Python version, against a program that added the package: 32,500 formats, 97,500 encodings and 390,000 texts, whole and in pieces. It drew alphabets, padding, line lengths up to 2^63 - 1, repeated `with_leniency` and `with_separator` calls in either order, refused settings, damage and doubled texts. Bytes, faults, positions and which settings are refused all agreed. Most ran with and without AVX-512, and the rest in a user's `stet release`, `--dev` and `--min` builds, or under valgrind.
- Times for 10 MB in 87 formats, in pieces from 1 byte to all of it, and with 20 MB of skipped spaces. The slowest took 3 s, a byte at a time.
- A fingerprint of 4.5 GB in one call, and 5 GB through four demos in a pipe. Faults at 4.4 and 5.3 GB were placed rightly.
- One `const` format shared by 16 tasks, a list pushed into itself, README.md's limits on allocation, and the tests as Wasm.
- The demo with bad arguments, a full disk and a folder for its input.

The panic at 2^63 characters is out of reach, and wasn't tried.
