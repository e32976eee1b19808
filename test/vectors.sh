#!/bin/sh
# Runs the vector instructions against the plain version. The second build is what a processor
# without AVX-512 would run.
set -e

stet build tests/soak/main.stet -o tmp/test-soak
tmp/test-soak
stet build tests/soak/main.stet --no-avx512 -o tmp/test-soak-avx2
tmp/test-soak-avx2
