#!/bin/sh
# Compares long generated runs and links with single cycles, using vectors and two real cores.
set -e
stet build tests/soak.stet -o tmp/soak >&2
STET_CORES=2 tmp/soak 0 600

# A machine with AVX-512 would otherwise never run the code that most users' machines do.
stet build tests/soak.stet --no-avx512 -o tmp/soak >&2
STET_CORES=2 tmp/soak 0 600
