#!/bin/sh
# The same as soak.sh. A machine with AVX-512 would otherwise never run the code that most users'
# machines do.
set -e
stet build tests/soak.stet --no-avx512 -o tmp/soak_without_avx512 >&2
STET_CORES=2 tmp/soak_without_avx512 0 600
