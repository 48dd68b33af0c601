#!/bin/sh
# Compares long generated runs and links with single cycles, using vectors and two real cores.
set -e
stet build tests/soak.stet -o tmp/soak >&2
STET_CORES=2 tmp/soak 0 600
