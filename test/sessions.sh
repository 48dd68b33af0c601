#!/bin/sh
# Runs the long sessions in an optimized build, which is the only way to use vectors and two cores.
# The answers were written by the plain scheduler.
set -e
stet build bench/sessions.stet -o tmp/sessions >&2
for work in usual chained tangled bitwise irregular; do
  tmp/sessions $work
done > tmp/sessions.txt
diff test/sessions.txt tmp/sessions.txt
