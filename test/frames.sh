#!/bin/sh
# Plays ten minutes at 60 frames a second. The benchmark itself compares each session with one run.
set -e
stet build bench/frames.stet -o tmp/frames >&2
tmp/frames > tmp/frames.txt
grep -x 'talking: 5520276 entries' tmp/frames.txt
