#!/bin/sh
# Checks the answers and the speed of `play` in an optimized build, at each vector width.
set -e
mkdir -p tmp
stet build test/programs/playing.stet --quiet -o tmp/playing
tmp/playing
stet build test/programs/playing.stet --quiet --no-avx512 -o tmp/playing_avx2
tmp/playing_avx2
