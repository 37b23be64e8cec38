#!/bin/sh
# Only an optimized build has vector instructions, so this makes one for each width.
set -e
mkdir -p tmp
stet build test/programs/full_size.stet --quiet -o tmp/full_size
tmp/full_size
stet build test/programs/full_size.stet --quiet --no-avx512 -o tmp/full_size_avx2
tmp/full_size_avx2
