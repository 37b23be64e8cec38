#!/bin/sh
# Fails if the batch calls lose their lead over the plain version, at either vector width.
set -e
mkdir -p tmp
stet build test/programs/speed.stet --quiet -o tmp/speed
tmp/speed
stet build test/programs/speed.stet --quiet --no-avx512 -o tmp/speed_avx2
tmp/speed_avx2
