#!/bin/sh
# Runs the program in this folder that has the given name. Only an optimized build has vector
# instructions, so this makes one for each width.
set -e
mkdir -p tmp
stet build "test/programs/$1.stet" --quiet -o "tmp/$1"
"tmp/$1"
stet build "test/programs/$1.stet" --quiet --no-avx512 -o "tmp/$1_avx2"
"tmp/$1_avx2"
