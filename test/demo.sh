#!/bin/sh
set -e
mkdir -p tmp
stet build demo/main.stet --quiet -o tmp/demo
tmp/demo > tmp/demo.txt
grep -q '^20000 of them landed exactly on their end\.$' tmp/demo.txt
grep -q 'Nothing needs a frame until 2000 ms\.$' tmp/demo.txt
grep -q '^20000 of them finished exactly where they began\.$' tmp/demo.txt
