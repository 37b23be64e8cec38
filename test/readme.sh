#!/bin/sh
# Callers copy the README's formula for placing something, so it has to be the one that's tested,
# and the one that keyframed animations use.
set -e
formula=$(sed -n 's/^To place something, use `\([^`]*\)`.*/\1/p' README.md)
test -n "$formula"
grep -A 2 '^fn place(' easing.tests | tr -s '\n ' ' ' | grep -qF "{ $formula }"
grep -A 2 '^fn place(' keyframes.stet | tr -s '\n ' ' ' | grep -qF "{ $formula }"
