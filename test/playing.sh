#!/bin/sh
# Checks the answers and the speed of `play`.
exec sh test/programs/run.sh playing
