#!/bin/sh
# Checks every answer of the batch calls that take fractions, at full size.
exec sh test/programs/run.sh full_size
