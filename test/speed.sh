#!/bin/sh
# Fails if the batch calls lose their lead over the plain version.
exec sh test/programs/run.sh speed
