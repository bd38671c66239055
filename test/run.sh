#!/bin/sh
# Tries the built program, $PROGRAM, in an empty folder. The time limits are many times what
# each run takes, so they only catch a real slowdown.
set -eu

# The same day always goes the same way.
timeout 5 "$PROGRAM" report > first
timeout 5 "$PROGRAM" report > second
diff first second
grep -q '^Boats through  *40  *40$' first
grep -q '^Looking ahead saved' first

# The most boats, and the most locks.
timeout 30 "$PROGRAM" report --boats 65535 > crowd
grep -q '^Boats through  *65,535  *65,535$' crowd
timeout 30 "$PROGRAM" report --locks 255 --boats 5 > long
grep -q '^Boats through  *5  *5$' long
timeout 60 "$PROGRAM" show 23:59 --locks 255 --boats 65535 > picture
grep -q 'Lock 255' picture
