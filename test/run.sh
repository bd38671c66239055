#!/bin/sh
# Tries the built program, $PROGRAM, in an empty folder.
set -eu

"$PROGRAM" report > first
"$PROGRAM" report > second
diff first second
grep -q '^Boats through  *40' first
