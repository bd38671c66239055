#!/bin/sh
# Tries the built program, $PROGRAM, in an empty folder. The time limits are many times what
# each run takes, so they only catch a real slowdown.
set -eu

# The same day always goes the same way.
timeout 5 "$PROGRAM" report > first
timeout 5 "$PROGRAM" report > second
diff first second
grep -q '^Boats through  *40  *40$' first
grep -q '^Looking ahead saved' first

# The most boats, and the most locks.
timeout 30 "$PROGRAM" report --boats 65535 > crowd
grep -q '^Boats through  *65,535  *65,535$' crowd
timeout 30 "$PROGRAM" report --locks 255 --boats 5 > long
grep -q '^Boats through  *5  *5$' long
timeout 60 "$PROGRAM" show 23:59 --locks 255 --boats 65535 > picture
grep -q 'Lock 255' picture

# A busy day on a long canal has the totals that the real model gives, on any number of cores.
for cores in 1 4; do
  STET_CORES=$cores timeout 120 "$PROGRAM" report \
    --locks 190 --boats 200 --patience 60 --seed 3 > busy
  diff - busy <<END
                            By routine   Looking ahead
Boats through                      200             200
Fillings and emptyings          25,979          23,968
  with no boat aboard           12,190          11,047
Water pumped                   432.6 L         408.1 L
Average wait                   10 h 19          8 h 54
Longest wait                   17 h 37         16 h 58
Last boat through          07:00 day 4     08:18 day 4

Looking ahead saved 24.5 L, or 6% of the pumping.
END
done

# Writes a canal of $1 locks, whose lifts are $2 and $3 by turns, with ponds of $4.
describe() {
  for lock in $(seq 1 "$1"); do
    if [ "$lock" -gt 1 ]; then echo "pond $4"; fi
    echo "lock $((lock % 2 ? $2 : $3)) Écluse $lock"
  done
}

# A described canal that's the usual one has the fast copy's totals, on any number of cores.
describe 63 60 60 6 > usual
"$PROGRAM" report --locks 63 --boats 100 > expected
for cores in 1 4; do
  STET_CORES=$cores timeout 120 "$PROGRAM" report --canal usual --boats 100 > described
  head -n 10 described | diff expected -
done

# The most locks, with deep ones under short ponds.
describe 255 40 100 5 > uneven
timeout 120 "$PROGRAM" report --canal uneven --boats 5 > long
grep -q '^Boats through  *5  *5$' long
test "$(grep -c '^Écluse' long)" = 510
timeout 60 "$PROGRAM" show 12:00 --canal uneven > picture
grep -q 'Écluse 255' picture

# A dry day has the same totals on a file of usual locks, and on any number of cores.
describe 20 60 60 6 > usual
STET_CORES=1 timeout 120 "$PROGRAM" report --locks 20 --depth 29 > expected
grep -q '^Boats through  *40  *40$' expected
STET_CORES=4 timeout 120 "$PROGRAM" report --canal usual --depth 29 > described
head -n 10 described | diff expected -

# The largest day, with the least water, is refused and doesn't go on forever.
for command in report "show 12:00" watch; do
  status=0
  timeout 120 "$PROGRAM" $command --locks 255 --boats 65535 --depth 20 > out 2> message || status=$?
  test "$status" = 2
  test ! -s out
  grep -q -- '--depth 20 is too shallow' message
done

# Checking this depth takes about a minute, so the line has to come well before that's done.
describe 255 40 100 12 > long_and_dry
for command in "show 00:00" watch; do
  timeout 3 "$PROGRAM" $command --canal long_and_dry --depth 25 > out 2> message || true
  diff - message <<END
canal: checking that --depth 25 is enough. On a long canal, that can take minutes.
END
done
