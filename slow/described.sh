#!/bin/sh
# Reports on described canals. Run it as `PROGRAM=tmp/main slow/described.sh` after `stet build`. It
# takes about three minutes.
set -eu

file=$(mktemp)
trap 'rm -f "$file"' EXIT

# Draws a canal of $1 locks, with lifts from $2 to $3. Half its ponds are as short as they can be.
draw() {
  awk -v locks="$1" -v low="$2" -v high="$3" 'BEGIN {
    srand(locks)
    for (n = 1; n <= locks; n++) {
      lift = low + int(rand() * (high - low + 1))
      shortest = int(((lift > above ? lift : above) + 19) / 20)
      if (n > 1) print "pond", shortest + (rand() < 0.5 ? 0 : int(rand() * (25 - shortest)))
      print "lock", lift, "Écluse", n
      above = lift
    }
  }' > "$file"
}

# Expects $2 boats to get through within $1 seconds of real time, with $3 minutes of patience.
expect_through() {
  if ! timeout "$1" "$PROGRAM" report --canal "$file" --boats "$2" --patience "$3" |
    grep -q "^Boats through  *$2  *$2\$"; then
    echo "failed with --boats $2 --patience $3 on this canal:" >&2
    cat "$file" >&2
    exit 1
  fi
}

# 63 locks and 100 boats take under ten seconds, even with the most patience.
for lifts in "40 40" "40 100" "100 100"; do
  draw 63 $lifts
  expect_through 10 100 30
  expect_through 10 100 255
done

# Every boat gets through on canals of every length.
for locks in $(seq 1 255); do
  draw "$locks" 40 100
  expect_through 60 $((locks * 37 % 31)) $((locks * 101 % 256 >> locks % 4))
done
