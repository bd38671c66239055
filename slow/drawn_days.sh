#!/bin/sh
# With the real keeper, every boat gets through on canals of every length, and the report is the
# same on one core as on four. Run it as `PROGRAM=tmp/main slow/drawn_days.sh` after `stet build`.
set -eu

for locks in $(seq 1 255); do
  boats=$((locks * 37 % 300))
  options="--locks $locks --boats $boats --patience $((locks * 101 % 256)) --seed $locks"
  report=$(STET_CORES=4 timeout 60 "$PROGRAM" report $options)
  if ! echo "$report" | grep -q "^Boats through  *$boats  *$boats\$" ||
    [ "$report" != "$(STET_CORES=1 timeout 60 "$PROGRAM" report $options)" ]; then
    echo "failed with $options" >&2
    exit 1
  fi
done
