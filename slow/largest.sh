#!/bin/sh
# The largest reports. Run it as `PROGRAM=tmp/main slow/largest.sh` after `stet build`. It takes ten
# seconds then, but many minutes on the development build that `stet test --scripts` makes.
set -eu

# These totals are the real model's.
expected=$(cat <<END
                            By routine   Looking ahead
Boats through                    1,000           1,000
Fillings and emptyings         142,978         136,510
  with no boat aboard           57,808          51,340
Water pumped                 2,030.2 L       2,024.8 L
Average wait                   51 h 01         45 h 42
Longest wait                  115 h 56         94 h 25
Last boat through          06:23 day 9     07:22 day 8

Looking ahead saved 5.4 L, or 0% of the pumping.
END
)
test "$(timeout 10 "$PROGRAM" report --locks 255 --boats 1000)" = "$expected"

timeout 120 "$PROGRAM" report --locks 255 --boats 65535 --patience 255 |
  grep -q '^Boats through  *65,535  *65,535$'
