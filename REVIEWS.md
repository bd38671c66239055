# Reviews

## 2027-01-09, after `--depth` (ae231e1)
**No bug found.** All of this was tried on the built program.
- 17,600 drawn days gave the same report with `--locks` as with a file of usual locks. They had up
  to 34 locks, any patience, boats that came together or around midnight, and one core or four.
- 23,400 drawn days on uneven canals of up to 14 locks, most of them near the depth that's always
  enough, went through `report` and `show`. None panicked or hung. Each report had every boat
  through, and its locks' turns added up. All 5,670 that were refused were under that depth.
- Bad and odd options, and canal files with odd names, line ends and encodings, with 256 locks, or
  read through a link or a pipe.
- `watch` on a terminal, where a dry day ended with the report's totals. It was also resized from
  1 by 1 to 200 by 60, and scrolled to the end of 255 busy locks.
- The largest days: 65,537 boats on 255 locks (4 s), and 65,535 on one lock at 29 mm.

### For the owner to decide
These are gaps that README.md or NOTES.md names, worst first. A canal is written here as its lifts,
with the ponds' lengths in brackets.
1. **`watch` and `show` can be silent for a minute on a long, dry canal.** Take 255 locks of 40 and
   100 mm by turns, with ponds of 12. `show 00:00 --depth 25` takes 50 s to print a canal on which
   nothing has happened yet, against 7 ms at `--depth 26`. `watch` plays the same day first, and
   nothing says that it's working. Should it say so, or start at once and stop if it runs dry?
2. **`report` refuses the days that best show why water is saved.** On 50 (12) 60, with `--seed 4
   --depth 25`, looking ahead gets all 40 boats through and routine strands 25. `report` only says
   that the depth is too shallow, and not that looking ahead would have managed. This is part of
   the open question in NOTES.md.
3. **Looking ahead can strand boats that routine gets through.** On 100 (5) 80 (12) 60, with `--seed
   4 --depth 30`, it strands 14, so every command refuses the day. With `--patience 0` all 40 get
   through, but the message only suggests more water.
4. **More water can turn an accepted day into a refused one.** On 100 (5) 50 (5) 100, `report --seed
   2` works at 32 and 34 mm, but calls 33 "too shallow". A keeper who lowers the depth until it's
   refused won't have found the least that works.
5. **The closing sentence can blame the keeper for where the water was left.** `report --locks 8
   --boats 2 --seed 7` has 22 turns against routine's 24, and says "Looking ahead cost 0.3 L more".
   The pump's total leaves out what the ponds are still short of. It was under a litre in the cases
   that I looked at.

## 2027-01-09, again, where that review didn't look (21bf38c)
**One small bug, in the picture.** I found none in the water, the keeper or the report.

### Bug: two queues in a short pond are shown as one wrong number
Save this as short.txt, and run `canal watch --canal short.txt --boats 1000` on 80 by 24. Press +
twice, and pause near 11:16 on day 3, which takes under a minute.

```
lock 40 A
pond 2
lock 40 B
pond 5
lock 78 C
pond 4
lock 40 D
```

- **The right answer:** between A and B, 101 boats are moored to go down and 2 to go up. The picture
  should give a true count, or none. NOTES.md lets boats hide each other in a short pond, but it
  doesn't allow a false number.
- **What it did:** it showed `×2101` over that pond, on a day of 1,000 boats. It came back through
  the afternoon as `×3102`, `×2104` and so on. Only the colors of the digits hint at two numbers.
- **How often:** on 6 of 2,500 drawn days, each with 1,000 boats and a pond of 2, and never before
  day 3. I didn't see it in `show`.

### What I tried
- 20,600 pictures from `show`, of busy, uneven canals. None counted more boats than the day had. The
  2,500 days above were searched at every tick by a caller that isn't committed, and two of its
  finds were then seen in `watch`.
- 425,000 dry days with up to 14 given boats, on 2 to 50 uneven locks, at or just under the depth
  that's always enough. None hung or panicked, and none of the 88,000 refusals was for 0 boats.
- 746 days on 31 to 255 locks, with up to 255 minutes of patience and boats given to the second.
  Each had the same report with `--locks` as with a file of usual locks.
- Nine extreme canals of 63 locks and 100 boats, wet and dry. The slowest report took 7 s, which is
  within the ten that are allowed.
- `watch` on a terminal: each pace against a real clock, pausing, Ctrl-Z, Ctrl-C, and input or
  output that's redirected. Odd times of day, and wide or accented names in the picture.

### For the owner to decide
README.md or NOTES.md names the first two. They come from 76,800 drawn reports, and both are at the
depth that's always enough.
1. **On a dry day, looking ahead can lose on every count.** On 60 (5) 100 (5) 100 (5) 40, with
   `--boats 10 --seed 17 --depth 32`, it makes 114 turns to routine's 102, pumps 9.8 L more, and
   has an average wait of 49 minutes to 34. A dry day is meant to show visitors why water is saved.
   It pumped more in 310 of the reports, by up to 14.8 L, so this goes beyond gap 5 above.
2. **Half an hour of patience can add hours to the longest wait.** On 100 (24) 80 (12) 80 (12) 60,
   with `--depth 27`, that's 1 h 40 by routine and 4 h 07 looking ahead. Should a boat's whole delay
   have a limit?
3. **On 80 columns, `watch` cuts off the longest wait on a very busy day.** With README's midi.txt
   and `--boats 1500`, its top line ends `at most 110 h…` on day 6.
