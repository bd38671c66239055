# Reviews

## 2027-01-09, after `--depth` (ae231e1)
**No bug found.** All of this was tried on the built program.
- 17,600 drawn days gave the same report with `--locks` as with a file of usual locks. They had up
  to 34 locks, any patience, boats that came together or around midnight, and one core or four.
- 23,400 drawn days on uneven canals of up to 14 locks, most of them near the depth that's always
  enough, went through `report` and `show`. None panicked or hung. Each report had every boat
  through, and its locks' turns added up. All 5,670 that were refused were under that depth.
- Bad and odd options, and canal files with odd names, line ends and encodings, with 256 locks, or
  read through a link or a pipe.
- `watch` on a terminal, where a dry day ended with the report's totals. It was also resized from
  1 by 1 to 200 by 60, and scrolled to the end of 255 busy locks.
- The largest days: 65,537 boats on 255 locks (4 s), and 65,535 on one lock at 29 mm.

### For the owner to decide
These are gaps that README.md or NOTES.md names, worst first. A canal is written here as its lifts,
with the ponds' lengths in brackets.
1. **`watch` and `show` can be silent for a minute on a long, dry canal.** Take 255 locks of 40 and
   100 mm by turns, with ponds of 12. `show 00:00 --depth 25` takes 50 s to print a canal on which
   nothing has happened yet, against 7 ms at `--depth 26`. `watch` plays the same day first, and
   nothing says that it's working. Should it say so, or start at once and stop if it runs dry?
2. **`report` refuses the days that best show why water is saved.** On 50 (12) 60, with `--seed 4
   --depth 25`, looking ahead gets all 40 boats through and routine strands 25. `report` only says
   that the depth is too shallow, and not that looking ahead would have managed. This is part of
   the open question in NOTES.md.
3. **Looking ahead can strand boats that routine gets through.** On 100 (5) 80 (12) 60, with `--seed
   4 --depth 30`, it strands 14, so every command refuses the day. With `--patience 0` all 40 get
   through, but the message only suggests more water.
4. **More water can turn an accepted day into a refused one.** On 100 (5) 50 (5) 100, `report --seed
   2` works at 32 and 34 mm, but calls 33 "too shallow". A keeper who lowers the depth until it's
   refused won't have found the least that works.
5. **The closing sentence can blame the keeper for where the water was left.** `report --locks 8
   --boats 2 --seed 7` has 22 turns against routine's 24, and says "Looking ahead cost 0.3 L more".
   The pump's total leaves out what the ponds are still short of. It was under a litre in the cases
   that I looked at.
