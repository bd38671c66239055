# Design

This page is for programmers. [README.md](README.md) says what the program does, and what's proved
and tested. [NOTES.md](NOTES.md) has the rules that a change has to keep.

## Three models
| Name | Where | What it's for |
|-|-|-|
| The real model | src/ | It runs any canal, a lock at a time, for `watch`, `show` and the reports with `--canal` or under 40 mm. |
| The fast copy | src/fast/ | It only has the usual locks, ponds and depth, and gives the other reports. Its names say "packed". |
| The plain model | src/plain.tests, src/plain_keeper.tests | It tracks each boat and each millilitre, and only the tests use it. |

These three and the spec functions check each other, so don't merge any of them, or let the plain
model share the others' code or constants. A change to a rule is made in all three, and in
src/rules/ if it's there. `stet prove` fails if the water, locks or boats of the first two differ.

## The real model
Water moves in whole millilitres, in ticks of ten seconds. The whole state is 64 bytes a lock and a
few counters, so it's cheap to copy. Before turning a lock, the keeper who looks ahead plays the
next few hours out on such copies, which are called trials.

| In src/ | What it has |
|-|-|
| main.stet, plan.stet | The command line, and the days that it asks for |
| dry_day.stet | Which days are refused for want of water, and what's advised |
| figures.stet | The canal's measurements and limits |
| layout.stet, description.stet | The lifts, the ponds' lengths and depth, and a canal's file |
| water.stet | Ponds, sluices, gates and the pump, which refuse any unsafe move |
| canal.stet | Boats, and the moves that take them through a lock |
| routine.stet, keeper.stet | When a lock is wanted, and when it's worth holding |
| day.stet, timetable.stet, logbook.stet, clock.stet | A day's traffic and its waits |
| scene.stet, boats.stet, picture.stet, watch.stet, report.stet | What's shown |
| rules/ | What a lock and the usual pond do in a tick, which the real model and the fast copy are proved to follow |
| proofs/, fast/proofs/ | The longer proofs |

## The fast copy
It has to give exactly the real model's answers. It moves the water of 32 ponds at once, works all
the locks at once as sets of bits, and skips the trials that can't gain a boat. The other trials run
on up to eight cores. Each has its own copy of the canal, which takes 8 KB.

| In src/fast/ | What it has |
|-|-|
| lock_set.stet | Sets of locks, and a small count for each lock, as bits |
| packed_water.stet, sluice.stet, lanes.stet, packed_canal.stet | The water, the boats, the locks and routine |
| packed_day.stet, packed_logbook.stet | A day's traffic and its waits |
| scout.stet, reach.stet | The keeper's obvious decisions, and the questions that are left |
| trial.stet, inquiry.stet, agenda.stet | The trials that answer those, and their order on the cores |

## Running the checks
A change has to pass `stet prove --thorough` and `stet test --thorough --scripts`.

Each module's tests are beside it, and the helpers that they share are mostly in layout.tests and
day.tests. The tests in src/commands/ run the whole program on a simulated machine, and the scripts
in test/ run the built one.

The scripts in slow/ are run by hand, and each says how. largest.sh runs the largest reports, and
drawn_days.sh runs a day on each length of canal. same_drawn_days.stet compares such days with the
real model's, and described.sh runs and times described canals.

## Speed
Time what `stet build` makes, as a development build is some 50 times slower. These times are for
four cores with AVX-512.

| A report by the fast copy, on | Time | Memory |
|-|-|-|
| 4 locks and 40 boats | 4 ms | 2.4 MB |
| 60 to 190 locks, 100 to 200 boats, and 30 to 60 minutes of patience | 15 to 30 ms | 3 MB |
| 4 locks and 65,535 boats | 0.1 s | 4 MB |
| 255 locks and 1,000 boats | 0.1 s | 4 MB |
| 255 locks, 65,535 boats and 255 minutes of patience | 4 s | 6.5 MB |

The second takes about 2.5 times as long on one core (`STET_CORES=1`), where it needs 1.9 MB, and
about 2.2 times as long with only AVX2.

A report by the real model is some 40 times slower on 63 locks, and 1,000 times on a long, crowded
canal. One core takes about twice as long as this.

| Locks | Boats | With the usual patience | With 255 minutes |
|-|-|-|-|
| 63 | 100 | 0.5 to 1 s | 2 to 5 s |
| 127 | 100 | 1 to 2.5 s | about 10 s |
| 255 | 100 | 4 to 8 s | about 30 s |
| 63 | 1,000 | about 6 s | about 30 s |
| 255 | 1,000 | over 2 min | not timed |
| 5 | 65,535 | about 4 s | about 8 s |

With 255 locks and 255 minutes of patience, `show 23:59` can take 8 s.

A long canal with barely enough water is slower still, as its boats take months to get through. A
report on 255 usual locks and 100 boats takes 9 s at 30 mm, and 70 s at 29 mm. Checking a depth for
`watch` or `show` can take 2 s for 40 boats on 63 uneven locks, and minutes on 255. A refusal can
take as long as playing both keepers' days.
