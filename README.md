# Miniature canal locks

A working model of a flight of locks, for the terminal. Toy boats arrive from both ends, each
filling lets water down, and one pump lifts it back to the top. The keeper tries to save water:
before turning a lock, it plays the next few hours out on copies of the canal, and holds the lock if
a boat that's on its way could share the chamber or ride a turn that would have carried nobody.

```
10:08   Through: 11   Pumped: 22.3 L   Wait: 19 min, at most 42 min


┌»         ╫      ╫
│ ▇▇▇▇▇▇▇▇▇╫      ╫
│ █████████╫      ╫
│ ▒▒▒▒▒▒▒▒▒▒▁▁▁▁|>╫         ╥      ╫
│ ▒▒▒▒▒▒▒▒▒▒████◥◤╫▇▇▇▇▇▇▇▇▇▇▇▇▇▇▇▇╫
│ ▒▒▒▒▒▒▒▒▒▒██████»████████████████╫
│ ▒▒▒▒▒▒▒▒▒▒▒▒▒▒▒▒▒▒▒▒▒▒▒▒▒▒▒██████╫         ╫      ╥
│ ▒▒▒▒▒▒▒▒▒▒▒▒▒▒▒▒▒▒▒▒▒▒▒▒▒▒▒██████╫▆▆▆▆▆▆▆▆▆╫
│ ▒▒▒▒▒▒▒▒▒▒▒▒▒▒▒▒▒▒▒▒▒▒▒▒▒▒▒██████╫█████████╫
│ ▒▒▒▒▒▒▒▒▒▒▒▒▒▒▒▒▒▒▒▒▒▒▒▒▒▒▒▒▒▒▒▒▒▒▒▒▒▒▒▒▒▒▒▒       <|       ╫      ╫
│ ▒▒▒▒▒▒▒▒▒▒▒▒▒▒▒▒▒▒▒▒▒▒▒▒▒▒▒▒▒▒▒▒▒▒▒▒▒▒▒▒▒▒▒▒███████◥◤███████╫      ╫
│ ▒▒▒▒▒▒▒▒▒▒▒▒▒▒▒▒▒▒▒▒▒▒▒▒▒▒▒▒▒▒▒▒▒▒▒▒▒▒▒▒▒▒▒▒████████████████╫      ╫
│ ▒▒▒▒▒▒▒▒▒▒▒▒▒▒▒▒▒▒▒▒▒▒▒▒▒▒▒▒▒▒▒▒▒▒▒▒▒▒▒▒▒▒▒▒▒▒▒▒▒▒▒▒▒▒▒▒▒▒▒▒▒|>|>|>╫<|
│ ▒▒▒▒▒▒▒▒▒▒▒▒▒▒▒▒▒▒▒▒▒▒▒▒▒▒▒▒▒▒▒▒▒▒▒▒▒▒▒▒▒▒▒▒▒▒▒▒▒▒▒▒▒▒▒▒▒▒▒▒▒◥◤◥◤◥◤╫◥◤███████
│ ▒▒▒▒▒▒▒▒▒▒▒▒▒▒▒▒▒▒▒▒▒▒▒▒▒▒▒▒▒▒▒▒▒▒▒▒▒▒▒▒▒▒▒▒▒▒▒▒▒▒▒▒▒▒▒▒▒▒▒▒▒██████»█████████┐
│ ▒▒▒▒▒▒▒▒▒▒▒▒▒▒▒▒▒▒▒▒▒▒▒▒▒▒▒▒▒▒▒▒▒▒▒▒▒▒▒▒▒▒▒▒▒▒▒▒▒▒▒▒▒▒▒▒▒▒▒▒▒▒▒▒▒▒▒▒▒▒▒▒▒▒▒▒▒│
│   36 mm   Lock 1   36 mm   Lock 2   35 mm   Lock 3   38 mm   Lock 4   40 mm  │
│          emptying                            held           emptying         │
└─────<─────<─────<─────<─────<──── pump on ────<─────<─────<─────<─────<─────<┘
Holding lock 3 for a boat due at 10:27 should save 4 turns.
```

## Running it
Build it with `stet build -o canal`.

    ./canal watch                          # animate a day
    ./canal show 10:08 --boats 70          # print one moment, as above
    ./canal report                         # compare the day with and without looking ahead
    ./canal watch --up 08:00 --up 08:25    # stage a lesson: the first boat is held for the second
    ./canal watch --patience 0             # a keeper who never holds a lock
    ./canal report --locks 8 --seed 2      # another canal, on another day
    ./canal watch --canal midi.txt         # your own canal, as described below
    ./canal watch --depth 30               # a dry August, with locks standing at low water

While you watch, Space pauses, + and - change the pace, the left and right arrows scroll a long
canal, and q quits. It's best on a terminal of at least 80 by 24, with 256 colors. `report` prints:

```
                            By routine   Looking ahead
Boats through                       40              40
Fillings and emptyings             183             115
  with no boat aboard               55              23
Water pumped                   137.1 L          89.0 L
Average wait                    19 min          20 min
Longest wait                    47 min          52 min
Last boat through                19:52           20:04

Looking ahead saved 48.1 L, or 35% of the pumping.
```

The keeper counts turns, which are fillings and emptyings, and not litres. If the printed litres
differ, but the turns are equal or differ the other way, the closing sentence gives both:

```
Looking ahead made 1 fewer turn, but pumped 2.7 L more.
Pumping also depends on which locks turn, and where the day leaves the water.
```

## Your own canal
`watch`, `show` and `report` take `--canal FILE` in place of `--locks`. Save this as midi.txt:

```
# From the summit down
lock 50 Océan
pond 18
lock 95 Écluse du Pré Fleuri
pond 5
lock 45 Laval
```

The file lists 1 to 255 locks from the top, with one pond between each two. The end ponds aren't
listed, and are 6 long.
- `lock LIFT NAME`: the lift is 40 to 100 whole millimetres. The name is the rest of the line, and
  has 1 to 20 characters.
- `pond LENGTH`: a whole number of chamber lengths, at most 24. Twenty times the length has to be at
  least the lift of each of its two locks.
- Blank lines, lines that begin with #, extra spaces and Windows line ends are ignored. Anything
  else is refused with exit code 2, and a message that gives the first faulty line.

The picture then has the locks' names, and draws deeper locks deeper and longer ponds longer. The
report ends with two more tables, of the turns and of all the boats' waits at each lock:

```
Turns at                    By routine   Looking ahead
Océan                               45              27
Écluse du Pré Fleuri                45              25
Laval                               56              34

Waiting at                  By routine   Looking ahead
Océan                           2 h 48          2 h 56
Écluse du Pré Fleuri            4 h 46          4 h 51
Laval                           3 h 42          2 h 48
```

A report on a described canal plays the day as `watch` does, so it's some 40 times slower than one
with `--locks` on 63 locks, and 1,000 times on a long, crowded canal. These are for four cores, and
one core takes about twice as long.

| Locks | Boats | With the usual patience | With 255 minutes |
|-|-|-|-|
| 63 | 100 | 0.5 to 1 s | 2 to 5 s |
| 127 | 100 | 1 to 2.5 s | about 10 s |
| 255 | 100 | 4 to 8 s | about 30 s |
| 63 | 1,000 | about 6 s | about 30 s |
| 255 | 1,000 | over 2 min | not timed |
| 5 | 65,535 | about 4 s | about 8 s |

## A dry summer
`watch`, `show` and `report` take `--depth MM`, with or without `--canal`. Every pond starts the day
that deep, from 20 mm up to the usual 40. `./canal report --depth 30` has the same boats as the
first report above:

```
                            By routine   Looking ahead
Boats through                       40              40
Fillings and emptyings             190             135
  with no boat aboard               74              31
Water pumped                   144.9 L         104.0 L
Average wait                    24 min          23 min
Longest wait                    1 h 01          56 min
Last boat through                20:06           20:15

Looking ahead saved 40.9 L, or 28% of the pumping.
```

With too little water the canal runs dry: no lock can fill without grounding a boat, and they all
wait for each other. A day that would strand a boat like that is refused, with exit code 2:

```
canal: --depth 20 is too shallow for this day, but 29 is always enough on this canal.
By routine, every lock would be short of water by 07:11, and 40 boats would never get through.
```

The usual locks need 29 mm, and shallower locks or longer ponds need less. Just under the depth
that's always enough, an uneven canal may run dry with some boats and not others, or with only one
of the two keepers. `report` needs both to get every boat through, and `watch` and `show` only the
one that they play. If only one keeper strands a boat, the refusal ends with one of these lines, and
finding that out can take as long as playing both keepers' days:

```
Looking ahead, every boat would get through: try watch.
By routine, every boat would get through: try --patience 0.
```

Under the depth that's always enough, a day can work at one depth and be refused at a deeper one.
With lifts of 100, 50 and 100 mm and ponds of 5, `report --seed 2` works at 32 mm and is refused at
33 mm. So lowering the depth until a day is refused may not find the least that works.

A report with a depth under 40 mm is as slow as one on a described canal. A long canal with barely
enough water is slower still, as its boats take months to get through: 255 usual locks and 100 boats
take 9 s at 30 mm, and 70 s at 29 mm. Under the depth that's always enough, `watch` and `show` play
the whole day through before they draw anything. That can take 2 s for 40 boats on 63 uneven locks,
and minutes on 255, so they start by writing this to standard error:

```
canal: checking that --depth 25 is enough. On a long canal, that can take minutes.
```

## The model
The usual lock lifts 60 mm, and a filling takes about 5 litres. Any lock holds three boats. A pond
has the surface of as many chambers as it's long, which is usually six. It starts 40 mm deep, or at
`--depth`, and overflows at 60 mm, and a boat needs 20 mm. A boat crosses it at 50 seconds a
chamber's length, and routine only heeds the boat for the last five minutes. Water moves in whole
millilitres, every ten seconds of the canal's day. The whole state is 64 bytes a lock and a few
counters, so it's cheap to copy.

`watch` and `show` run this model as it's written, a lock at a time, so they're slow on a huge
canal. With 255 locks and 255 minutes of patience, `show 23:59` can take 8 s. At 40 mm and without
`--canal`, `report` runs a fast copy of it, which is described below.

| In src/ | What it has |
|-|-|
| layout.stet, description.stet | The lifts, the ponds' lengths and depth, and a canal's file |
| water.stet | Ponds, sluices, gates and the pump, which refuse any unsafe move |
| canal.stet | Boats, and the moves that take them through a lock |
| routine.stet, keeper.stet | When a lock is wanted, and when it's worth holding |
| day.stet, timetable.stet, logbook.stet, clock.stet | A day's traffic and its waits |
| scene.stet, boats.stet, picture.stet, watch.stet, report.stet | What's shown |
| rules/ | What a pond and a lock do in a tick, which both copies are proved to follow |
| proofs/, fast/proofs/ | The longer proofs |

## The fast copy
The copy in src/fast/ only has the usual locks, ponds and depth. On those it has to give exactly the
same answers, so a change to a rule is made in both, and in src/rules/ if it's there. `stet prove`
fails if their water, locks or boats then differ.
It moves the water of 32 ponds at once, works all the locks at once as sets of bits, and skips the
trials that can't gain a boat. The other trials run on up to eight cores. Each has its own copy of
the canal, which takes 8 KB.

| In src/fast/ | What it has |
|-|-|
| lock_set.stet | Sets of locks, and a small count for each lock, as bits |
| packed_water.stet, sluice.stet, lanes.stet, packed_canal.stet | The water, the boats, the locks and routine |
| packed_day.stet, packed_logbook.stet | A day's traffic and its waits |
| scout.stet, reach.stet | The keeper's obvious decisions, and the questions that are left |
| trial.stet, inquiry.stet, agenda.stet | The trials that answer those, and their order on the cores |

| A report at 40 mm, without `--canal`, on | Time | Memory |
|-|-|-|
| 4 locks and 40 boats, as above | 4 ms | 2.4 MB |
| 60 to 190 locks, 100 to 200 boats, and 30 to 60 minutes of patience | 15 to 30 ms | 3 MB |
| 4 locks and 65,535 boats | 0.1 s | 4 MB |
| 255 locks and 1,000 boats | 0.1 s | 4 MB |
| 255 locks, 65,535 boats and 255 minutes of patience | 4 s | 6.5 MB |

These are for four cores with AVX-512. The second takes about 2.5 times as long on one core
(`STET_CORES=1`), where it needs 1.9 MB, and about 2.2 times as long with only AVX2. Time what
`stet build` makes, as a development build is some 50 times slower. slow/largest.sh runs the last two,
and slow/drawn_days.sh runs a day on each length of canal. slow/same_drawn_days.stet compares such
days with those that `watch` plays, and slow/described.sh runs and times described canals.

## What's proved
The proofs are about the model and its fast copy. That your options, file and timetable reach them
unchanged, and that the picture and the report show them truly, is only tested. The proofs also say
nothing of a run that panics or never ends, so **that every boat gets through is only tested**.

### Safety
These hold for every command, on any canal and at any depth, whatever orders the keeper gives.
- A gate is open, even by a crack, only while the water on both sides is level to within a
  hundredth of a millimetre.
- The ponds and chambers together always hold exactly the water that they started with.
- A filling is never started if it would leave the pond above too shallow for a boat. Every pond and
  chamber is always deep enough for one, and no pond is ever above its banks.
- A boat only goes into or out of a chamber by a gate that's wide open, and no chamber holds more
  than three.
- No boat appears, vanishes or turns round, from when it reaches its first lock until it's out of
  its last.
- The loops that move water never panic.

### Locks that wait for water
A lock waits if filling would ground a boat, or if emptying would flood the pond below.
- Two neighboring locks never wait for each other's water. Nor do the top and bottom locks, once the
  pump has stopped.
- With the pump stopped, the locks are never all waiting to empty.
- A canal never runs dry if it starts at the depth that a refusal calls always enough, or deeper.
  That depth is never over 40 mm.
- A canal that has run dry stays so, and no more boats get through. That the commands refuse just
  the days that strand a boat is only tested.
- `watch` and `show` write to standard error before they start checking that a depth is enough. What
  they write, and at which depths, is only tested.

### Holds and totals
These are for `watch`, `show` and the reports with `--canal` or under 40 mm. They aren't proved for
other reports, which use the fast copy.
- A lock that's resting and ready for a moored boat is started at once, unless the keeper is holding
  it. That a lock is started for a boat at its other gate, or for a neighbor that needs water, is
  only tested.
- No hold runs past the keeper's patience, counted from when the lock was first held for that turn.
  A boat can still wait longer than that, as it may be held again, or be waiting for water.
- The locks' turns add up to the day's, and so do their waits before rounding. That each is counted
  rightly, and put down to the right lock, is only tested.

### The fast copy
Only these parts of its agreement with `watch` are proved. That a whole report has the totals of the
day that `watch` plays is only tested.
- Given the same boats and the same orders, the two copies have the same water, gates and boats at
  every step, and have pumped the same amount. Routine has a reason to start the same locks in both.
- When routine starts many locks at once, it only starts ones that are resting and aren't held, and
  changes nothing else.
- `report` skips the trials of a hold that can't gain a boat, and its two estimates for that are
  safe. It never overcounts the boats that a lock would carry if it were started now, and never
  misses a known boat that could reach the gate in time. How the keeper uses them is only tested.

## What's only tested
- Both keepers choose as a slow, plain one does, which shares no code or constants with them. That's
  tried on small drawn days, and on eight chosen days of up to 22 locks. On uneven canals, it's
  tried on small drawn days and three longer ones, and under 40 mm on four chosen days.
- A file is read as it's written, or refused at its first faulty line. One of 60 mm locks and ponds
  of 6 gives the totals of `--locks` at the same depth.
- Every boat gets through at the depth that's always enough, on drawn days of up to 9 locks. At any
  depth, a small drawn day is given up just when the plain keeper can't get its boats through.
- A refusal suggests the other keeper just when that one gets every boat through. That's tried on
  drawn days of 2 or 3 locks, on which either keeper or both strand a boat.
- The report's closing words agree with the turns and litres in its table, on drawn totals.
- `report` has the totals of the day that `watch` plays, in whatever order the cores finish their
  trials. That covers its trials and forecasts, the order in which it starts locks within a tick,
  and its counts of turns and waits.
- Every boat gets through, and no lock rests with a boat moored at either gate for more than five
  minutes past the keeper's patience. For the fast copy, that's tried on drawn days of up to 255
  locks, 255 boats and 255 minutes of patience, with a keeper who holds locks at random. With the
  real keeper of `watch`, drawn days have up to 9 locks, or 5 for the limit on patience. In slow/,
  that keeper also gets up to 40 boats through each length of canal. Its drawn days are on uneven
  canals too, with up to 30 boats for each length in slow/.
- Flows, waits and pumping totals match a slow, plain canal that tracks each boat and each
  millilitre, on usual and uneven canals and on a few dry days. So do the turns and waits at each
  lock.
- Looking ahead saves a quarter of the water or more on ten sample days. It isn't the best possible
  plan. It can lose on an unlucky day, and gains little on a canal that's jammed with boats.
- The picture, the keys and the command line. On drawn days, the picture has each boat that there's
  room for, level water at each open gate, and captions that say what the locks are doing. On drawn
  canals, each lock can be brought into view on 80 by 24, and its name is clear of the depths. With
  drawn queues, on screens up to 80 columns wide, every count is the size of one queue.

## What's checked as it runs
A failed check stops the program.
- Only a resting lock is started, and each hold in the fast copy ends by its deadline.
- Indexes and overflow, outside the loops that move water.
