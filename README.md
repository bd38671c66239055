# Miniature canal locks

A working model of a flight of locks, for the terminal. Toy boats arrive from both ends, each
filling lets water down, and one pump lifts it back to the top. The keeper tries to save water:
before turning a lock, it plays the next few hours out on copies of the canal, and holds the lock if
a boat that's on its way could share the chamber or ride a turn that would have carried nobody.

```
10:08   Through: 11   Pumped: 22.3 L   Wait: 19 min, at most 42 min


┌»         ╫      ╫
│ ▇▇▇▇▇▇▇▇▇╫      ╫
│ █████████╫      ╫
│ ▒▒▒▒▒▒▒▒▒▒▁▁▁▁|>╫         ╥      ╫
│ ▒▒▒▒▒▒▒▒▒▒████◥◤╫▇▇▇▇▇▇▇▇▇▇▇▇▇▇▇▇╫
│ ▒▒▒▒▒▒▒▒▒▒██████»████████████████╫
│ ▒▒▒▒▒▒▒▒▒▒▒▒▒▒▒▒▒▒▒▒▒▒▒▒▒▒▒██████╫         ╫      ╥
│ ▒▒▒▒▒▒▒▒▒▒▒▒▒▒▒▒▒▒▒▒▒▒▒▒▒▒▒██████╫▆▆▆▆▆▆▆▆▆╫
│ ▒▒▒▒▒▒▒▒▒▒▒▒▒▒▒▒▒▒▒▒▒▒▒▒▒▒▒██████╫█████████╫
│ ▒▒▒▒▒▒▒▒▒▒▒▒▒▒▒▒▒▒▒▒▒▒▒▒▒▒▒▒▒▒▒▒▒▒▒▒▒▒▒▒▒▒▒▒       <|       ╫      ╫
│ ▒▒▒▒▒▒▒▒▒▒▒▒▒▒▒▒▒▒▒▒▒▒▒▒▒▒▒▒▒▒▒▒▒▒▒▒▒▒▒▒▒▒▒▒███████◥◤███████╫      ╫
│ ▒▒▒▒▒▒▒▒▒▒▒▒▒▒▒▒▒▒▒▒▒▒▒▒▒▒▒▒▒▒▒▒▒▒▒▒▒▒▒▒▒▒▒▒████████████████╫      ╫
│ ▒▒▒▒▒▒▒▒▒▒▒▒▒▒▒▒▒▒▒▒▒▒▒▒▒▒▒▒▒▒▒▒▒▒▒▒▒▒▒▒▒▒▒▒▒▒▒▒▒▒▒▒▒▒▒▒▒▒▒▒▒|>|>|>╫<|
│ ▒▒▒▒▒▒▒▒▒▒▒▒▒▒▒▒▒▒▒▒▒▒▒▒▒▒▒▒▒▒▒▒▒▒▒▒▒▒▒▒▒▒▒▒▒▒▒▒▒▒▒▒▒▒▒▒▒▒▒▒▒◥◤◥◤◥◤╫◥◤███████
│ ▒▒▒▒▒▒▒▒▒▒▒▒▒▒▒▒▒▒▒▒▒▒▒▒▒▒▒▒▒▒▒▒▒▒▒▒▒▒▒▒▒▒▒▒▒▒▒▒▒▒▒▒▒▒▒▒▒▒▒▒▒██████»█████████┐
│ ▒▒▒▒▒▒▒▒▒▒▒▒▒▒▒▒▒▒▒▒▒▒▒▒▒▒▒▒▒▒▒▒▒▒▒▒▒▒▒▒▒▒▒▒▒▒▒▒▒▒▒▒▒▒▒▒▒▒▒▒▒▒▒▒▒▒▒▒▒▒▒▒▒▒▒▒▒│
│   36 mm   Lock 1   36 mm   Lock 2   35 mm   Lock 3   38 mm   Lock 4   40 mm  │
│          emptying                            held           emptying         │
└─────<─────<─────<─────<─────<──── pump on ────<─────<─────<─────<─────<─────<┘
Holding lock 3 for a boat due at 10:27 should save 4 turns.
```

## Running it
Build it with `stet build -o canal`.

    ./canal watch                          # animate a day
    ./canal show 10:08 --boats 70          # print one moment, as above
    ./canal report                         # compare the day with and without looking ahead
    ./canal watch --up 08:00 --up 08:25    # stage a lesson: the first boat is held for the second
    ./canal watch --patience 0             # a keeper who never holds a lock
    ./canal report --locks 8 --seed 2      # another canal, on another day

While you watch, Space pauses, + and - change the pace, the left and right arrows scroll a long
canal, and q quits. It's best on a terminal of at least 80 by 24, with 256 colors. `report` prints:

```
                            By routine   Looking ahead
Boats through                       40              40
Fillings and emptyings             183             115
  with no boat aboard               55              23
Water pumped                   137.1 L          89.0 L
Average wait                    19 min          20 min
Longest wait                    47 min          52 min
Last boat through                19:52           20:04

Looking ahead saved 48.1 L, or 35% of the pumping.
```

## The model
Each lock lifts 60 mm and holds three boats, and a filling takes about 5 litres. A pond has the
surface of six chambers. It starts 40 mm deep and overflows at 60 mm, and a boat needs 20 mm. Water
moves in whole millilitres, every ten seconds of the canal's day. The whole state is 26 bytes a lock
and a few counters, so it's cheap to copy.

The report above, which simulates two days and all of the keeper's trials, takes under 10 ms. With
32 locks and 100 boats it takes 0.5 s, and with 4 locks and 65,535 boats 0.4 s. Every trial copies
and runs the whole canal, so a huge one is slow: 255 locks with 1,000 boats take 47 s, and with
65,535 boats ten minutes or more.

| In src/ | What it has |
|-|-|
| water.stet | Ponds, sluices, gates and the pump, which refuse any unsafe move |
| canal.stet | Boats, and the moves that take them through a lock |
| routine.stet, keeper.stet | When a lock is wanted, and when it's worth holding |
| day.stet, timetable.stet, logbook.stet, clock.stet | A day's traffic and its waits |
| scene.stet, boats.stet, picture.stet, watch.stet, report.stet | What's shown |

## What's proved
These hold for any number of locks, whatever orders a keeper gives.
- A gate is open, even by a crack, only while the water on both sides is level to within a
  hundredth of a millimetre.
- The ponds and chambers together always hold exactly the water that they started with.
- A filling is never started if it would leave the pond above too shallow for a boat. Every pond and
  chamber is always deep enough for one, and no pond is ever above its banks.
- A gate stays wide open while a boat is marked as passing it, and no chamber holds more than three.

## What's only tested
- No boat appears or vanishes, or enters or leaves a chamber unless the gate is wide open.
- Every boat gets through, and a lock isn't held for longer than the keeper's patience.
- Flows, waits and pumping totals match a slow, plain canal that tracks each boat and each millilitre.
- Looking ahead saves a quarter of the water or more on ten sample days. It isn't the best possible
  plan. It can lose on an unlucky day, and gains little on a canal that's jammed with boats.
- The picture, the keys and the command line.

Indexes and overflow, outside the loops that move water through the locks, are checked as it runs.
