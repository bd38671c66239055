# Miniature canal locks

This is a working model of a flight of locks, which lock keepers can run in a terminal to explain
their job. Toy boats arrive from both ends, each filling lets water down, and one pump lifts it back
to the top.

The model has two keepers. One works **by routine**, and fills or empties a lock, which is called a
turn, as soon as that helps a boat. The other saves water by **looking ahead**. It holds a lock if a
boat that's on its way could share the chamber, or ride a turn that would have carried nobody.

This page is for those who use the model. [DESIGN.md](DESIGN.md) is for programmers, and
[NOTES.md](NOTES.md) has the finer rules.

## Running it
Build the program, and then watch a day with four locks and 40 boats:

    stet build -o canal
    ./canal watch

Space pauses, + and - change the pace, the left and right arrows scroll a long canal, and q quits.
It looks best on a terminal of at least 80 by 24, with 256 colors.

`show` prints one moment of a day. `./canal show 10:08 --boats 70` prints this:

```
10:08   Through: 11   Pumped: 22.3 L   Wait: 19 min, at most 42 min


┌»         ╫      ╫
│ ▇▇▇▇▇▇▇▇▇╫      ╫
│ █████████╫      ╫
│ ▒▒▒▒▒▒▒▒▒▒▁▁▁▁|>╫         ╥      ╫
│ ▒▒▒▒▒▒▒▒▒▒████◥◤╫▇▇▇▇▇▇▇▇▇▇▇▇▇▇▇▇╫
│ ▒▒▒▒▒▒▒▒▒▒██████»████████████████╫
│ ▒▒▒▒▒▒▒▒▒▒▒▒▒▒▒▒▒▒▒▒▒▒▒▒▒▒▒██████╫         ╫      ╥
│ ▒▒▒▒▒▒▒▒▒▒▒▒▒▒▒▒▒▒▒▒▒▒▒▒▒▒▒██████╫▆▆▆▆▆▆▆▆▆╫
│ ▒▒▒▒▒▒▒▒▒▒▒▒▒▒▒▒▒▒▒▒▒▒▒▒▒▒▒██████╫█████████╫
│ ▒▒▒▒▒▒▒▒▒▒▒▒▒▒▒▒▒▒▒▒▒▒▒▒▒▒▒▒▒▒▒▒▒▒▒▒▒▒▒▒▒▒▒▒       <|       ╫      ╫
│ ▒▒▒▒▒▒▒▒▒▒▒▒▒▒▒▒▒▒▒▒▒▒▒▒▒▒▒▒▒▒▒▒▒▒▒▒▒▒▒▒▒▒▒▒███████◥◤███████╫      ╫
│ ▒▒▒▒▒▒▒▒▒▒▒▒▒▒▒▒▒▒▒▒▒▒▒▒▒▒▒▒▒▒▒▒▒▒▒▒▒▒▒▒▒▒▒▒████████████████╫      ╫
│ ▒▒▒▒▒▒▒▒▒▒▒▒▒▒▒▒▒▒▒▒▒▒▒▒▒▒▒▒▒▒▒▒▒▒▒▒▒▒▒▒▒▒▒▒▒▒▒▒▒▒▒▒▒▒▒▒▒▒▒▒▒|>|>|>╫<|
│ ▒▒▒▒▒▒▒▒▒▒▒▒▒▒▒▒▒▒▒▒▒▒▒▒▒▒▒▒▒▒▒▒▒▒▒▒▒▒▒▒▒▒▒▒▒▒▒▒▒▒▒▒▒▒▒▒▒▒▒▒▒◥◤◥◤◥◤╫◥◤███████
│ ▒▒▒▒▒▒▒▒▒▒▒▒▒▒▒▒▒▒▒▒▒▒▒▒▒▒▒▒▒▒▒▒▒▒▒▒▒▒▒▒▒▒▒▒▒▒▒▒▒▒▒▒▒▒▒▒▒▒▒▒▒██████»█████████┐
│ ▒▒▒▒▒▒▒▒▒▒▒▒▒▒▒▒▒▒▒▒▒▒▒▒▒▒▒▒▒▒▒▒▒▒▒▒▒▒▒▒▒▒▒▒▒▒▒▒▒▒▒▒▒▒▒▒▒▒▒▒▒▒▒▒▒▒▒▒▒▒▒▒▒▒▒▒▒│
│   36 mm   Lock 1   36 mm   Lock 2   35 mm   Lock 3   38 mm   Lock 4   40 mm  │
│          emptying                            held           emptying         │
└─────<─────<─────<─────<─────<──── pump on ────<─────<─────<─────<─────<─────<┘
Holding lock 3 for a boat due at 10:27 should save 4 turns.
```

`./canal report` compares the two keepers on the same day:

```
                            By routine   Looking ahead
Boats through                       40              40
Fillings and emptyings             183             115
  with no boat aboard               55              23
Water pumped                   137.1 L          89.0 L
Average wait                    19 min          20 min
Longest wait                    47 min          52 min
Last boat through                19:52           20:04

Looking ahead saved 48.1 L, or 35% of the pumping.
```

The keeper counts turns and not litres. If the litres differ, but the turns are equal or differ the
other way, the closing words give both.

All three commands take these options.

| Option | What it does |
|-|-|
| `--locks 8` | Sets the number of locks, which can be up to 255. |
| `--canal midi.txt` | Uses your own canal in place of `--locks`. |
| `--depth 30` | Starts every pond this many millimetres deep, from 20 up to the usual 40. |
| `--boats 70` | Sets how many boats come at random, which can be up to 65,535. |
| `--seed 2` | Chooses another random day. |
| `--up 08:00`, `--down 08:00` | Adds a boat at the bottom or the top. No random boats then come, unless you give `--boats`. |
| `--patience 10` | Sets the most minutes that a lock is held, which is usually 30 and can be up to 255. With 0, the keeper follows routine. |

To stage a lesson, try `./canal watch --up 08:00 --up 08:25`. The first boat is held for the second.

## Your own canal
The usual lock lifts 60 mm and takes about 5 litres to fill, and the usual pond is as long as six
chambers. Any lock holds three boats, and a boat takes 50 seconds to cruise a chamber's length.
To try other lifts and ponds, save this as midi.txt, and run `./canal watch --canal midi.txt`:

```
# From the summit down
lock 50 Océan
pond 18
lock 95 Écluse du Pré Fleuri
pond 5
lock 45 Laval
```

The file lists 1 to 255 locks from the top, with one pond between each two. The end ponds aren't
listed, and are 6 long.
- In `lock LIFT NAME`, the lift is 40 to 100 whole millimetres. The name is the rest of the line,
  and has 1 to 20 characters.
- In `pond LENGTH`, the length is a whole number of chambers, and is at most 24. Twenty times the
  length has to be at least the lift of each of the pond's two locks.
- Blank lines, lines that begin with #, extra spaces and Windows line ends are ignored. Anything
  else is refused with exit code 2, and a message that gives the first faulty line.

The picture then names the locks, and draws deeper locks deeper and longer ponds longer. The report
ends with two more tables, which give the turns and all the boats' waits at each lock.

## A dry summer
A boat needs 20 mm of water, and a pond overflows at 60 mm. With `--depth 30`, you'll see locks wait
for water. With too little, the canal runs dry, as no lock can fill without grounding a boat. A day
that would strand a boat like that is refused. `./canal report --depth 20` says:

```
canal: --depth 20 is too shallow for this day, but 29 is always enough on this canal.
By routine, every lock would be short of water by 07:11, and 40 boats would never get through.
```

Shallower locks and longer ponds need less water. Just under the depth that's always enough, it can
depend on the boats and on the keeper. If only one keeper would strand a boat, the refusal tells you
how to watch the other. At those depths, `watch` and `show` say that they're checking, and play the
whole day through before they draw anything.

## Known limits
- **Looking ahead can lose on a dry day.** Take lifts of 60, 100, 100 and 40 mm, with ponds of 5.
  With `--boats 10 --seed 17 --depth 32`, it makes 114 turns to routine's 102, pumps 9.8 L more, and
  has an average wait of 49 minutes to routine's 34. It can also lose on an unlucky day at the
  usual depth, and it gains little on a canal that's jammed with boats.
- **A boat's holds can add up to hours,** since patience limits each hold and not their sum. Take
  lifts of 100, 80, 80 and 60 mm, with ponds of 24, 12 and 12. With `--depth 27`, the longest wait
  is 1 h 40 by routine, and 4 h 07 looking ahead.
- **On 80 columns, a very busy day cuts the top line of `watch` short.** With midi.txt and
  `--boats 1500`, it ends `at most 110 h…` on day 6.
- **More water can get a day refused,** under the depth that's always enough. With lifts of 100, 50
  and 100 mm and ponds of 5, `report --seed 2` works at 32 mm and is refused at 33 mm.
- **A very long canal can keep you waiting for minutes** if it's dry or described in a file.

## What's proved
A proved rule holds on every run, and a tested one has held on the cases that were tried. The proofs
are about the **real model**, which `watch` and `show` play, and about its **fast copy**, which
`report` uses at 40 mm without `--canal`.

These safety rules are proved for every command, on any canal and at any depth.
- A gate is open, even by a crack, only while the water on both sides is level to within a hundredth
  of a millimetre.
- The ponds and chambers together always hold exactly the water that they started with.
- A filling is never started if it would leave the pond above too shallow for a boat. Every pond and
  chamber is always deep enough for one, and no pond is ever above its banks.
- A boat only passes a gate that's wide open, and no chamber holds more than three.
- No boat appears, vanishes or turns round between its first lock and its last.
- The loops that move water never crash.

These are proved of locks that wait, because filling would ground a boat or emptying would flood a
pond.
- Two neighboring locks never wait for each other's water. Once the pump has stopped, nor do the top
  and bottom locks, and the locks are never all waiting to empty.
- A canal never runs dry if it starts at least at the depth that a refusal calls always enough. That
  depth is never over 40 mm.
- A canal that has run dry stays so, and no more boats get through.
- `watch` and `show` write to standard error before they start checking a depth.

These are proved of the real model alone.
- A lock that's resting and ready for a moored boat is started at once, unless it's being held.
- No hold runs past the keeper's patience, counted from when the lock was first held for that turn.
- The locks' turns add up to the day's, and so do their waits before rounding.

These are proved of the fast copy.
- Given the same boats and orders, it has the same water, gates, boats and pumping as the real model
  at every step, and routine has a reason to start the same locks in both.
- When routine starts many locks at once, it only starts ones that are resting and aren't held, and
  changes nothing else.
- It uses two estimates to skip holds that can't gain a boat. One never overcounts the boats that a
  lock would carry if it were started now, and the other never misses a known boat that could reach
  the gate in time.

The proofs say nothing of a run that crashes or never ends. The program checks as it runs, and stops
otherwise, that only a resting lock is started, that each hold in the fast copy ends by its
deadline, and that no index or number is out of range.

## What's only tested
- **Every boat gets through,** and no lock rests with a boat moored at it for more than five minutes
  past the keeper's patience. The second is only tried at 40 mm.
- The flows, turns, waits and both keepers' choices match those of the **plain model**, a slow and
  obvious one that shares no code or constants with the program. That's tried on small random days
  and a few longer ones, on usual, uneven and dry canals.
- `report` has the totals of the day that `watch` plays, on any number of cores. That covers how the
  fast copy uses its estimates. A file of usual locks and ponds gives the totals of `--locks`.
- A day is refused just when it strands a boat, and the other keeper is suggested just when it
  strands none. Which depths are checked first, and what's then written, is also only tested.
- Looking ahead saves a quarter of the water or more on ten sample days.
- Your options and file reach the model unchanged, and a faulty file is refused at its first faulty
  line.
- The picture and the report show the model truly, and the keys work. Every count in the picture is
  the size of one queue, and the report's closing words agree with its table.
