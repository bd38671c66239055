# Notes

## Open questions
None.

## Rules that must always hold
These hold at any depth and on any canal. Rules 1 to 10 are for every day that's accepted.
1. A gate is only ever open, even by a crack, while the water on both sides of it is level.
2. No water appears or vanishes.
3. The keeper never starts a filling that would ground a boat in the pond above, and no boat is ever
   aground anywhere. A pond is kept deep enough for a boat even when it has none.
4. No pond overflows its banks. There are no weirs, so an emptying that would flood one is refused.
5. No boat appears, vanishes or passes a gate that isn't wide open.
6. Every boat gets through.
7. To save water, the keeper never holds a lock for longer than the patience that was set. Patience
   applies to each turn of each lock. It counts from when the lock was first held, even if nothing
   wants the lock for a while. After it runs out, a lock still waits for a boat in the pond that
   will moor at its level gate within five minutes.
8. `report` gives exactly the totals of the day that `watch` plays, on any number of cores. The
   locks' turns and waits are that day's too, and add up to its totals before they're rounded.
9. A file of 60 mm locks and ponds of 6 gives exactly the totals that `--locks` gives for that many,
   at the same depth.
10. Every count in the picture is the true size of one queue. A queue has a count if it's too long
    to draw, and counts may touch, as in `×2×10`. Where a pond's two counts would overlap, only the
    larger is shown, or on a tie that of the boats going down. One that the edge of a narrow
    terminal would cut off is left out.
11. A day is refused for want of water, with exit code 2 and no output, just when it strands a boat,
    so any depth will do for a day with no boats. `report` needs both keepers to get every boat
    through. `watch` and `show` only need their own to, but for the whole day, whatever time is
    asked for. The refusal suggests the other keeper just when that one strands no boat. With
    `--patience 0` both keepers follow routine, so it suggests neither.

## Other rules

### The day
- Random boats reach their first lock between 07:00 and 19:00. Nobody is turned away: the day goes
  on, past midnight if need be, until they're all through. `show` only reaches the first 24 hours.
- Every lock starts the day empty, with its gates shut. A gate is left open after boats leave by it.
- Boats that are going the same way never overtake, and a pond has room for any number.
- A boat is waiting while it's moored at a lock, even as the gate opens for it, and while it's shut
  in a lock that shows low or high water, but not while its lock is leveling. The waits that are
  shown add up all the locks on its way.

### The water
- A pond has the surface of as many chambers as it's long.
- Water moves in whole millilitres, every ten seconds, so two surfaces count as level when one more
  millilitre would overshoot.
- When a filling or an emptying is refused, the neighboring lock is turned to pass water on, even
  with no boat.
- The pump runs whenever the bottom pond is deeper than the top one. Its total leaves out any water
  that the ponds are still short of at the day's end.

### The keepers
- Routine heeds a boat for the last five minutes before it moors. In a pond that takes less time to
  cross, it heeds the boat as it enters, and no sooner.
- The keeper knows of every boat in the canal, and of those that ring ahead, which is by an hour.
- The keeper will delay one boat by up to 20 minutes to save one filling or emptying, however deep
  the lock is. It sometimes holds a lock just to save time.
- A hold ends just when its lock is expected to gain a boat, though a later choice at another lock
  can change when that boat comes. Each choice is judged until three hours past the limit of
  patience, and of two that are as good, the keeper takes the sooner.

### A canal's file
- A tab around a field counts as a space, a comment may be indented, and a byte-order mark is
  skipped.
- A name has to be UTF-8, with no control characters. A letter and its accents count as one
  character, however they're encoded.

### The picture
- Boats can hide each other as they pass, or in a pond that's too short for them.
- Each lift is rounded to the nearest row, which is 20 mm. Ponds are only stretched to fill the
  screen if the whole canal is in view, or they're all as long as each other.
