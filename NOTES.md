# Notes

## Open questions
- **How level is level?** Water comes in whole millilitres, so two surfaces can't always be exactly
  equal. They count as level within a hundredth of a millimetre, when one more millilitre would
  overshoot.
- **May an empty pond be drawn down?** SPEC.md only forbids grounding a boat. The keeper keeps every
  pond deep enough even when it's empty, since a boat could enter it before the water is back.
- **How far ahead does the keeper know of boats?** SPEC.md doesn't say. Boats ring ahead by an hour.
- **Is a boat waiting while its lock is leveling?** When a neighbor moves a pond, a shut chamber can
  take some minutes to catch up, and until then it can't turn or open. Its boats aren't counted as
  waiting, since the sluice is running. Counting those that have yet to turn would add 0.3% to the
  waits on average, and 12% on the worst day that was found.
- **Should water always come before time?** The keeper weighs one against the other, and counts
  turns and not litres. So it sometimes holds a lock just to save time, and on a quiet day of five
  boats it pumps more than routine about one time in thirty.
- **Should the pumping include refilling the ponds?** It's only what the pump has lifted by the
  day's end. Putting the ponds back would add about 3 L on four locks, with or without looking ahead.

## Rules that must always hold
1. A gate is only ever open, even by a crack, while the water on both sides of it is level.
2. No water appears or vanishes.
3. The keeper never starts a filling that would ground a boat in the pond above, and no boat is ever
   aground anywhere.
4. No pond overflows its banks.
5. No boat appears, vanishes or passes a gate that isn't wide open.
6. Every boat gets through. To save water, the keeper never holds a lock for longer than the
   patience that was set.
7. `report` gives exactly the totals of the day that `watch` plays, on any number of cores.

## Other rules
- Random boats reach their first lock between 07:00 and 19:00. Nobody is turned away: the day goes
  on, past midnight if need be, until they're all through. `show` only reaches the first 24 hours.
- There can be up to 255 locks, 65,535 random boats and 255 minutes of patience.
- Every lock starts the day empty, with its gates shut. A gate is left open after boats leave by it.
- Boats that are going the same way never overtake, and a pond has room for any number.
- A boat is waiting while it's moored at a lock, even as the gate opens for it, and while it's shut
  in a lock that shows low or high water. The waits that are shown add up all the locks on its way.
- Patience applies to each turn of each lock, so a boat can be held more than once. It counts from
  when the lock was first held, even if nothing wants the lock for a while. After it runs out, a
  lock still waits up to five minutes for a boat that's crossing the pond to its level gate.
- The keeper will delay one boat by up to 20 minutes to save one filling or emptying.
- A hold ends just when its lock is expected to gain a boat, though a later choice at another lock
  can change when that boat comes. Each choice is judged until three hours past the limit of
  patience, and of two that are as good, the keeper takes the sooner.
- There are no weirs. An emptying that would flood the pond below is refused, like a filling that
  would ground a boat. The neighboring lock is then turned to pass water on, even with no boat.
- The pump runs whenever the bottom pond is deeper than the top one. Its total leaves out any water
  that the ponds are still short of at the day's end.
- In the picture, boats can hide each other as they pass, or in a pond that's too short for them.
