# Notes

## Open questions
- **How level is level?** Water comes in whole millilitres, so two surfaces can't always be exactly
  equal. They count as level within a hundredth of a millimetre, when one more millilitre would
  overshoot.
- **May an empty pond be drawn down?** SPEC.md only forbids grounding a boat. The keeper keeps every
  pond deep enough even when it's empty, since a boat could enter it before the water is back.
- **How far ahead does the keeper know of boats?** SPEC.md doesn't say. Boats ring ahead by an hour.

## Rules that must always hold
1. A gate is only ever open, even by a crack, while the water on both sides of it is level.
2. No water appears or vanishes.
3. The keeper never starts a filling that would ground a boat in the pond above, and no boat is ever
   aground anywhere.
4. No pond overflows its banks.
5. No boat appears, vanishes or passes a gate that isn't wide open.
6. Every boat gets through. To save water, the keeper never holds a lock for longer than the
   patience that was set.
